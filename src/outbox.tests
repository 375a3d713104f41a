test "a request that isn't pending can send neither an item nor a final reply" {
  var outbox = Outbox()
  expect not outbox.send_items(1, "early ") and not outbox.finish(1, "early ")

  expect outbox.begin(1) and outbox.send_items(1, "item ") and outbox.finish(1, "final")
  expect not outbox.send_items(1, " late") and not outbox.finish(1, " again")
  expect outbox.take_text() == "item final"
}
