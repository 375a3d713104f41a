import ./helpers { run_of }

test "a full server takes no new run, but still adds to an old one" {
  batch = run_of(["main 1"])[0]
  var state = State {}
  for i in 0..1000 { _ = state.add("run {i}", batch) }

  expect state.add("one more", batch) fails Refusal { code: :over_limit, .. }
  expect state.add("run 7", batch).samples == 2
  state.delete("run 7")
  expect state.add("one more", batch).samples == 1
}

test "a run can reach each of its limits, and can't pass it" {
  batch = run_of(["main step 5"])[0].value
  nearly_full = each(
    Summary { run: "new", samples: 999_999_999_999_995 },
    Summary { run: "new", stacks: 999_999 },
    Summary { run: "new", frames: 9_999_998 },
  )

  full = nearly_full.after_adding(batch)
  expect full.after_adding(run_of(["main 1"])[0].value) fails Refusal { code: :over_limit, .. }
}
