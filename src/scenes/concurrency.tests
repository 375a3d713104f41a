// Requests that overlap, on one connection or on several.
import json
import tasks
import server/scenarios
import ../main { with_server }
import ./viewer { during_stream, expand, open, upload }
import ./wire { ask, ask_at_once, id_of, send, upload_of }

with scenarios

// With so few ids, they're often reused or canceled while they're unanswered.
type FewIds = Int where 0 <= it <= 2
type Hasty = search | causes | open | callees | upload | close | misspelled | cancel(FewIds)
type Burst = List<(FewIds, Hasty)> where it.size <= 10

fn Hasty.fields(self) -> Text {
  match self {
    :search => `"op":"search","handle":"1.0.0","limit":12`
    :causes => `"op":"causes","handle":"1.0.0"`
    :open => `"op":"open","run":"old"`
    :callees => `"op":"callees","tree":1,"function":"main"`
    :upload => upload_of("old", ["main 1"])
    :close => `"op":"close","tree":1`
    :misspelled => `"op":"serch"`
    :cancel(id) => "\"op\":\"cancel\",\"request\":{id}"
  }
}

// ## Requests that race

test "a tree has the uploads that were sent before it, and no others" {
  with_server(() => {
    add = upload_of("new", ["main 1"])
    look: Text = `"op":"open","run":"new"`
    replies = simulate(only: [], () => {
      ask_at_once("a", [add, look, add, look, `"op":"delete","run":"new"`])
        .sorted_by(line => id_of(line))
    })

    expect replies.map(line => id_of(line)) == [0, 1, 2, 3, 4]
    expect json.parse(replies[1]).at("ok").at("root").at("total").int() == 1
    expect json.parse(replies[3]).at("ok").at("root").at("total").int() == 2
  })
}

test "a tree that's opened during uploads has each of them whole or not at all" {
  with_server(() => {
    upload("new", ["left 1", "right 1"])
    (root, _) = simulate(
      only: [],
      () => tasks.all(
        () => open(`"run":"new"`),
        () => tasks.map_index(2, i => ask("viewer-{i}", upload_of("new", ["left 1", "right 1"]))),
      ),
    )
    totals = json.parse(expand(root)).at("children").items().map(child => child.at("total").int())
    expect totals is [1, 1] | [2, 2] | [3, 3]
  })
}

test "more requests than can run at once each get one reply" {
  with_server(() => {
    upload("new", ["main 1"])
    _ = open(`"run":"new"`)
    replies = ask_at_once("a", List.filled(100, `"op":"expand","handle":"1.0.1"`))
    expect replies.sorted_by(line => id_of(line))
      == List.filled_by(100, id => "\{\"id\":{id},\"ok\":\{\"count\":0,\"children\":[]}}")
  })
}

test "an open that races a cancel makes a tree only if it says so" {
  with_server(() => {
    upload("new", ["main 1"])
    replies = simulate(only: [], () => {
      ask_at_once("a", [`"op":"open","run":"new"`, `"op":"cancel","request":0`]).sorted()
    })

    expect replies.size == 2 and replies[1] == `{"id":1,"ok":{}}`
    was_canceled = replies[0].contains(`"code":"canceled"`)
    expect was_canceled != replies[0].contains(`"tree":1`)
    expect ask("a", `"op":"close","tree":1`) == if was_canceled { "unknown_tree" } else { `{}` }
  })
}

test "a cancel doesn't reach a request that's sent after it" {
  with_server(() => {
    upload("new", ["main 1"])
    expect ask("a", `"op":"cancel","request":2`) == `{}`
    expect send("a", [`{"id":2,"op":"open","run":"new"}`]) == [
      `{"id":2,"ok":{"tree":1,"root":{"handle":"1.0.0","total":1,"own":0,"has_children":true}}}`,
    ]
  })
}

test "in a burst of requests, each gets one final reply, after all of its items" (burst: Burst) {
  with_server(() => {
    // A search of these takes three turns, and so do their causes.
    upload("old", ["main 1"])
    upload("new", List.filled_by(12, i => "{"f".repeat(4000)}{i} 1").map(stack => stack[..]))
    _ = open(`"run":"new","baseline":"old"`)

    requests = burst.map(((id, request)) => "\{\"id\":{id},{request.fields()}}")
    lines = simulate(only: [], () => send("a", requests))
    for id in 0..=2 {
      var replies = 0, items = 0
      for line in lines.filter(line => id_of(line) == id) {
        reply = json.parse(line)
        if reply.at("item").has_value() {
          items += 1
          continue
        }

        replies += 1
        code = reply.at("error").at("code").opt_text()
        if code == "duplicate_id" { continue }
        if code != "canceled" {
          expect items == (reply.at("ok").at("count").opt_int() else 0)
        }

        items = 0
      }

      expect items == 0 and replies == burst.count(request => request.0 == id)
    }

    // An upload was counted just if its reply said so.
    uploads = lines.count(line => line.contains(`"ok":{"run":"old"`))
    expect json.parse(ask("b", `"op":"open","run":"old"`)).at("root").at("total").int()
      == 1 + uploads
  })
}

// ## Requests during a stream

test "a viewer browses during a search, which outlives its tree" {
  with_server(() => {
    lines = during_stream([
      `{"id":1,"op":"expand","handle":"1.0.0"}`,
      `{"id":2,"op":"paths","handle":"1.0.0","limit":10}`,
      `{"id":3,"op":"close","tree":1}`,
    ])
    expect lines.last() == `{"id":9,"ok":{"count":100}}`
    expect [1, 2, 3].map(id => lines.count(line => id_of(line) == id)) == [1, 11, 1]

    found = lines.filter(line => line.starts_with(`{"id":9,"item"`))
    expect found.map(line => json.parse(line).at("item").at("samples").int())
      == List.filled_by(100, i => 100 - i)
  })
}

test "a canceled search sends no more items, and its id is taken until it ends" {
  with_server(() => {
    lines = during_stream([`{"id":9,"op":"runs"}`, `{"id":1,"op":"cancel","request":9}`])
    expect lines.count(line => line.contains(`"code":"duplicate_id"`)) == 1
    expect lines.last_items(2) == [
      `{"id":1,"ok":{}}`,
      `{"id":9,"error":{"code":"canceled","message":"the request was canceled"}}`,
    ]
    expect send("a", [`{"id":9,"op":"paths","handle":"1.0.0","limit":1}`]).last()
      == `{"id":9,"ok":{"count":1}}`
  })
}

test "a viewer browses while causes stream, which outlive their tree and their runs" {
  with_server(() => {
    requests: List<Text> = [
      `{"id":1,"op":"expand","handle":"1.0.0"}`,
      `{"id":2,"op":"close","tree":1}`,
      `{"id":3,"op":"delete","run":"new"}`,
    ]
    lines = during_stream(requests, "causes")
    expect lines.last()
      == `{"id":9,"ok":{"count":100,"rest":{"samples":0,"baseline":1,"growth":-1}}}`
    expect [1, 2, 3, 9].map(id => lines.count(line => id_of(line) == id)) == [1, 1, 1, 101]
  })
}

test "canceled causes send no more items" {
  with_server(() => {
    lines = during_stream([`{"id":1,"op":"cancel","request":9}`], "causes")
    expect lines.size < 100
      and lines.last_items(2) == [
        `{"id":1,"ok":{}}`,
        `{"id":9,"error":{"code":"canceled","message":"the request was canceled"}}`,
      ]
  })
}

test "a bad request that reuses a search's id isn't taken for that search's reply" {
  with_server(() => {
    lines = during_stream([`{"id":9,"op":"dance"}`])
    expect lines.filter(line => not line.starts_with(`{"id":9,"item"`)) == [
      `{"id":9,"error":{"code":"duplicate_id","message":"an unanswered request has this id"}}`,
      `{"id":9,"ok":{"count":100}}`,
    ]
  })
}
