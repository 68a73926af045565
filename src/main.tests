// Tests that find every route by themselves, including any that's added later.
import server/access_test { Customer }
import server/request_search
import server/scenarios { anonymous }
import ./scenes {
  add_draft, download, editor, mark_cleared, now, publish, register_cache, schedule_at, set_reuse,
  with_server, withdraw_files,
}

with scenarios

// All editors share everything, so each "customer" is just another round of their work.
fn set_up(name: Str) -> Customer {
  set_reuse("w4", 60)
  edge = register_cache(name)
  _ = publish("w4", "form.pdf", "published")
  _ = (download("w4/form.pdf"), download("w4/form.pdf", edge))
  _ = mark_cleared(withdraw_files(), name)
  _ = publish("w4", "form.pdf", "corrected")
  for i in 1..=2 {
    change = schedule_at("w4", [add_draft("w4", "{name}.pdf", "draft of {name}")], now() + 1h * i)
    path = "/forms/w4/changes/{change.text_at("id")}"
    _ = if i == 1 {
      editor().delete(path)
    } else {
      editor().patch(path, `{"at":"2028-01-01T00:00:00Z"}`)
    }
  }

  Customer { people: [editor("ann"), editor("bo")] }
}

test "a guest is shown no draft, and a forged token signs nobody in" {
  set_time_limit(5m)
  access_test.run(with_server, set_up, [:shared("/*")])
}

test "no sequence of requests breaks a rule" (seed: request_search.Seed) {
  request_search.run(with_server, seed, set_up)
}
