// Tests of every route. They find the routes themselves, including any that's added.
import json
import server/access_test { Customer }
import server/request_search
import server/scenarios { Reply, TestClient, anonymous }
import server/two_worlds { Worlds }
import ./scenes {
  add_draft, download, editor, mark_cleared, now, post_release, publish, publish_old,
  register_cache, remove_cache, report_path, reschedule, schedule_at, set_reuse, with_server,
  withdraw_files, withdraw_forms,
}

with scenarios

const a_year = 24h * 365

// All editors share everything, so each "customer" is just another round of their work.
fn set_up(name: Str) -> Customer {
  _ = publish_old(60, "published")
  edge = register_cache(name)
  _ = (download("w4/form.pdf"), download("w4/form.pdf", edge))
  _ = mark_cleared(withdraw_files(), name)
  _ = publish("w4", "form.pdf", "corrected")
  for i in 1..=2 {
    change = schedule_at("w4", [add_draft("w4", "{name}.pdf", "draft of {name}")], now() + 1h * i)
    path = report_path(change)
    _ = if i == 1 { editor().delete(path) } else { reschedule(path, :at(now() + a_year)) }
  }

  use_releases(name, edge)
  _ = download("w4/form.pdf", register_cache("retired"))
  _ = remove_cache("retired")
  Customer { people: [editor("ann"), editor("bo")] }
}

// Cancels one release, leaves one pending, and clears a withdrawal.
fn use_releases(name: Str, edge: TestClient) {
  set_reuse("w9", 60)
  for i in 1..=2 {
    drafts: List<(Text, List<Text>)> =
      ["w4", "w9"].map(form => (copy form, [add_draft(form, "{name}-{i}.pdf", "draft of {name}")]))
    path = report_path(post_release(drafts, :at(now() + a_year)))
    _ = reschedule(path, :at(now() + a_year * 2))
    _ = editor().delete("{path}/forms/w9")
    _ = editor().put("{path}/forms/w9", json.object().put("versions", drafts[1].1).finish())
    if i == 1 { _ = editor().delete(path) }
  }

  _ = download("w4/form.pdf", edge)
  _ = mark_cleared(withdraw_forms(`{"form":"w4"}`), edge.name)
  _ = post_release([("w4", [add_draft("w4", "form.pdf", "released")])], :immediately)
}

test "a guest is shown no draft, and a forged token signs nobody in" {
  set_time_limit(5m)
  access_test.run(with_server, set_up, [:shared("/*")])
}

// Has the outsiders make the requests that two_worlds can't make up by itself.
fn pry(edit worlds: Worlds, outsiders: [TestClient], change: Reply) {
  path = report_path(change)
  for client in outsiders {
    for target in [path, "/releases/1"] { _ = (client.patch(target, "\{}"), client.delete(target)) }
    _ = client.put("/releases/1/forms/w4", `{"versions":["1"]}`)
    _ = client.delete("/releases/1/forms/w4")
    _ = client.delete("/caches/edge")
    _ = client.post("/withdrawals", `{"reason":"Prying","forms":[{"form":"w4"}]}`)
    _ = client.post("/releases", `{"forms":[{"form":"w4","versions":["1"]}]}`)
  }

  worlds.also_get(["/files/w4/form.pdf", "/files/w4/embargoed.pdf"])
}

test "nobody but an editor can tell that there's a draft" {
  set_time_limit(2m)
  file = each("form.pdf", "embargoed.pdf")
  two_worlds.run(with_server, worlds => {
    published = publish_old(60, "published")
    outsiders = [anonymous(), register_cache("edge")]
    _ = worlds.secretly(
      editor(),
      outsiders,
      () => editor().post("/forms/w4/files/{file}", "next year's", :text),
    )
    pry(edit worlds, outsiders, published)
  })
}

// Shorter periods do tell everyone that a change is coming, and when.
test "nobody but an editor can tell what a pending change will publish" {
  set_time_limit(2m)
  two_worlds.run(with_server, worlds => {
    _ = publish_old(3600, "published")
    outsiders = [anonymous(), register_cache("edge")]
    at = now() + 30m
    change = worlds.secretly_either(
      editor(),
      outsiders,
      () => schedule_at("w4", [add_draft("w4", "form.pdf", "a correction")], at),
      () => schedule_at("w4", [add_draft("w4", "embargoed.pdf", "a new sheet")], at),
    )
    pry(edit worlds, outsiders, change)
  })
}

test "no sequence of requests breaks a rule" (seed: request_search.Seed) {
  request_search.run(with_server, seed, set_up)
}

// A route that's added is taken to be for editors, unless it's listed here.
const public_routes: List<Text> = ["/files/:form/:file", "/healthz"]

test "every editors' route refuses a guest and a registered cache" {
  with_server(() => {
    change = publish_old(60, "published")
    edge = register_cache("edge")
    names: List<Text> = [
      "w4",
      "form.pdf",
      "edge",
      change.text_at("id"),
      change.text_at("new_versions.0"),
    ]

    routes = scenarios.served_routes().filter(((_, pattern)) => not public_routes.has(pattern))
    expect routes.size >= 27
    for client in [anonymous(), edge.with_header("authorization", "Bearer {edge.headers[0].1}")] {
      for (method, pattern) in routes {
        for path in scenarios.fill_in_path(pattern, names) {
          expect client.call(method, path, "").status() == 401
        }
      }
    }
  })
}
