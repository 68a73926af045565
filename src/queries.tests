import server/scenarios { Reply, anonymous }
import ./scenes {
  add_draft, download, editor, now, post_change, post_release, publish, publish_old, register_cache,
  report_path, set_reuse, with_server,
}

with scenarios

fn is_refused_for_query(reply: Reply) -> Bool {
  reply.status() == 400 and reply.text_at("error") == "unknown_name"
}

test "a query doesn't publish a draft early, withdraw every file or remove a cache" {
  with_server(() => {
    set_reuse("w4", 3600)
    east = register_cache("east")
    for file in ["a.pdf", "b.pdf"] { _ = publish("w4", file, "old") }
    drafts = "\{\"versions\":[\"{add_draft("w4", "c.pdf", "draft")}\"]}"
    expect is_refused_for_query(editor().post("/forms/w4/changes?at=2099-01-01T00:00:00Z", drafts))
    expect download("w4/c.pdf").status() == 404

    reason = `{"reason":"A misprint"}`
    expect is_refused_for_query(editor().post("/forms/w4/withdrawals?files=a.pdf", reason))
    expect anonymous().post("/forms/w4/withdrawals?files=a.pdf", reason).status() == 401
    expect is_refused_for_query(editor().delete("/caches/east?dry_run"))
    for file in ["a.pdf", "b.pdf"] { expect download("w4/{file}", east).status() == 200 }

    expect editor().get("/forms?limit=1").status() == 200
    expect download("w4/a.pdf?v=2").status() == 200
    expect editor().post("/forms/w4/withdrawals?", reason).status() == 201
  })
}

test "a query doesn't cancel a whole release" {
  with_server(() => {
    for form in ["w4", "w9"] { set_reuse(form, 3600) }
    drafts: List<(Text, List<Text>)> =
      ["w4", "w9"].map(form => (copy form, [add_draft(form, "form.pdf", "draft")]))
    path = report_path(post_release(drafts, :at(now() + 24h)))
    expect is_refused_for_query(editor().delete("{path}?form=w4"))

    release = editor().get(path)
    expect release.text_at("status") == "scheduled" and release.int_at("parts.size") == 2
  })
}

test "a list refuses a bad limit and ignores an unknown name, and a 404 or a 405 comes first" {
  with_server(() => {
    _ = publish_old(3600)
    set_reuse("w9", 3600)  // With one form, a limit of 1 would make no difference.
    expect editor().get("/forms?limit=x").status() == 400
    misspelled = editor().get("/forms?limt=1")
    expect misspelled.status() == 200 and misspelled.body == editor().get("/forms").body

    expect editor().post("/nothing?a=1", `{}`).status() == 404
    expect editor().post("/forms?a=1", `{}`).status() == 405
  })
}

// It finds the routes itself, so it covers any that's added.
test "every request to change something is refused whole if it has a query" {
  query = each("at=2099-01-01T00:00:00Z", "dry_run", "limit=1", "=", "&", "?", "%zz")
  with_server(() => {
    set_reuse("w4", 3600)
    _ = register_cache("east")
    change = post_change("w4", [add_draft("w4", "a.pdf", "draft")], :at(now() + 24h))
    release = post_release([("w4", [add_draft("w4", "b.pdf", "draft")])], :at(now() + 24h))
    names: List<Text> = ["w4", "east", change.text_at("id"), release.text_at("id")]

    before = all_listed()
    writes = scenarios.served_routes().filter(((method, _)) => method is not "GET" | "HEAD")
    expect writes.size >= 18
    for (method, pattern) in writes {
      for path in scenarios.fill_in_path(pattern, names) {
        expect is_refused_for_query(editor().call(method, "{path}?{query}", "\{}"))
        expect anonymous().call(method, "{path}?{query}", "\{}").status() == 401
      }
    }

    expect all_listed() == before
  })
}

fn all_listed() -> List<Text> {
  ["/forms", "/forms/w4/versions", "/forms/w4/changes", "/releases", "/caches"].map(
    path => editor().get(path).body
  )
}
