import server/scenarios { Reply, TestClient, anonymous, count_writes_containing, kill, start, wait }
import ./scenes {
  add_draft, align_clock, download, editor, latest, mark_cleared, max_age, now, part_path,
  post_clearing, publish_old, register_cache, remove_cache, schedule_at, set_reuse, time_in,
  with_server, withdraw_files, withdraw_forms,
}

with scenarios

test "a cache is registered once, and its key is never stored or shown again" {
  with_server(() => {
    _ = register_cache("edge")
    again = editor().post("/caches", `{"name":"edge","how_to_clear":"Ask"}`)
    expect again.text_at("error") == "taken"

    key = editor().post("/caches/edge/key", "").text_at("key")
    expect key.size >= 32 and count_writes_containing(key) == 0
    expect editor().put("/caches/edge", `{"how_to_clear":"Call Bo"}`).status() == 200
    expect editor().get("/caches").body == `{"caches":[{"name":"edge","how_to_clear":"Call Bo"}]}`

    expect editor().put("/caches/other", `{"how_to_clear":"Call Bo"}`).status() == 404
    expect editor().post("/caches/other/key", "").status() == 404
  })
}

test "caches are listed by name, whatever order they were registered in, and show no id" {
  with_server(() => {
    _ = publish_old(60)
    for name in ["west", "east"] { _ = download("w4/form.pdf", register_cache(name)) }

    expect editor().get("/caches").text_at("caches.0.name") == "east"
    expect withdraw_files().json_at("caches_to_clear.0").starts_with(`{"name":"east",`)
  })
}

// The form w4 serves form.pdf for an hour at a time. The scene is given the caches east and west.
fn with_two_caches(scene: fn(TestClient, TestClient)) {
  with_server(() => {
    _ = publish_old(3600)
    scene(register_cache("east"), register_cache("west"))
  })
}

fn fetch(cache: TestClient) -> Reply { download("w4/form.pdf", cache) }

fn post_cache(name: Str) -> Reply {
  editor().post("/caches", "\{\"name\":\"{name}\",\"how_to_clear\":\"Call the new desk\"}")
}

// Whether the report lists just this cache, with form.pdf.
fn lists_only(reply: Reply, name: Str, until: Moment) -> Bool {
  reply.int_at("caches_to_clear.size") == 1
    and reply.text_at("caches_to_clear.0.name") == name
    and reply.json_at("caches_to_clear.0.paths") == `["/files/w4/form.pdf"]`
    and time_in(reply, "caches_to_clear.0.valid_until") == until
}

test "a cache whose key is replaced is still listed for its copy, and can be cleared of it" {
  with_two_caches((east, _) => {
    began = align_clock()
    _ = fetch(east)
    expect editor().post("/caches/east/key", "").status() == 200

    withdrawal = withdraw_files()
    expect lists_only(withdrawal, "east", began + 3600s)
    expect not withdrawal.contains("public_copies_valid_until")
    cleared = mark_cleared(withdrawal, "east")
    expect cleared.status() == 200 and cleared.text_at("status") == "complete"
  })
}

test "a removed cache isn't listed and its key is refused, even after a kill" {
  with_two_caches((east, west) => {
    expect remove_cache("east").status() == 204
    for _ in 0..2 {
      expect editor().get("/caches").body
        == `{"caches":[{"name":"west","how_to_clear":"Purge west"}]}`
      refusal = fetch(east)
      expect refusal.status() == 403 and refusal.text_at("error") == "unknown_cache_key"
      expect refusal.header("cache-control") == "no-store"
      expect fetch(west).status() == 200 and max_age(fetch(west)) == 3600
      kill()
      start([])
    }
  })
}

test "only an editor removes a cache, and it's then as unknown as one that was never registered" {
  with_two_caches((_, _) => {
    expect anonymous().delete("/caches/west").status() == 401
    expect editor().get("/caches").text_at("caches.1.name") == "west"
    expect remove_cache("north").status() == 404 and remove_cache("east").status() == 204

    release = withdraw_forms(`{"form":"w4"}`)
    for reply in [
      remove_cache("east"),
      editor().put("/caches/east", `{"how_to_clear":"Call Bo"}`),
      editor().post("/caches/east/key", ""),
      mark_cleared(release, "east"),
      post_clearing(part_path(release, 0), "east"),
    ] {
      expect reply.status() == 404 and reply.text_at("message") == "there's no such cache"
    }
  })
}

test "a removed cache frees one of the 100 places" {
  with_two_caches((_, _) => {
    for i in 0..98 { expect post_cache("c{i}").status() == 201 }
    expect post_cache("north").text_at("error") == "too_many_caches"
    expect remove_cache("east").status() == 204
    expect post_cache("north").status() == 201
    refusal = post_cache("south")
    expect refusal.status() == 409 and refusal.text_at("error") == "too_many_caches"
  })
}

test "removing a cache whose copy has run out changes no report" {
  with_two_caches((east, west) => {
    began = align_clock()
    _ = fetch(east)
    wait(began + 3_999_500ms - now())
    _ = fetch(west)
    withdrawal = withdraw_files()
    expect remove_cache("east").status() == 204

    after = latest(withdrawal)
    expect after.body == withdrawal.body and after.text_at("status") == "old_copies_remain"
    expect time_in(after, "reaches_everyone_at") == began + 7600s
    expect lists_only(after, "west", began + 7600s)
    expect mark_cleared(withdrawal, "west").text_at("status") == "complete"
  })
}

test "a removed cache's name makes a new cache, with its own key and instructions" {
  with_two_caches((east, _) => {
    _ = remove_cache("east")
    registered = post_cache("east")
    expect registered.status() == 201

    began = align_clock()
    expect fetch(east).status() == 403
    expect fetch(anonymous().with_header("x-cache-key", registered.text_at("key"))).status() == 200
    withdrawal = withdraw_files()
    expect lists_only(withdrawal, "east", began + 3600s)
    expect withdrawal.text_at("caches_to_clear.0.how_to_clear") == "Call the new desk"
  })
}

test "a removed cache's copy counts until it runs out, and a new cache of that name can't clear it" {
  with_two_caches((east, _) => {
    began = align_clock()
    _ = fetch(east)
    expect remove_cache("east").status() == 204

    kill()
    start([])
    set_reuse("w4", 60)
    later = align_clock()
    _ = fetch(register_cache("east"))
    release = withdraw_forms(`{"form":"w4"}`)
    expect lists_only(release, "east", later + 60s)

    cleared = mark_cleared(release, "east")
    part = editor().get(part_path(release, 0))
    for reply in [cleared, part] {
      expect reply.text_at("status") == "old_copies_remain"
      expect reply.json_at("caches_to_clear") == "[]"
      expect time_in(reply, "reaches_everyone_at") == began + 3600s
      expect time_in(reply, "public_copies_valid_until") == began + 3600s
    }

    wait(began + 3599s - now())
    expect latest(part).text_at("status") == "old_copies_remain"
    wait(1s)
    expect latest(part).text_at("status") == "complete"
  })
}

test "a cache that's cleared and then removed stays cleared" {
  with_two_caches((east, _) => {
    _ = fetch(east)
    withdrawal = withdraw_files()
    cleared = mark_cleared(withdrawal, "east")
    expect remove_cache("east").status() == 204
    expect latest(withdrawal).body == cleared.body and cleared.text_at("status") == "complete"
  })
}

test "a removed cache's copy still counts after more caches have come and gone than a row holds" {
  with_two_caches((east, west) => {
    began = align_clock()
    _ = fetch(east)
    _ = remove_cache("east")

    // East's promise outlasts this change, so merging it mustn't count as making a new one.
    _ = schedule_at("w4", [add_draft("w4", "sheet.pdf", "new")], began + 1000s)
    _ = fetch(west)
    for _ in 0..105 {
      expect max_age(fetch(register_cache("east"))) is not none
      expect remove_cache("east").status() == 204
    }

    withdrawal = withdraw_files()
    expect lists_only(withdrawal, "west", began + 1000s)
    expect time_in(withdrawal, "reaches_everyone_at") == began + 3600s
    expect time_in(withdrawal, "public_copies_valid_until") == began + 3600s
  })
}
