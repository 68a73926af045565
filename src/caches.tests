import server/scenarios { count_writes_containing }
import ./scenes {
  download, editor, publish, register_cache, set_reuse, with_server, withdraw_files,
}

with scenarios

test "a cache is registered once, and its key is never stored or shown again" {
  with_server(() => {
    _ = register_cache("edge")
    again = editor().post("/caches", `{"name":"edge","how_to_clear":"Ask"}`)
    expect again.text_at("error") == "taken"

    key = editor().post("/caches/edge/key", "").text_at("key")
    expect key.size >= 32 and count_writes_containing(key) == 0
    expect editor().put("/caches/edge", `{"how_to_clear":"Call Bo"}`).status() == 200
    expect editor().get("/caches").body == `{"caches":[{"name":"edge","how_to_clear":"Call Bo"}]}`

    expect editor().put("/caches/other", `{"how_to_clear":"Call Bo"}`).status() == 404
    expect editor().post("/caches/other/key", "").status() == 404
  })
}

test "caches are listed by name, whatever order they were registered in, and show no id" {
  with_server(() => {
    set_reuse("w4", 60)
    _ = publish("w4", "form.pdf", "old")
    for name in ["west", "east"] { _ = download("w4/form.pdf", register_cache(name)) }

    expect editor().get("/caches").text_at("caches.0.name") == "east"
    expect withdraw_files().json_at("caches_to_clear.0").starts_with(`{"name":"east",`)
  })
}
