import server/scenarios { count_writes_containing }
import ./scenes { editor, register_cache, with_server }

with scenarios

test "a cache is registered once, and its key is never stored or shown again" {
  with_server(() => {
    _ = register_cache("edge")
    again = editor().post("/caches", `{"name":"edge","how_to_clear":"Ask"}`)
    expect again.text_at("error") == "taken"

    key = editor().post("/caches/edge/key", "").text_at("key")
    expect key.size >= 32 and count_writes_containing(key) == 0
    expect editor().put("/caches/edge", `{"how_to_clear":"Call Bo"}`).status() == 200
    expect editor().get("/caches").body == `{"caches":[{"name":"edge","how_to_clear":"Call Bo"}]}`

    expect editor().put("/caches/other", `{"how_to_clear":"Call Bo"}`).status() == 404
    expect editor().post("/caches/other/key", "").status() == 404
  })
}
