import server/scenarios { anonymous, power_loss, start }
import ./scenes { add_draft, editor, set_reuse, with_server }

with scenarios

test "an upload outlasts a power loss, and only editors can see it" {
  with_server(() => {
    set_reuse("w4", 60)
    id = add_draft("w4", "form.pdf", "first")
    power_loss()
    start([])

    listed = editor().get("/forms/w4/versions")
    expect listed.text_at("versions.0.id") == id and listed.int_at("versions.0.size") == 5
    shown = editor().get("/forms/w4/versions/{id}/content")
    expect shown.body == "first" and shown.header("cache-control").contains("no-store")
    expect anonymous().get("/forms/w4/versions/{id}/content").status() == 401
  })
}

test "an upload needs a form and some content" {
  with_server(() => {
    expect editor().post("/forms/w4/files/form.pdf", "first", :text).status() == 404
    set_reuse("w4", 60)
    expect editor().post("/forms/w4/files/form.pdf", "", :text).status() == 400
    expect editor().get("/forms/w4/versions").int_at("versions.size") == 0
  })
}
