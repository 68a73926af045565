import server/scenarios { anonymous, kill, start }
import ./scenes { editor, set_reuse, with_server }

with scenarios

test "a form's reuse period can be changed, and outlasts a kill" {
  with_server(() => {
    set_reuse("w4", 60)
    set_reuse("w4", 3600)
    kill()
    start([])
    expect editor("bo").get("/forms").body == `{"forms":[{"name":"w4","reuse_seconds":3600}]}`
  })
}

test "a form needs an editor, a plain name and a period of up to a year" {
  with_server(() => {
    expect anonymous().put("/forms/w4", `{"reuse_seconds":1}`).status() == 401
    expect editor("eve").put("/forms/w4", `{"reuse_seconds":1}`).status() == 401
    for name in ["W4", "-w4", "w%204"] {
      expect editor().put("/forms/{name}", `{"reuse_seconds":1}`).status() == 404
    }

    for body in [`{"reuse_seconds":-1}`, `{"reuse_seconds":31536001}`, `{}`] {
      expect editor().put("/forms/w4", body).status() == 400
    }
  })
}
