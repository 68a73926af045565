import codec
import server/scenarios { Reply, anonymous, power_loss, start }
import ./scenes { add_draft, download, editor, post_change, publish_old, set_reuse, with_server }

with scenarios

test "an upload outlasts a power loss, and only editors can see it" {
  with_server(() => {
    set_reuse("w4", 60)
    id = add_draft("w4", "form.pdf", "first")
    power_loss()
    start([])

    listed = editor().get("/forms/w4/versions")
    expect listed.text_at("versions.0.id") == id and listed.int_at("versions.0.size") == 5
    shown = editor().get("/forms/w4/versions/{id}/content")
    expect shown.body == "first" and shown.header("cache-control").contains("no-store")
    expect anonymous().get("/forms/w4/versions/{id}/content").status() == 401
  })
}

test "an upload needs a form and some content" {
  with_server(() => {
    expect editor().post("/forms/w4/files/form.pdf", "first", :text).status() == 404
    set_reuse("w4", 60)
    expect editor().post("/forms/w4/files/form.pdf", "", :text).status() == 400
    expect editor().get("/forms/w4/versions").int_at("versions.size") == 0
  })
}

// Uploads the bytes to w4 with these headers, publishes them, and downloads them.
fn round_trip(file: Str, headers: [(Text, Text)], bytes: [u8]) -> Reply {
  var uploader = editor()
  for (name, value) in headers { uploader = uploader.with_header(name, value) }
  uploaded = uploader.call_with_bytes("POST", "/forms/w4/files/{file}", bytes)
  expect uploaded.status() == 201
  expect post_change("w4", [uploaded.text_at("id")], :immediately).status() == 201
  download("w4/{file}")
}

test "an upload is kept as it was sent, even if it's multipart or compressed" {
  with_server(() => {
    _ = publish_old(3600)
    wrapped =
      "--b\r\ncontent-disposition: form-data; name=f; filename=m.pdf\r\n\r\n%PDF\r\n--b--\r\n"
    multipart = round_trip("m.pdf", [("content-type", "multipart/form-data; boundary=b")], wrapped)
    expect multipart.body == wrapped
    expect multipart.header("content-type") == "application/octet-stream"

    gzipped =
      codec.from_hex("1f8b0800000000000203530d7071030004c0bed104000000") else panic("it's hex")
    headers: List<(Text, Text)> = [
      ("content-type", "application/pdf"),
      ("content-encoding", "gzip"),
    ]
    compressed = round_trip("g.pdf", headers, gzipped)
    expect compressed.bytes() == gzipped and compressed.header("content-type") == "application/pdf"

    for reply in [multipart, compressed] {
      expect not reply.header_text.lower_ascii().contains("content-encoding")
    }
  })
}
