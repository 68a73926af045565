import server/scenarios { anonymous }
import ./scenes { download, publish, publish_old, with_server }

with scenarios

test "any range is sent exactly, within a chunk or across several" {
  with_server(() => {
    content = List.filled_by(25_000, i => i.zero_pad(6)).join("")
    _ = publish_old(60, content)
    whole = download("w4/form.pdf")
    expect whole.body == content

    resuming = anonymous().with_header("if-range", whole.header("etag"))
    for (first, last) in [(0, 0), (65_535, 65_536), (65_536, 131_071), (7, 149_999)] {
      part = download("w4/form.pdf", resuming.with_header("range", "bytes={first}-{last}"))
      expect part.status() == 206 and part.body == content[first..last + 1]
    }

    for (client, status) in [
      (resuming.with_header("range", "bytes=150000-"), 416),
      (anonymous().with_header("if-match", `"other"`), 412),
    ] {
      refusal = download("w4/form.pdf", client)
      expect refusal.status() == status and refusal.header("cdn-cache-control") == "no-store"
    }
  })
}

test "a resumed download never joins two versions" {
  with_server(() => {
    _ = publish_old(60, "old form")
    ranged = anonymous().with_header("range", "bytes=4-")
    resuming = ranged.with_header("if-range", download("w4/form.pdf").header("etag"))
    expect download("w4/form.pdf", resuming).body == "form"

    _ = publish("w4", "form.pdf", "new form")
    for client in [ranged, resuming] { expect download("w4/form.pdf", client).body == "new form" }
  })
}
