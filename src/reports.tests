import server/scenarios { Reply, anonymous, move_clock, power_loss, start, wait }
import ./scenes {
  add_draft, align_clock, download, editor, now, post_change, publish, report, schedule_at,
  set_reuse, time_in, with_server,
}

with scenarios

fn is_declared_out(published: Reply) -> Bool {
  version = editor().get("/forms/w4/versions/{published.text_at("new_versions.0")}")
  version.json_at("is_out_of_circulation") == "true"
}

test "a change that comes before a promise ends only reaches everyone once it has" {
  with_server(() => {
    set_reuse("w4", 100)
    first = publish("w4", "form.pdf", "old")
    began = align_clock()
    _ = download("w4/form.pdf")
    change = schedule_at("w4", [add_draft("w4", "form.pdf", "new")], began + 30s)
    expect change.text_at("status") == "scheduled"
    expect time_in(change, "reaches_everyone_at") == began + 100s

    // Neither a shorter promise nor a power loss makes it forget the longer one.
    set_reuse("w4", 1)
    _ = download("w4/form.pdf")
    power_loss()
    start([])
    wait(began + 99s - now())
    expect report(change).text_at("status") == "old_copies_remain" and not is_declared_out(first)
    wait(1s)
    expect report(change).text_at("status") == "complete" and is_declared_out(first)
  })
}

test "a 304, a HEAD and a range are each a new promise" {
  with_server(() => {
    set_reuse("w4", 100)
    _ = publish("w4", "form.pdf", "old")
    tag = download("w4/form.pdf").header("etag")
    wait(50s)
    began = align_clock()
    ranged = anonymous().with_header("if-range", tag).with_header("range", "bytes=1-")
    (client, method, status) = each(
      (anonymous().with_header("if-none-match", tag), "GET", 304),
      (anonymous(), "HEAD", 200),
      (ranged, "GET", 206),
    )
    expect client.call(method, "/files/w4/form.pdf", "").status() == status
    expect time_in(publish("w4", "form.pdf", "new"), "reaches_everyone_at") == began + 100s
  })
}

test "a replacement hasn't reached everyone while an even older version may be held" {
  with_server(() => {
    set_reuse("w4", 100)
    _ = publish("w4", "form.pdf", "first")
    began = align_clock()
    _ = download("w4/form.pdf")
    second = publish("w4", "form.pdf", "second")
    third = publish("w4", "form.pdf", "third")
    expect is_declared_out(second) and third.text_at("status") == "old_copies_remain"
    expect time_in(third, "reaches_everyone_at") == began + 100s
  })
}

test "a change with no time waits until no copy of the form or its sheet is left" {
  with_server(() => {
    set_reuse("w4", 100)
    for file in ["form.pdf", "sheet.pdf"] { _ = publish("w4", file, "old") }
    _ = download("w4/form.pdf")
    wait(20s)
    began = align_clock()
    _ = download("w4/sheet.pdf")

    change =
      post_change("w4", ["form.pdf", "sheet.pdf"].map(file => add_draft("w4", file, "new")), "")
    wait(50s)
    _ = download("w4/form.pdf")
    expect time_in(change, "at") == began + 100s
    expect time_in(report(change), "reaches_everyone_at") == began + 100s
  })
}

test "a version that's been declared out stays out if the clock is set back" {
  with_server(() => {
    set_reuse("w4", 100)
    first = publish("w4", "form.pdf", "old")
    _ = schedule_at("w4", [add_draft("w4", "form.pdf", "new")], now() + 10s)
    expect not is_declared_out(first)
    wait(10s)
    expect is_declared_out(first)
    move_clock(-1h)
    expect download("w4/form.pdf").body == "new"
  })
}
