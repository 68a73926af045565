import json
import server/scenarios { Reply, anonymous, move_clock, power_loss, start, wait }
import ./scenes {
  add_draft, align_clock, download, editor, latest, mark_cleared, now, post_change, publish,
  publish_old, publish_old_with_sheet, register_cache, report_path, reschedule, schedule_at,
  set_reuse, time_in, with_server, withdraw_files,
}

with scenarios

fn is_declared_out(published: Reply) -> Bool {
  version = editor().get("/forms/w4/versions/{published.text_at("new_versions.0")}")
  version.json_at("is_out_of_circulation") == "true"
}

test "a change that comes before a promise ends only reaches everyone once it has" {
  with_server(() => {
    first = publish_old(100)
    began = align_clock()
    _ = download("w4/form.pdf")
    change = schedule_at("w4", [add_draft("w4", "form.pdf", "new")], began + 30s)
    expect change.text_at("status") == "scheduled"
    expect time_in(change, "reaches_everyone_at") == began + 100s

    // Neither a shorter promise nor a power loss makes it forget the longer one.
    set_reuse("w4", 1)
    _ = download("w4/form.pdf")
    power_loss()
    start([])
    wait(began + 99s - now())
    expect latest(change).text_at("status") == "old_copies_remain" and not is_declared_out(first)
    wait(1s)
    expect latest(change).text_at("status") == "complete" and is_declared_out(first)
  })
}

test "a 304, a HEAD and a range are each a new promise" {
  with_server(() => {
    _ = publish_old(100)
    tag = download("w4/form.pdf").header("etag")
    wait(50s)
    began = align_clock()
    ranged = anonymous().with_header("if-range", tag).with_header("range", "bytes=1-")
    (client, method, status) = each(
      (anonymous().with_header("if-none-match", tag), "GET", 304),
      (anonymous(), "HEAD", 200),
      (ranged, "GET", 206),
    )
    expect client.call(method, "/files/w4/form.pdf", "").status() == status
    expect time_in(publish("w4", "form.pdf", "new"), "reaches_everyone_at") == began + 100s
  })
}

test "a replacement hasn't reached everyone while an even older version may be held" {
  with_server(() => {
    _ = publish_old(100, "first")
    began = align_clock()
    _ = download("w4/form.pdf")
    second = publish("w4", "form.pdf", "second")
    third = publish("w4", "form.pdf", "third")
    expect is_declared_out(second) and third.text_at("status") == "old_copies_remain"
    expect time_in(third, "reaches_everyone_at") == began + 100s
  })
}

test "a change with no time waits until no copy of the form or its sheet is left" {
  with_server(() => {
    publish_old_with_sheet(100)
    _ = download("w4/form.pdf")
    wait(20s)
    began = align_clock()
    _ = download("w4/sheet.pdf")

    change = post_change(
      "w4",
      ["form.pdf", "sheet.pdf"].map(file => add_draft("w4", file, "new")),
      :when_copies_expire,
    )
    wait(50s)
    _ = download("w4/form.pdf")
    expect time_in(change, "at") == began + 100s
    expect time_in(latest(change), "reaches_everyone_at") == began + 100s
  })
}

test "a version that's been declared out stays out if the clock is set back" {
  with_server(() => {
    first = publish_old(100)
    _ = schedule_at("w4", [add_draft("w4", "form.pdf", "new")], now() + 10s)
    expect not is_declared_out(first)
    wait(10s)
    expect is_declared_out(first)
    move_clock(-1h)
    expect download("w4/form.pdf").body == "new"
  })
}

test "a withdrawal lists the caches that hold a copy, and is complete once they're cleared" {
  with_server(() => {
    first = publish_old(100, "wrong")
    _ = publish("w4", "sheet.pdf", "wrong")
    (east, west, _) = (register_cache("east"), register_cache("west"), register_cache("idle"))
    began = align_clock()
    _ = (
      download("w4/form.pdf", west),
      download("w4/form.pdf", east),
      download("w4/sheet.pdf", east),
    )

    withdrawal = withdraw_files()
    expect withdrawal.int_at("caches_to_clear.size") == 2
    expect withdrawal.text_at("caches_to_clear.0.how_to_clear") == "Purge east"
    expect withdrawal.json_at("caches_to_clear.0.paths")
      == `["/files/w4/form.pdf","/files/w4/sheet.pdf"]`
    expect withdrawal.json_at("caches_to_clear.1.paths") == `["/files/w4/form.pdf"]`
    expect time_in(withdrawal, "caches_to_clear.1.valid_until") == began + 100s

    expect mark_cleared(withdrawal, "unknown").status() == 404
    expect mark_cleared(withdrawal, "east").text_at("caches_to_clear.0.name") == "west"
    expect not is_declared_out(first)
    wait(10s)
    done = mark_cleared(withdrawal, "west")
    expect done.text_at("status") == "complete" and is_declared_out(first)
    expect done.is_time_near("reaches_everyone_at", 0s)
  })
}

test "clearing doesn't end a promise to the public, or one about a version that's still served" {
  with_server(() => {
    _ = publish_old(100)
    edge = register_cache("edge")
    began = align_clock()
    _ = (download("w4/form.pdf"), download("w4/form.pdf", edge))
    change = schedule_at("w4", [add_draft("w4", "form.pdf", "new")], began + 10s)
    expect change.int_at("caches_to_clear.size") == 0
    expect mark_cleared(change, "edge").text_at("error") == "too_early"

    wait(11s)
    _ = download("w4/form.pdf", edge)
    cleared = mark_cleared(change, "edge")
    expect cleared.text_at("status") == "old_copies_remain"
      and cleared.int_at("caches_to_clear.size") == 0
    expect time_in(cleared, "reaches_everyone_at") == began + 100s
    expect time_in(cleared, "public_copies_valid_until") == began + 100s
    expect withdraw_files().text_at("caches_to_clear.0.name") == "edge"
  })
}

// Whether the report's `later_changes` are just these, given the latest replies about them.
fn lists_later(reply: Reply, changes: [Reply]) -> Bool {
  entries = changes.map(change => LaterChange {
    id: change.text_at("id"),
    at: time_in(change, "at"),
    files: json.decode<List<Name>>(change.json_at("files")),
    release: none,
  })

  json.decode<ChangeReport>(reply.body).later_changes == entries
}

fn schedule_files(files: [Text], at: Moment) -> Reply {
  schedule_at("w4", files.map(file => add_draft("w4", file, "next year's")), at)
}

// Serves a form and its sheet. Then schedules the form in two hours, and both in one.
fn schedule_two() -> (Reply, Reply) {
  publish_old_with_sheet(100, "wrong")
  form_only = schedule_files(["form.pdf"], now() + 2h)
  (form_only, schedule_files(["form.pdf", "sheet.pdf"], now() + 1h))
}

test "a report lists the pending changes that will replace its files afterward, earliest first" {
  with_server(() => {
    (form_only, both) = schedule_two()
    withdrawal = withdraw_files()
    expect lists_later(withdrawal, [both, form_only])
    expect withdrawal.json_at("later_changes.0.files") == `["form.pdf","sheet.pdf"]`
    expect withdrawal.text_at("status") == "complete"
    expect lists_later(both, [form_only]) and lists_later(latest(both), [form_only])
    expect latest(form_only).json_at("later_changes") == "[]"
  })
}

test "the later changes follow a change that's moved or canceled" {
  with_server(() => {
    (form_only, both) = schedule_two()
    withdrawal = withdraw_files(["sheet.pdf"])
    expect lists_later(withdrawal, [both])

    at = now() + 3h
    moved = reschedule(report_path(both), :at(at))
    expect time_in(latest(withdrawal), "later_changes.0.at") == at
    expect lists_later(latest(withdrawal), [moved]) and lists_later(moved, [])
    expect lists_later(latest(form_only), [moved])

    expect editor().delete(report_path(both)).status() == 204
    expect lists_later(latest(withdrawal), [])
  })
}

test "a withdrawal and its correction both warn of a pending change, until that takes effect" {
  with_server(() => {
    _ = publish_old(100, "wrong")
    pending = schedule_files(["form.pdf"], now() + 1h)
    replies = [withdraw_files(), publish("w4", "form.pdf", "right")]
    for reply in replies { expect lists_later(reply, [pending]) }

    wait(1h)
    for reply in replies { expect lists_later(latest(reply), []) }
    expect download("w4/form.pdf").body == "next year's"
  })
}

test "later changes that tie go in the order of their ids, and another form's aren't listed" {
  with_server(() => {
    for form in ["w4", "w9"] { set_reuse(form, 100) }
    for file in ["form.pdf", "sheet.pdf"] { _ = publish("w4", file, "wrong") }
    at = now() + 1h
    expect schedule_at("w9", [add_draft("w9", "form.pdf", "other")], at).status() == 201
    first = schedule_files(["sheet.pdf"], at + 1h)
    second = schedule_files(["form.pdf"], at)
    moved = reschedule(report_path(first), :at(at))
    expect first.text_at("id") < second.text_at("id")
    expect lists_later(withdraw_files(), [moved, second])
  })
}

test "a withdrawal warns of a change that's scheduled for before it, after the clock is set back" {
  with_server(() => {
    _ = publish_old(100, "wrong")
    withdrawal = withdraw_files()
    move_clock(-2h)
    pending = schedule_files(["form.pdf"], time_in(withdrawal, "at") - 1h)
    expect lists_later(latest(withdrawal), [pending])
  })
}
