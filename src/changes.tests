import json
import server/scenarios { Reply, kill, move_clock, start, wait }
import ./scenes {
  add_draft, align_clock, change_body, download, editor, latest, now, post_change, publish_old,
  report_path, reschedule, schedule_at, set_reuse, time_in, with_server,
}

with scenarios

test "a form and its sheet change at the scheduled moment, even if the server was down" {
  with_server(() => {
    _ = publish_old(60, "old form")
    drafts = [add_draft("w4", "form.pdf", "new form"), add_draft("w4", "sheet.pdf", "new sheet")]
    expect schedule_at("w4", drafts, now() + 10s).status() == 201

    wait(9s)
    expect download("w4/form.pdf").body == "old form"
    early = download("w4/sheet.pdf")
    expect early.status() == 404 and early.header("cache-control") == "no-store"

    kill()
    wait(1s)
    start([])
    expect download("w4/sheet.pdf").body == "new sheet"
    expect download("w4/form.pdf").body == "new form"

    move_clock(-1h)
    expect download("w4/form.pdf").body == "new form"
  })
}

test "changes take effect in the order of their times" {
  with_server(() => {
    set_reuse("w4", 60)
    for content, delay in Map.of_pairs([("last", 20s), ("first", 10s)]) {
      expect schedule_at("w4", [add_draft("w4", "form.pdf", content)], now() + delay).status()
        == 201
    }

    wait(30s)
    listed = editor().get("/forms/w4/changes")
    expect listed.int_at("changes.size") == 2 and not listed.contains(`"is_pending":true`)
    expect download("w4/form.pdf").body == "last"
  })
}

test "a change needs drafts of different files, and a free time that hasn't passed" {
  with_server(() => {
    set_reuse("w4", 60)
    (first, second) = (add_draft("w4", "form.pdf", "a"), add_draft("w4", "form.pdf", "b"))
    at = now() + 1h
    expect schedule_at("w4", [], at).status() == 400
    expect schedule_at("w4", ["unknown"], at).status() == 404
    expect schedule_at("w9", [first], at).status() == 404
    expect schedule_at("w4", [first, second], at).status() == 400
    expect schedule_at("w4", [first, first], at).status() == 400
    expect schedule_at("w4", [first], now() - 1s).text_at("error") == "in_the_past"
    both_timings = change_body([first], :at(at)).put("immediately", true).finish()
    expect editor().post("/forms/w4/changes", both_timings).status() == 400

    expect schedule_at("w4", [first], at).status() == 201
    expect schedule_at("w4", [first], at + 1s).text_at("error") == "not_a_draft"
    expect schedule_at("w4", [second], at).text_at("error") == "same_time"
    expect schedule_at("w4", [add_draft("w4", "sheet.pdf", "c")], at).status() == 201
  })
}

test "a change that's moved earlier still accounts for the promises made before" {
  with_server(() => {
    _ = publish_old(100)
    began = align_clock()
    change = schedule_at("w4", [add_draft("w4", "form.pdf", "new")], began + 60s)
    path = report_path(change)
    _ = download("w4/form.pdf")

    expect reschedule(path, :at(now() - 1h)).status() == 400
    moved = reschedule(path, :at(began + 10s))
    expect time_in(moved, "reaches_everyone_at") == began + 60s
    expect download("w4/form.pdf").header("cache-control").contains("max-age=10,")

    wait(11s)
    expect reschedule(path, :when_copies_expire).text_at("error") == "too_late"
    expect editor().delete(path).text_at("error") == "too_late"
    expect download("w4/form.pdf").body == "new"
  })
}

test "a canceled change stops shortening periods, and its draft can be used again" {
  with_server(() => {
    _ = publish_old(100)
    draft = add_draft("w4", "form.pdf", "new")
    change = schedule_at("w4", [draft], now() + 10s)
    expect editor().delete(report_path(change)).status() == 204
    expect download("w4/form.pdf").header("cache-control").contains("max-age=100,")

    wait(20s)
    expect download("w4/form.pdf").body == "old"
    expect schedule_at("w4", [draft], now() + 10s).status() == 201
  })
}

test "a correction needs a time of its own once a period has been cut short for a pending change" {
  with_server(() => {
    _ = publish_old(3600)
    pending = schedule_at("w4", [add_draft("w4", "form.pdf", "new")], now() + 600s)
    _ = download("w4/form.pdf")

    fixed = add_draft("w4", "form.pdf", "fixed")
    untimed = post_change("w4", [fixed], :when_copies_expire)
    expect untimed.status() == 409 and untimed.text_at("error") == "same_time"

    correction = post_change("w4", [fixed], :immediately)
    expect correction.status() == 201 and correction.text_at("status") == "old_copies_remain"
    expect correction.int_at("later_changes.size") == 1
    expect correction.text_at("later_changes.0.id") == pending.text_at("id")
    expect download("w4/form.pdf").body == "fixed"
  })
}

// For a test of how a time may be spelled.
fn schedule_at_text(draft: Text, at: Str) -> Reply {
  editor().post("/forms/w4/changes", json.object().put("versions", [draft]).put("at", at).finish())
}

test "a change's time needs an offset, and is reported in UTC" {
  with_server(() => {
    _ = publish_old(3600)
    draft = add_draft("w4", "form.pdf", "new")
    for at in ["2099-01-01", "2099-01-01T00:00:00"] {
      expect schedule_at_text(draft, at).status() == 400
    }

    change = schedule_at_text(draft, "2099-01-01T00:00:00-05:00")
    expect change.status() == 201 and change.text_at("at") == "2099-01-01T05:00:00.000Z"
  })
}

test "a change may be as far off as a date can be written" {
  with_server(() => {
    _ = publish_old(100)
    draft = add_draft("w4", "form.pdf", "new")
    change = schedule_at_text(draft, "9999-12-31T23:59:59-23:00")
    kill()
    start([])
    expect latest(change).text_at("reaches_everyone_at") == "+010000-01-01T22:59:59.000Z"
    expect download("w4/form.pdf").header("cache-control").contains("max-age=100,")
  })
}
