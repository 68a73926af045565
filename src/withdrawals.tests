import server/scenarios { anonymous, wait }
import ./scenes {
  add_draft, align_clock, download, latest, now, publish, publish_old, publish_old_with_sheet,
  schedule_at, set_reuse, time_in, with_server, withdraw_files,
}

with scenarios

test "a withdrawal stops a form and its sheet at once, and says how long old copies may last" {
  with_server(() => {
    publish_old_with_sheet(100, "wrong")
    holder = anonymous().with_header("if-none-match", download("w4/form.pdf").header("etag"))
    wait(20s)
    began = align_clock()
    _ = download("w4/sheet.pdf")

    withdrawal = withdraw_files()
    expect withdrawal.text_at("status") == "old_copies_remain"
    expect time_in(withdrawal, "reaches_everyone_at") == began + 100s
    for reply in [download("w4/form.pdf", holder), download("w4/sheet.pdf")] {
      expect reply.status() == 410 and reply.header("cache-control") == "no-store"
    }

    // An editor who comes second is told the same.
    expect time_in(withdraw_files(), "reaches_everyone_at") == began + 100s

    // Promises about the correction aren't the withdrawal's.
    wait(50s)
    _ = publish("w4", "form.pdf", "right")
    expect download("w4/form.pdf", holder).body == "right"
    wait(51s)
    expect latest(withdrawal).text_at("status") == "complete"
  })
}

test "a withdrawal can name its files, and leaves a scheduled replacement in place" {
  with_server(() => {
    set_reuse("w4", 100)
    expect withdraw_files().status() == 404
    for file in ["form.pdf", "sheet.pdf"] { _ = publish("w4", file, "old") }
    _ = schedule_at("w4", [add_draft("w4", "sheet.pdf", "new")], now() + 10s)
    expect withdraw_files([]).status() == 400
    expect withdraw_files(["form.pdf", "unknown.pdf"]).status() == 404

    expect withdraw_files(["sheet.pdf"]).text_at("status") == "complete"
    expect download("w4/form.pdf").body == "old" and download("w4/sheet.pdf").status() == 410
    wait(10s)
    expect download("w4/sheet.pdf").body == "new"
  })
}

test "withdrawing a whole form doesn't warn of a pending change that only adds a file" {
  with_server(() => {
    _ = publish_old(3600)
    at = now() + 2s
    expect schedule_at("w4", [add_draft("w4", "new.pdf", "new")], at).status() == 201

    withdrawal = withdraw_files()
    expect withdrawal.status() == 201 and withdrawal.text_at("status") == "complete"
    expect withdrawal.json_at("files") == `["form.pdf"]`
    expect withdrawal.json_at("later_changes") == "[]"
    expect download("w4/new.pdf").status() == 404

    wait(at - now())
    expect download("w4/new.pdf").status() == 200 and download("w4/form.pdf").status() == 410
  })
}
