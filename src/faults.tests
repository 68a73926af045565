// Crashes, a bad disk and requests that race.
import runtime
import tasks
import server/scenarios {
  TestClient, anonymous, move_clock, power_loss, set_disk_fault, start, wait,
}
import ./scenes {
  add_draft, align_clock, download, editor, latest, mark_cleared, max_age, now, post_change,
  publish_old, publish_old_with_sheet, register_cache, remove_cache, schedule_at, time_in,
  with_server, withdraw_files,
}

with scenarios

// Downloads the form, and returns when that copy stops being valid. HTTP counts from the request.
fn kept_until(client: TestClient) -> Moment? {
  asked_at = now()
  reply = download("w4/form.pdf", client)
  if reply.end is not :status(200) { return none }
  asked_at + 1s * (try max_age(reply))
}

test "whatever fails, each period that a downloader was told of is remembered" {
  set_time_limit(2m)
  with_server(() => {
    _ = publish_old(36_000)
    edge = register_cache("edge")
    clients = [anonymous(), anonymous(), edge]

    // The server can't tell a jump of its clock from time that has passed.
    told = simulate(except: [:clock_jump], () => tasks.map_index(3, i => kept_until(clients[i])))
    power_loss()
    start([])

    withdrawal = withdraw_files()
    for until in told.filter_map(until => until) {
      expect until <= time_in(withdrawal, "reaches_everyone_at")
    }

    if told[2] is not none {
      expect withdrawal.text_at("caches_to_clear.0.name") == "edge"
    }
  })
}

test "a download that races a new change either stops at it or is counted in its report" {
  with_server(() => {
    _ = publish_old(3600)
    draft = add_draft("w4", "form.pdf", "new")
    began = align_clock()
    (change, reply) = simulate(only: [], () => {
      tasks.all(() => schedule_at("w4", [draft], began + 60s), () => download("w4/form.pdf"))
    })

    outcome = (max_age(reply), time_in(change, "reaches_everyone_at") - began)
    expect outcome == (some(60), 60s) or outcome == (some(3600), 3600s)
    expect time_in(latest(change), "reaches_everyone_at") - began == outcome.1
  })
}

test "a download that races a withdrawal is either refused or counted in its report" {
  with_server(() => {
    _ = publish_old(3600, "wrong")
    edge = register_cache("edge")
    (withdrawal, reply) = simulate(
      only: [],
      () => tasks.all(() => withdraw_files(), () => download("w4/form.pdf", edge)),
    )

    // A download whose promise was saved first is counted, even if it's then stopped unsent.
    was_promised = reply.status() == 200 or reply.contains("no longer sent")
    expect reply.status() is 200 | 410
    expect withdrawal.int_at("caches_to_clear.size") == if was_promised { 1 } else { 0 }
  })
}

test "whatever fails, a form and its sheet change together, and an acknowledged change is kept" {
  with_server(() => {
    publish_old_with_sheet(60)
    drafts = ["form.pdf", "sheet.pdf"].map(file => add_draft("w4", file, "new"))
    change = simulate(() => post_change("w4", drafts, :immediately))
    served = download("w4/form.pdf").body
    expect download("w4/sheet.pdf").body == served
    if change.end is :status(201) { expect served == "new" }
  })
}

test "with a full disk, the right version is still sent, and nobody may keep it" {
  with_server(() => {
    _ = publish_old(60)
    _ = schedule_at("w4", [add_draft("w4", "form.pdf", "new")], now() + 10s)
    set_disk_fault(:full)
    for content in ["old", "new"] {
      reply = download("w4/form.pdf")
      expect reply.body == content and reply.header("cache-control") == "no-store"
      expect reply.header("cdn-cache-control") == "no-store"
      wait(10s)
    }
  })
}

// Has a cache fetch the form, and schedules its replacement for 10 s later.
fn schedule_replacement() -> scenarios.Reply {
  _ = publish_old(3600)
  _ = download("w4/form.pdf", register_cache("edge"))
  schedule_at("w4", [add_draft("w4", "form.pdf", "new")], now() + 10s)
}

test "with a full disk, a change that's due is still reported on, and cleared once there's room" {
  with_server(() => {
    change = schedule_replacement()
    set_disk_fault(:full)
    wait(11s)
    expect latest(change).text_at("caches_to_clear.0.name") == "edge"
    expect editor().get("/forms/w4/changes").json_at("changes.0.is_pending") == "false"
    expect editor().get("/forms/w4/versions").text_at("versions.0.stage") == "current"
    expect mark_cleared(change, "edge").status() == 507
    set_disk_fault(:ok)
    expect mark_cleared(change, "edge").text_at("status") == "complete"
  })
}

test "a change that a full store has reported on isn't undone by setting the clock back" {
  with_server(() => {
    change = schedule_replacement()
    runtime.simulate_memory_shortage(true)
    wait(11s)
    expect latest(change).text_at("status") == "old_copies_remain"
    move_clock(-1h)
    expect download("w4/form.pdf").body == "new"
  })
}

test "a withdrawal on a full store leaves room for a pending change, and its clearing" {
  with_server(() => {
    change = schedule_replacement()
    runtime.simulate_memory_shortage(true)
    expect withdraw_files().status() == 201
    wait(11s)
    expect mark_cleared(change, "edge").text_at("status") == "complete"
  })
}

test "downloads that race to a change that's due all get the new version, and a promise if there's room" {
  with_server(() => {
    change = schedule_replacement()
    is_full = each(false, true)
    runtime.simulate_memory_shortage(is_full)
    wait(11s)
    replies = simulate(only: [], () => tasks.map_index(4, _ => download("w4/form.pdf")))
    kept = latest(change).text_at("new_versions.0")
    for reply in replies {
      expect reply.body == "new" and (is_full or max_age(reply) is not none)
      if max_age(reply) is not none {
        expect editor().get("/forms/w4/versions/{kept}").contains("valid_until")
      }
    }
  })
}

test "whatever fails, a withdrawal that seems to have worked has been saved" {
  with_server(() => {
    _ = publish_old(60, "wrong")
    withdrawal = simulate(() => withdraw_files())
    power_loss()
    start([])
    if withdrawal.end is :status(201) { expect download("w4/form.pdf").status() == 410 }
  })
}

test "with a full disk, a withdrawal is refused, and works once there's room" {
  with_server(() => {
    _ = publish_old(60, "wrong")
    set_disk_fault(:full)
    expect withdraw_files().status() == 507 and download("w4/form.pdf").body == "wrong"
    set_disk_fault(:ok)
    expect withdraw_files().status() == 201 and download("w4/form.pdf").status() == 410
  })
}

test "whatever fails, a cache whose removal seems to have worked is gone, and no other is" {
  with_server(() => {
    _ = publish_old(60)
    (east, west) = (register_cache("east"), register_cache("west"))
    removal = simulate(() => remove_cache("east"))
    power_loss()
    start([])

    is_listed = editor().get("/caches").contains("east")
    expect download("w4/form.pdf", east).status() == if is_listed { 200 } else { 403 }
    expect download("w4/form.pdf", west).status() == 200
    if removal.end is :status(204) { expect not is_listed }
  })
}

test "a download that races its cache's removal is refused, or counted and never a new cache's" {
  with_server(() => {
    _ = publish_old(3600)
    edge = register_cache("edge")
    (removal, until) = simulate(only: [], () => {
      tasks.all(
        () => (remove_cache("edge").status(), register_cache("edge")).0,
        () => kept_until(edge),
      )
    })

    withdrawal = withdraw_files()
    expect removal == 204 and withdrawal.int_at("caches_to_clear.size") == 0
    cleared = mark_cleared(withdrawal, "edge")
    expect (cleared.text_at("status") == "complete") == (until is none)
    if until is some(end) { expect end <= time_in(cleared, "public_copies_valid_until") }
  })
}

test "of two editors who remove one cache at once, one is told that it's gone" {
  with_server(() => {
    _ = register_cache("edge")
    statuses = simulate(only: [], () => tasks.map_index(2, _ => remove_cache("edge").status()))
    expect statuses.sorted() == [204, 404]
  })
}

test "the time that saving a promise takes comes off its period" {
  with_server(() => {
    _ = publish_old(60)
    at = now() + 20_500ms
    _ = schedule_at("w4", [add_draft("w4", "form.pdf", "new")], at)
    set_disk_fault(:slow(2s))
    reply = download("w4/form.pdf")
    expect max_age(reply) is some(seconds) and at - 1s < now() + 1s * seconds <= at
  })
}
