import json
import tasks
import server/scenarios { Reply, move_clock, power_loss, start, wait }
import ./reports { CacheToClear }
import ./scenes {
  add_draft, align_clock, download, editor, latest, mark_cleared, max_age, now, part_path,
  post_clearing, post_release, publish, register_cache, release_body, release_path, report_path,
  reschedule, schedule_at, set_reuse, time_in, with_server, withdraw_forms,
}

with scenarios

const misc = "misc/form.pdf"
const nec = "nec/form.pdf"
const sheet = "help/sheet.pdf"

// Serves three forms, and has them fetched just before a whole second, which it returns. Their
// promises count from there.
fn set_up() -> Moment {
  for (form, seconds) in [("misc", 3600), ("nec", 86_400), ("help", 7200)] {
    set_reuse(form, seconds)
    _ = publish(form, file_of(form), "old")
  }

  (east, west) = (register_cache("east"), register_cache("west"))
  began = align_clock()
  for path in [misc, nec, sheet] { _ = download(path, east) }
  _ = (download(sheet, west), download(misc))
  began
}

fn file_of(form: Str) -> Text {
  if form == "help" { "sheet.pdf" } else { "form.pdf" }
}

// A new draft in each form.
fn drafts_for(forms: [Text]) -> List<(Text, List<Text>)> {
  forms.map(form => (form, [add_draft(form, file_of(form), "new")]))
}

fn release_at(forms: [Text], at: Moment) -> Reply { post_release(drafts_for(forms), :at(at)) }

fn forms_of(release: Reply) -> List<Text> {
  List.filled_by(Size(release.int_at("parts.size")), i => release.text_at("parts.{i}.form"))
}

fn stage_of(form: Str, version_id: Str) -> Text {
  editor().get("/forms/{form}/versions/{version_id}").text_at("stage")
}

fn refusal(reply: Reply) -> (Int, Text) { (reply.status(), reply.text_at("error")) }

fn names(reply: Reply, form: Str) -> Bool { reply.text_at("message").starts_with("{form}: ") }

// A period is rounded down, so one that ends at a whole second is counted from just before one.
fn wait_until_just_before(second: Moment) { wait(second - 200ms - now()) }

test "a release with no time waits for the last copy of any of its files" {
  with_server(() => {
    began = set_up()
    release = post_release(drafts_for(["misc", "help"]), :when_copies_expire)
    expect release.status() == 201 and release.text_at("status") == "scheduled"
    expect time_in(release, "at") == began + 7200s
    expect time_in(release, "reaches_everyone_at") == began + 7200s
    expect time_in(release, "public_copies_valid_until") == began + 3600s
    expect release.json_at("caches_to_clear") == "[]" and forms_of(release) == ["help", "misc"]
    expect release.json_at("parts.0.files") == `["sheet.pdf"]`

    wait_until_just_before(began + 7000s)
    expect [misc, sheet, nec].map(path => max_age(download(path))) == [200, 200, 86_400]
    wait_until_just_before(began + 7200s)
    expect download(misc).body == "old" and download(sheet).body == "old"
    wait(began + 7200s - now())
    expect download(misc).body == "new" and download(sheet).body == "new"
    expect latest(release).text_at("status") == "complete"
  })
}

test "a release is refused whole if one part is, and names that part's form" {
  with_server(() => {
    at = set_up() + 600s
    _ = schedule_at("nec", [add_draft("nec", "form.pdf", "other")], at)
    drafts = drafts_for(["misc", "nec", "help"])
    refused = post_release(drafts, :at(at))
    expect refusal(refused) == (409, "same_time") and names(refused, "nec")
    for (form, versions) in drafts { expect stage_of(form, versions[0]) == "draft" }
    expect editor().get("/releases").json_at("releases") == "[]"
    expect max_age(download(misc)) == 3600

    late = post_release(drafts, :at(now() - 1s))
    expect refusal(late) == (400, "in_the_past") and names(late, "misc")
    both_timings = release_body(drafts, :at(at)).put("immediately", true).finish()
    expect editor().post("/releases", both_timings).status() == 400
    expect post_release([], :when_copies_expire).status() == 400
    expect release_at(["misc", "help", "misc"], at).status() == 400
    empty = post_release([drafts[0], ("help", [])], :when_copies_expire)
    expect empty.status() == 400 and names(empty, "help")
    expect editor().get("/releases/unknown").status() == 404
  })
}

test "the first part that's refused is named, even if that depends on a later part's copies" {
  with_server(() => {
    began = set_up()
    _ = schedule_at("misc", [add_draft("misc", "form.pdf", "other")], began + 7200s)
    longest = "x".repeat(100)
    unknown: List<(Text, List<Text>)> = [(longest, ["unknown"])]
    clash = post_release(drafts_for(["misc"]) + unknown + drafts_for(["help"]), :when_copies_expire)
    expect refusal(clash) == (409, "same_time") and names(clash, "misc")

    missing = post_release(unknown + drafts_for(["misc", "help"]), :when_copies_expire)
    expect refusal(missing) == (404, "not_found") and names(missing, longest)
  })
}

test "a part counts toward its form's pending changes" {
  with_server(() => {
    at = set_up() + 1h
    for i in 0..100 { expect release_at(["misc"], at + 1s * i).status() == 201 }
    refused = release_at(["help", "misc"], at + 1h)
    expect refusal(refused) == (409, "too_many_changes") and names(refused, "misc")
    alone = schedule_at("misc", [add_draft("misc", "form.pdf", "other")], at + 1h)
    expect refusal(alone) == (409, "too_many_changes")

    expect withdraw_forms(`{"form":"misc"}`).status() == 201

    // A part that's moved or edited isn't counted twice.
    id = editor().get("/releases").text_at("releases.1.id")
    moved = reschedule(release_path(id), :at(at + 1h))
    expect put_in(moved, "misc", [add_draft("misc", "form.pdf", "right")]).status() == 200
  })
}

test "a part says which release it's in, and no other change does" {
  with_server(() => {
    at = set_up() + 600s
    release = release_at(["misc", "help"], at)
    id = release.text_at("id")
    expect editor().get(part_path(release, 1)).text_at("release") == id

    _ = schedule_at("misc", [add_draft("misc", "form.pdf", "later")], at + 1s)
    correction = publish("misc", "form.pdf", "right")
    listed = editor().get("/forms/misc/changes")
    expect correction.text_at("later_changes.0.release") == id
    expect listed.text_at("changes.2.release") == id
    for reply in [correction, listed] { expect reply.body.count(`"release"`) == 1 }
  })
}

test "a part can't be moved or canceled through its form's route" {
  with_server(() => {
    path = part_path(release_at(["misc", "help"], set_up() + 600s), 1)
    wait(each(0s, 1h))
    for reply in [reschedule(path, :immediately), editor().delete(path)] {
      expect refusal(reply) == (409, "in_release")
    }
  })
}

fn listed_caches(reply: Reply) -> List<CacheToClear> {
  json.decode<ReleaseReport>(reply.body).caches_to_clear
}

fn listing(name: Str, files: [Str], valid_until: Moment) -> CacheToClear {
  paths = files.map(file => "/files/{file}")
  CacheToClear { name, how_to_clear: "Purge {name}", paths, valid_until }
}

fn release_now(forms: [Text]) -> Reply { post_release(drafts_for(forms), :immediately) }

test "a release lists each cache once, with its paths sorted and its last promise" {
  with_server(() => {
    for (form, seconds) in [("w4", 200), ("w4-a", 100), ("w9", 50)] {
      set_reuse(form, seconds)
      _ = publish(form, "form.pdf", "old")
    }

    (east, west) = (register_cache("east"), register_cache("west"))
    began = align_clock()
    for form in ["w4", "w4-a", "w9"] { _ = download("{form}/form.pdf", west) }
    _ = download("w9/form.pdf", east)

    release = release_now(["w9", "w4-a", "w4"])
    expect listed_caches(release) == [
      listing("east", ["w9/form.pdf"], began + 50s),
      listing("west", ["w4-a/form.pdf", "w4/form.pdf", "w9/form.pdf"], began + 200s),
    ]
    for field in ["public_copies_valid_until", "withdrawal_reason"] {
      expect not release.contains(field)
    }
  })
}

test "a release's later changes go by time, form and id" {
  with_server(() => {
    at = set_up() + 1h
    _ = publish("misc", "sheet.pdf", "old")
    changes = [
      ("misc", "form.pdf", at + 1s),
      ("misc", "sheet.pdf", at),
      ("misc", "form.pdf", at),
      ("help", "sheet.pdf", at + 1s),
      ("help", "other.pdf", at),
      ("nec", "form.pdf", at),
    ].map(((form, file, time)) => schedule_at(form, [add_draft(form, file, "later")], time))

    misc_drafts = ["form.pdf", "sheet.pdf"].map(file => add_draft("misc", file, "new"))
    release = post_release([("misc", misc_drafts)] + drafts_for(["help"]), :immediately)
    expect release.int_at("later_changes.size") == 4
    for i, (form, number) in [("misc", 1), ("misc", 2), ("help", 3), ("misc", 0)] {
      expect release.text_at("later_changes.{i}.form") == form
      for field in ["id", "at", "files"] {
        expect release.json_at("later_changes.{i}.{field}") == changes[number].json_at(field)
      }
    }

    expect not release.contains(`"release"`)
  })
}

test "releases are listed newest first, a page at a time" {
  with_server(() => {
    at = set_up() + 600s
    older = release_at(["nec", "help"], at + 1h)
    newer = release_at(["misc", "help"], at)
    wait(at - now())

    first = editor().get("/releases?limit=1")
    second = editor().get("/releases?limit=1&from={first.text_at("next")}")
    for (page, release, is_pending) in [(first, newer, false), (second, older, true)] {
      expect json.decode<ReleasePage>(page.body).releases == [
        ReleaseSummary {
          id: release.text_at("id"),
          at: time_in(release, "at"),
          is_pending,
          forms: forms_of(release),
        },
      ]
    }

    expect not second.contains(`"next"`)
  })
}

test "a release is moved and canceled as a whole" {
  with_server(() => {
    began = set_up()
    release = release_at(["misc", "help"], began + 600s)
    expect refusal(mark_cleared(release, "east")) == (409, "too_early")
    moved = reschedule(report_path(release), :at(began + 900s))
    expect moved.status() == 200 and time_in(moved, "at") == began + 900s
    expect moved.json_at("parts") == release.json_at("parts")
    for i in 0..2 {
      expect time_in(editor().get(part_path(release, i)), "at") == began + 900s
    }

    expect editor().delete(report_path(release)).status() == 204
    for path in [report_path(release), part_path(release, 0), part_path(release, 1)] {
      expect editor().get(path).status() == 404
    }

    for i, form in forms_of(release) {
      expect stage_of(form, release.text_at("parts.{i}.new_versions.0")) == "draft"
    }

    expect max_age(download(misc)) == 3600
    expect editor().delete(report_path(release)).status() == 404
    expect reschedule(report_path(release), :at(began + 900s)).status() == 404
    expect mark_cleared(release, "east").status() == 404
  })
}

test "a release that can't be moved stays as it was" {
  with_server(() => {
    began = set_up()
    release = release_at(["misc", "help"], began + 600s)
    _ = schedule_at("misc", [add_draft("misc", "sheet.pdf", "other")], began + 600s)
    _ = schedule_at("misc", [add_draft("misc", "form.pdf", "other")], began + 7200s)
    before = latest(release).body
    clash = reschedule(report_path(release), :when_copies_expire)
    expect refusal(clash) == (409, "same_time") and names(clash, "misc")
    expect refusal(reschedule(report_path(release), :at(now() - 1s))) == (400, "in_the_past")
    expect latest(release).body == before

    expect reschedule(report_path(release), :immediately).status() == 200
    expect download(misc).body == "new" and download(sheet).body == "new"
  })
}

test "it's too late to move, edit or cancel a release that's due, even if the clock is then set back" {
  with_server(() => {
    release = release_at(["misc", "help"], set_up() + 600s)
    wait(601s)
    if each(false, true) {
      expect download(misc).body == "new"
      move_clock(-1h)
    }

    for reply in [
      reschedule(report_path(release), :at(now() + 2h)),
      editor().delete(report_path(release)),
      put_in(release, "help", [add_draft("help", "sheet.pdf", "right")]),
      put_in(release, "nec", [add_draft("nec", "form.pdf", "new")]),
      take_out(release, "help"),
    ] {
      expect refusal(reply) == (409, "too_late")
    }

    expect latest(release).text_at("status") == "old_copies_remain"
    expect editor().get("/releases").json_at("releases.0.is_pending") == "false"
  })
}

fn put_in(release: Reply, form: Str, versions: List<Text>) -> Reply {
  editor()
    .put("{report_path(release)}/forms/{form}", json.object().put("versions", versions).finish())
}

fn take_out(release: Reply, form: Str) -> Reply {
  editor().delete("{report_path(release)}/forms/{form}")
}

test "parts are corrected, added and taken out, and the time stays" {
  with_server(() => {
    began = set_up()
    release = release_at(["misc", "help"], began + 600s)
    expect time_in(release, "reaches_everyone_at") == began + 7200s

    corrected = put_in(release, "misc", [add_draft("misc", "form.pdf", "corrected")])
    expect corrected.status() == 200 and part_path(corrected, 1) == part_path(release, 1)
    expect stage_of("misc", release.text_at("parts.1.new_versions.0")) == "draft"

    grown = put_in(release, "nec", [add_draft("nec", "form.pdf", "new")])
    expect max_age(download(nec)) == 600 and time_in(grown, "at") == began + 600s
    expect time_in(grown, "reaches_everyone_at") == began + 86_400s

    shrunk = take_out(release, "help")
    expect shrunk.status() == 200 and forms_of(shrunk) == ["misc", "nec"]
    expect max_age(download(sheet)) == 7200

    wait(began + 600s - now())
    expect [misc, nec, sheet].map(path => download(path).body) == ["corrected", "new", "old"]
    put_back = put_in(release, "help", [release.text_at("parts.0.new_versions.0")])
    expect refusal(put_back) == (409, "too_late")
  })
}

test "a part may keep its own versions, and stays as it was if its new ones are refused" {
  with_server(() => {
    at = set_up() + 600s
    release = release_at(["misc"], at)
    own = release.text_at("parts.0.new_versions.0")
    grown = put_in(release, "misc", [own, add_draft("misc", "sheet.pdf", "new")])
    expect grown.json_at("parts.0.files") == `["form.pdf","sheet.pdf"]`

    taken = add_draft("misc", "other.pdf", "other")
    _ = schedule_at("misc", [taken], at)
    clash = put_in(release, "misc", [own, add_draft("misc", "other.pdf", "new")])
    expect refusal(clash) == (409, "same_time") and names(clash, "misc")
    expect refusal(put_in(release, "misc", [taken])) == (409, "not_a_draft")
    expect put_in(release, "misc", []).status() == 400
    expect put_in(release, "unknown", [own]).status() == 404
    expect take_out(release, "nec").status() == 404
    expect refusal(take_out(release, "misc")) == (409, "last_part")
    expect latest(release).body == grown.body and stage_of("misc", own) == "scheduled"

    _ = editor().delete(report_path(release))
    expect put_in(release, "misc", [own]).status() == 404
    expect take_out(release, "misc").status() == 404
  })
}

test "clearing a release clears each of its parts, and nothing else" {
  with_server(() => {
    began = set_up()
    ordinary = publish("nec", "form.pdf", "new")
    release = release_now(["misc", "help"])
    west = listing("west", [sheet], began + 7200s)
    expect release.text_at("status") == "old_copies_remain"
    expect time_in(release, "reaches_everyone_at") == began + 7200s
    expect listed_caches(release) == [listing("east", [sheet, misc], began + 7200s), west]

    expect mark_cleared(release, "unknown").status() == 404
    cleared = mark_cleared(release, "east")
    expect cleared.status() == 200 and listed_caches(cleared) == [west]
    expect editor().get(part_path(release, 1)).json_at("caches_to_clear") == "[]"
    nec_report = editor().get(report_path(ordinary, "nec"))
    expect nec_report.text_at("caches_to_clear.0.name") == "east"

    help_report = post_clearing(part_path(release, 0), "west")
    expect help_report.text_at("status") == "complete"
    expect listed_caches(latest(release)).is_empty()
    expect time_in(latest(release), "reaches_everyone_at") == began + 3600s

    wait_until_just_before(began + 3600s)
    almost = latest(release)
    expect almost.text_at("status") == "old_copies_remain"
    expect almost.text_at("parts.0.status") == "complete"
    wait(began + 3600s - now())
    expect latest(release).text_at("status") == "complete"
  })
}

test "several forms are withdrawn together or not at all, with a warning of what will undo that" {
  with_server(() => {
    began = set_up()
    pending = release_at(["misc", "help"], began + 600s)
    refused = withdraw_forms(`{"form":"misc"},{"form":"nec"},{"form":"help","files":["other.pdf"]}`)
    expect refusal(refused) == (404, "not_found") and names(refused, "help")
    for forms in ["", `{"form":"misc"},{"form":"misc"}`, `{"form":"misc","files":[]}`] {
      expect withdraw_forms(forms).status() == 400
    }

    for path in [misc, nec, sheet] { expect download(path).body == "old" }

    withdrawal = withdraw_forms(`{"form":"misc"},{"form":"nec"},{"form":"help"}`)
    expect withdrawal.status() == 201 and withdrawal.text_at("withdrawal_reason") == "A misprint"
    for path in [misc, nec, sheet] { expect download(path).status() == 410 }
    expect time_in(withdrawal, "reaches_everyone_at") == began + 86_400s
    expect listed_caches(withdrawal) == [
      listing("east", [sheet, misc, nec], began + 86_400s),
      listing("west", [sheet], began + 7200s),
    ]

    expect withdrawal.int_at("later_changes.size") == 2
    for i, form in ["help", "misc"] {
      expect withdrawal.text_at("later_changes.{i}.form") == form
      expect withdrawal.text_at("later_changes.{i}.id") == pending.text_at("parts.{i}.id")
      expect withdrawal.text_at("later_changes.{i}.release") == pending.text_at("id")
    }

    part = editor().get(part_path(withdrawal, 2))
    expect part.text_at("release") == withdrawal.text_at("id")
    expect part.text_at("withdrawal_reason") == "A misprint"
    expect editor().get("/releases").text_at("releases.0.id") == withdrawal.text_at("id")
    expect refusal(editor().delete(report_path(withdrawal))) == (409, "too_late")
  })
}

test "a form in a pending release can be withdrawn by itself, and still changes on time" {
  with_server(() => {
    at = set_up() + 600s
    release = release_at(["misc", "help"], at)
    alone = editor().post("/forms/misc/withdrawals", `{"reason":"A misprint"}`)
    expect alone.text_at("later_changes.0.release") == release.text_at("id")
    expect download(misc).status() == 410 and download(sheet).body == "old"
    wait(at - now())
    expect download(misc).body == "new" and download(sheet).body == "new"
  })
}

const all_forms: List<Text> = ["help", "misc", "nec"]

fn served() -> List<Text> { [sheet, misc, nec].map(path => download(path).body) }

test "whatever fails, a release's forms change together, and an acknowledged release is kept" {
  set_time_limit(2m)
  with_server(() => {
    at = set_up() + 24h
    drafts = drafts_for(all_forms)
    release = simulate(() => post_release(drafts, :at(at)))
    power_loss()
    wait(48h)
    start([])

    is_listed = editor().get("/releases").int_at("releases.size") == 1
    expect served() == List.filled(3, if is_listed { "new" } else { "old" })
    if release.end is :status(201) { expect is_listed }
  })
}

test "whatever fails, several forms are withdrawn together or not at all" {
  set_time_limit(2m)
  with_server(() => {
    _ = set_up()
    withdrawal = simulate(() => withdraw_forms(`{"form":"misc"},{"form":"help"}`))
    power_loss()
    start([])
    status = download(misc).status()
    expect download(sheet).status() == status
    if withdrawal.end is :status(201) { expect status == 410 }
  })
}

test "a part that's added while its release is moved gets the new time, and counts a download" {
  with_server(() => {
    began = set_up()
    set_reuse("nec", 100_000)
    release = release_at(["misc", "help"], began + 600s)
    draft = add_draft("nec", "form.pdf", "new")
    (moved, grown, reply) = simulate(
      only: [],
      () => tasks.all(
        () => reschedule(report_path(release), :at(began + 900s)),
        () => put_in(release, "nec", [draft]),
        () => download(nec),
      ),
    )

    expect moved.status() == 200 and grown.status() == 200
    report = latest(release)
    for i in 0..3 {
      expect time_in(editor().get(part_path(report, i)), "at") == began + 900s
    }

    outcome = (max_age(reply), time_in(report, "reaches_everyone_at") - began)
    expect outcome == (some(100_000), 100_000s)
      or outcome == (some(600), 86_400s)
      or outcome == (some(900), 86_400s)
  })
}

test "two editors who each take out one of two parts leave one" {
  with_server(() => {
    release = release_at(["misc", "help"], set_up() + 600s)
    replies = simulate(only: [], () => tasks.map_index(2, i => take_out(release, all_forms[i])))
    expect replies.map(reply => reply.status()).sorted() == [200, 409]
    expect forms_of(latest(release)).size == 1
  })
}
