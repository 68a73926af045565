// What the scenario tests share. They run the real server on a simulated network, disk and clock.
import json { Json }
import time
import server/scenarios { Reply, TestClient, anonymous, as_user, checkpoint, wait }
import ./main
import ./schedule { Timing }

pub fn with_server(scene: fn()) {
  tokens = "EDITOR_TOKENS=ann:[REDACTED]ann,bo:[REDACTED]bo"
  scenarios.run(main.main, settings: [tokens], scene)
}

pub fn editor(name: Str = "ann") -> TestClient {
  as_user(name).with_header("authorization", "Bearer [REDACTED]{name}")
}

pub fn set_reuse(form: Str, seconds: Int) {
  expect editor().put("/forms/{form}", "\{\"reuse_seconds\":{seconds}}").status() == 200
}

// Returns the new version's id.
pub fn add_draft(form: Str, file: Str, content: Str) -> Text {
  editor().post("/forms/{form}/files/{file}", content, :text).text_at("id")
}

pub fn now() -> Moment { Clock.now().round_down(1ms) }

// The start of a request's body, which asks for this timing.
fn timed_body(timing: Timing) -> json.Writer {
  match timing {
    :at(time) => json.object().put("at", time)
    :immediately => json.object().put("immediately", true)
    :when_copies_expire => json.object()
  }
}

pub fn change_body(drafts: [Text], timing: Timing) -> json.Writer {
  timed_body(timing).put("versions", copy drafts)
}

pub fn post_change(form: Str, drafts: [Text], timing: Timing) -> Reply {
  editor().post("/forms/{form}/changes", change_body(drafts, timing).finish())
}

pub fn schedule_at(form: Str, drafts: [Text], at: Moment) -> Reply {
  post_change(form, drafts, :at(at))
}

data FormDrafts is Json { form: Text, versions: List<Text> }

// `drafts` has each form's name and its versions.
pub fn release_body(drafts: [(Text, List<Text>)], timing: Timing) -> json.Writer {
  timed_body(timing).put("forms", drafts.map(((form, versions)) => FormDrafts { form, versions }))
}

pub fn post_release(drafts: [(Text, List<Text>)], timing: Timing) -> Reply {
  editor().post("/releases", release_body(drafts, timing).finish())
}

// Moves the change or the release that has this path.
pub fn reschedule(path: Str, timing: Timing) -> Reply {
  editor().patch(path, timed_body(timing).finish())
}

// Uploads a version, and has it served at once.
pub fn publish(form: Str, file: Str, content: Str) -> Reply {
  reply = post_change(form, [add_draft(form, file, content)], :immediately)
  expect reply.status() == 201
  reply
}

// How most scenes begin: the form w4 has this reuse period, and serves form.pdf.
pub fn publish_old(reuse_seconds: Int, content: Str = "old") -> Reply {
  set_reuse("w4", reuse_seconds)
  publish("w4", "form.pdf", content)
}

// The same, and w4 serves sheet.pdf too.
pub fn publish_old_with_sheet(reuse_seconds: Int, content: Str = "old") {
  _ = (publish_old(reuse_seconds, content), publish("w4", "sheet.pdf", content))
}

pub fn download(path: Str, client: TestClient = anonymous()) -> Reply {
  client.get("/files/{path}")
}

// Returns a client that downloads as this cache.
pub fn register_cache(name: Str) -> TestClient {
  body = json.object().put("name", name).put("how_to_clear", "Purge {name}").finish()
  as_user(name).with_header("x-cache-key", editor().post("/caches", body).text_at("key"))
}

pub fn remove_cache(name: Str) -> Reply { editor().delete("/caches/{name}") }

// Waits until just before a whole second, and returns that second. Promises are rounded up to one,
// so the next download's period counts from there.
pub fn align_clock() -> Moment {
  second = now().round_up(1s) + 1s
  wait(second - 500ms - now())
  second
}

pub fn time_in(reply: Reply, path: Str) -> Moment {
  time.parse(reply.text_at(path)) else panic("not a time")
}

pub fn change_path(form: Str, id: Str) -> Text { "/forms/{form}/changes/{id}" }
pub fn release_path(id: Str) -> Text { "/releases/{id}" }

pub fn is_about_release(reply: Reply) -> Bool { reply.body.contains(`"parts"`) }

// The path of the release that a report is about, or else of its change to the form.
pub fn report_path(reply: Reply, form: Str = "w4") -> Text {
  id = reply.text_at("id")
  if is_about_release(reply) { release_path(id) } else { change_path(form, id) }
}

// The path of the release's `number`th part, as a change of its form.
pub fn part_path(release: Reply, number: Int) -> Text {
  change_path(release.text_at("parts.{number}.form"), release.text_at("parts.{number}.id"))
}

// The latest report on a release, or on a change to the form w4, given an earlier one.
pub fn latest(earlier: Reply) -> Reply { editor().get(report_path(earlier)) }

// Withdraws these files of the form w4, or with none, all of them.
pub fn withdraw_files(files: List<Text>? = none) -> Reply {
  editor()
    .post("/forms/w4/withdrawals", "\{\"reason\":\"A misprint\",\"files\":{json.encode(files)}}")
}

// `forms` is the list's JSON, without its brackets.
pub fn withdraw_forms(forms: Str) -> Reply {
  editor().post("/withdrawals", "\{\"reason\":\"A misprint\",\"forms\":[{forms}]}")
}

pub fn post_clearing(path: Str, cache: Str) -> Reply {
  editor().post("{path}/clearings", json.object().put("cache", cache).finish())
}

pub fn mark_cleared(report: Reply, cache: Str) -> Reply {
  post_clearing(report_path(report), cache)
}

// The seconds for which a reply lets its downloader reuse it, or none if it may not be kept.
pub fn max_age(reply: Reply) -> Int? {
  (_, rest) = reply.header("cdn-cache-control").cut_text("max-age=")
  (try rest).cut(',').0.to_int()
}
