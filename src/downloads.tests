import runtime
import tasks
import server/scenarios { Reply, TestClient, anonymous, set_disk_fault, wait, write }
import ./scenes {
  add_draft, align_clock, change_path, download, editor, latest, mark_cleared, max_age, now,
  post_clearing, post_release, publish, publish_old, register_cache, remove_cache, report_path,
  reschedule, schedule_at, set_reuse, time_in, with_server, withdraw_files,
}

with scenarios

fn reusable(seconds: Int) -> Text { "public, max-age={seconds}, must-revalidate" }

test "as a change approaches, a form's period shortens, and so does its sheet's" {
  with_server(() => {
    for form in ["w4", "w9"] {
      set_reuse(form, 60)
      for file in ["form.pdf", "sheet.pdf"] { _ = publish(form, file, "old") }
    }

    expect schedule_at("w4", [add_draft("w4", "form.pdf", "new")], now() + 90_500ms).status() == 201
    for (pause, seconds) in [(0s, 60), (40s, 50), (45s, 5), (5s, 0), (1s, 60)] {
      wait(pause)
      for file in ["form.pdf", "sheet.pdf"] {
        reply = download("w4/{file}")
        expect reply.header("cache-control") == reusable(seconds)
        expect reply.header("cdn-cache-control") == reusable(seconds)
      }

      expect download("w9/form.pdf").header("cache-control") == reusable(60)
    }
  })
}

test "an unchanged copy is confirmed for the shortened period, and an old one isn't confirmed" {
  with_server(() => {
    _ = publish_old(60, "same")
    holder = anonymous().with_header("if-none-match", download("w4/form.pdf").header("etag"))
    expect schedule_at("w4", [add_draft("w4", "form.pdf", "same")], now() + 20_500ms).status()
      == 201

    confirmed = download("w4/form.pdf", holder)
    expect confirmed.status() == 304 and confirmed.header("cache-control") == reusable(20)
    expect confirmed.header("cdn-cache-control") == reusable(20)
    wait(21s)
    expect download("w4/form.pdf", holder).status() == 200
  })
}

test "a registered cache may reuse a copy at the file's own path, and those behind it may not" {
  with_server(() => {
    _ = publish_old(60)
    edge = register_cache("edge")
    reply = download("w4/form.pdf", edge)
    expect reply.header("cdn-cache-control") == reusable(60)
    expect reply.header("cache-control") == "no-cache"

    for path in ["w4/form.pdf?from=mail", "w4/form.pdf?", "w4/%66orm.pdf"] {
      other = download(path, edge)
      expect other.body == "old" and other.header("cdn-cache-control") == "no-store"
      expect other.header("cache-control") == "no-store"
    }

    key = editor().post("/caches/edge/key", "").text_at("key")
    expect download("w4/form.pdf", edge).text_at("error") == "unknown_cache_key"
    expect download("w4/form.pdf", anonymous().with_header("x-cache-key", key)).status() == 200
  })
}

test "an empty cache key is refused, and a download with a wrong token counts as the public's" {
  with_server(() => {
    _ = (publish_old(3600), register_cache("east"))

    // A test's client would leave an empty header out.
    raw = "GET /files/w4/form.pdf HTTP/1.1\r\nhost: 127.0.0.1\r\nx-cache-key:\r\n\r\n"
    refusal = write("raw", raw, 5s)[0]
    expect refusal.status() == 403 and refusal.text_at("error") == "unknown_cache_key"

    began = align_clock()
    reply = download("w4/form.pdf", anonymous().with_header("authorization", "Bearer wrong"))
    expect reply.status() == 200 and reply.body == "old"

    withdrawal = withdraw_files()
    expect withdrawal.text_at("status") == "old_copies_remain"
    expect withdrawal.json_at("caches_to_clear") == "[]"
    expect time_in(withdrawal, "public_copies_valid_until") == began + 3600s
  })
}

// It's more than a connection's buffers hold, so the server has to wait for its reader.
fn large_content() -> Text { "x".repeat(400_000) + "the end" }

// Asks for a file, and reads none of it yet.
fn begin_slow_download(path: Str, client: TestClient) {
  headers = client.headers.map(((name, value)) => "{name}: {value}\r\n").join("")
  _ = write("slow", "GET /files/{path} HTTP/1.1\r\nhost: 127.0.0.1\r\n{headers}\r\n", 0s)
  wait(1s)
}

type Ending = whole | cut_off

fn finish_slow_download() -> Ending {
  wait(2s)
  received = write("slow", "", 5s)[0]
  if received.end is :truncated { return :cut_off }
  expect received.body == large_content()
  :whole
}

type Interruption = replacement | clearing | withdrawal

test "a slow download only outlasts a replacement or a clearing if it isn't a registered cache's" {
  with_server(() => {
    _ = publish_old(60, large_content())
    edge = register_cache("edge")
    is_cache = each(false, true)
    begin_slow_download("w4/form.pdf", if is_cache { edge } else { anonymous() })

    interruption = each(Interruption.all)
    _ = match interruption {
      :replacement => publish("w4", "form.pdf", "new")
      :clearing => mark_cleared(publish("w4", "form.pdf", "new"), "edge")
      :withdrawal => withdraw_files()
    }

    is_cut_off = is_cache or interruption is :withdrawal
    expect finish_slow_download() == if is_cut_off { :cut_off } else { :whole }
  })
}

test "a withdrawal cuts off a download of a version that had already been replaced" {
  with_server(() => {
    _ = publish_old(60, large_content())
    begin_slow_download("w4/form.pdf", anonymous())
    _ = publish("w4", "form.pdf", "wrong too")
    expect withdraw_files().status() == 201
    expect finish_slow_download() is :cut_off
  })
}

test "a cache that's been listed for clearing isn't refilled before that's recorded" {
  with_server(() => {
    _ = publish_old(60, large_content())
    begin_slow_download("w4/form.pdf", register_cache("edge"))
    change = publish("w4", "form.pdf", "new")
    expect change.text_at("caches_to_clear.0.name") == "edge"

    // The editor clears the cache by hand here, and only then says so.
    ending = finish_slow_download()
    expect mark_cleared(change, "edge").text_at("status") == "complete"
    expect ending is :cut_off
  })
}

test "a cache whose promise has run out isn't refilled after a clearing" {
  with_server(() => {
    _ = publish_old(1, large_content())
    begin_slow_download("w4/form.pdf", register_cache("edge"))
    wait(2s)
    expect mark_cleared(publish("w4", "form.pdf", "new"), "edge").status() == 200
    expect finish_slow_download() is :cut_off
  })
}

test "a cache isn't refilled after a scheduled replacement that nobody has asked about" {
  with_server(() => {
    _ = publish_old(3600, large_content())
    east = register_cache("east")
    second = align_clock()
    begin_slow_download("w4/form.pdf", east)
    change = schedule_at("w4", [add_draft("w4", "form.pdf", "new")], second + 2s)
    wait(2s)
    expect finish_slow_download() is :cut_off

    report = latest(change)
    expect report.text_at("status") == "old_copies_remain"
    expect report.json_at("caches_to_clear.0.paths") == `["/files/w4/form.pdf"]`
    expect time_in(report, "caches_to_clear.0.valid_until") == second + 3600s
    expect mark_cleared(change, "east").text_at("status") == "complete"
  })
}

type Downloader = public | cache | cache_with_query

fn Downloader.begin(self, cache: TestClient) {
  match self {
    :public => begin_slow_download("w4/form.pdf", anonymous())
    :cache => begin_slow_download("w4/form.pdf", cache)
    :cache_with_query => begin_slow_download("w4/form.pdf?from=mail", cache)
  }
}

type Step =
  | replace_form
  | replace_sheet
  | withdraw_form
  | withdraw_sheet
  | withdraw_both
  | clear_latest_change
  | pause

type Steps = List<Step> where it.size <= 4

fn Step.perform(self) {
  reply = match self {
    :replace_form => publish("w4", "form.pdf", "new")
    :replace_sheet => publish("w4", "sheet.pdf", "new")
    :withdraw_form => withdraw_files(["form.pdf"])
    :withdraw_sheet => withdraw_files(["sheet.pdf"])
    :withdraw_both => withdraw_files()
    :clear_latest_change => {
      id = editor().get("/forms/w4/changes").text_at("changes.0.id")
      post_clearing(change_path("w4", id), "edge")
    }
    :pause => return wait(3s)
  }

  expect reply.status() == if self is :clear_latest_change { 200 } else { 201 }
}

test "a slow download never delivers a withdrawn file, or a copy that a cache could be cleared of" (
  is_reusable: Bool,
  earlier: Steps,
  meanwhile: Steps,
) {
  set_time_limit(2m)
  downloader = each(Downloader.all)
  with_server(() => {
    set_reuse("w4", if is_reusable { 60 } else { 0 })
    edge = register_cache("edge")
    for step in [Step.replace_form, :replace_sheet] + earlier { step.perform() }
    _ = publish("w4", "form.pdf", large_content())
    downloader.begin(edge)
    for step in meanwhile { step.perform() }
    is_withdrawn = meanwhile.any(step => step is :withdraw_form | :withdraw_both)
    may_be_cleared = downloader is :cache and meanwhile.has(:replace_form)

    // Every other download has to finish.
    expect finish_slow_download() == if is_withdrawn or may_be_cleared { :cut_off } else { :whole }
  })
}

type Delay = soon | much_later
type Afterthought = keep | cancel | move(Delay)

// A replacement that's scheduled, alone or as a release.
data Plan { is_of_sheet: Bool, is_release: Bool, delay: Delay, afterthought: Afterthought }
type Plans = List<Plan> where it.size <= 3

fn Delay.after(self, start: Moment) -> Moment {
  start + if self is :soon { 5s } else { 600s }
}

fn Plan.carry_out(self, start: Moment) {
  draft = add_draft("w4", if @is_of_sheet { "sheet.pdf" } else { "form.pdf" }, "new")
  path = report_path(schedule_draft(draft, @delay.after(start), @is_release))
  match @afterthought {
    :keep => {}
    :cancel => { expect editor().delete(path).status() == 204 }
    :move(delay) => {
      expect reschedule(path, :at(delay.after(start))).status() == 200
    }
  }
}

fn Plan.replaces_form_soon(self) -> Bool {
  not @is_of_sheet
    and (@afterthought is :move(:soon) or (@afterthought is :keep and @delay is :soon))
}

test "a cache's download is cut off just if its file's replacement is due, whoever has asked" (
  earlier: Plans,
  meanwhile: Plans,
  is_store_full: Bool,
  is_asked_about: Bool,
) {
  set_time_limit(2m)
  downloader = each(Downloader.all)
  with_server(() => {
    _ = (publish_old(3600, large_content()), publish("w4", "sheet.pdf", "old"))
    edge = register_cache("edge")

    // No two changes may replace a file at the same moment.
    start = now()
    for i, plan in earlier { plan.carry_out(start + 1ms * i) }
    downloader.begin(edge)
    for i, plan in meanwhile { plan.carry_out(start + 100ms + 1ms * i) }

    runtime.simulate_memory_shortage(is_store_full)
    wait(6s)
    if is_asked_about { expect download("w4/sheet.pdf").status() == 200 }
    is_replaced = (earlier + meanwhile).any(plan => plan.replaces_form_soon())
    expect finish_slow_download()
      == if downloader is :cache and is_replaced { :cut_off } else { :whole }
  })
}

// Schedules a replacement of one of w4's files, alone or as a release.
fn schedule_draft(draft: Text, at: Moment, is_release: Bool) -> Reply {
  if is_release { post_release([("w4", [draft])], :at(at)) } else { schedule_at("w4", [draft], at) }
}

// Each save now takes 2 s, and the form is replaced by "new" during the next download's. Returns
// the new version's ETag, and the replacement's path.
fn replace_during_next_save(is_release: Bool = false) -> (Text, Text) {
  draft = add_draft("w4", "form.pdf", "new")
  second = align_clock()
  path = report_path(schedule_draft(draft, second + 1s, is_release))
  wait(second - now())
  set_disk_fault(:slow(2s))
  ("\"{draft}\"", path)
}

// The ETag of the version that a change published.
fn tag_of(change: Reply) -> Text { "\"{change.text_at("new_versions.0")}\"" }

test "a cache that asks just as the file is replaced gets the new version, and a saved period" {
  with_server(() => {
    old_tag = tag_of(publish_old(3600))
    east = register_cache("east")
    resuming = east.with_header("range", "bytes=1-").with_header("if-range", old_tag)
    (new_tag, replacement) = replace_during_next_save(is_release: each(false, true))
    reply = download("w4/form.pdf", if each(false, true) { resuming } else { east })
    expect reply.status() == 200 and reply.body == "new" and reply.header("etag") == new_tag
    expect max_age(reply) is some(3598..=3600)
    period_end = now() + 1s * (max_age(reply) else panic("it has a period"))

    expect editor().get(replacement).text_at("status") == "complete"
    withdrawal = withdraw_files()
    expect withdrawal.text_at("caches_to_clear.0.name") == "east"
    expect withdrawal.json_at("caches_to_clear.0.paths") == `["/files/w4/form.pdf"]`
    expect time_in(withdrawal, "caches_to_clear.0.valid_until") >= period_end
  })
}

test "a cache's copy isn't confirmed once it's been replaced, and the promise about it stands" {
  with_server(() => {
    old_tag = tag_of(publish_old(3600))
    holder = register_cache("east").with_header("if-none-match", old_tag)
    (new_tag, replacement) = replace_during_next_save()
    reply = download("w4/form.pdf", holder)
    expect reply.status() == 200 and reply.body == "new" and reply.header("etag") == new_tag

    report = editor().get(replacement)
    old_version = editor().get("/forms/w4/versions/{report.text_at("old_versions.0")}")
    expect old_version.text_at("valid_until") == report.text_at("at")
  })
}

test "a download that starts over is refused if its file or its cache has gone meanwhile" {
  with_server(() => {
    _ = publish_old(3600)
    east = register_cache("east")
    _ = replace_during_next_save()
    is_removal = each(false, true)
    (_, reply) = tasks.all(
      () => {
        if is_removal { return remove_cache("east") }
        wait(1500ms)
        withdraw_files()
      },
      () => {
        wait(300ms)
        download("w4/form.pdf", east)
      },
    )

    expect (reply.status(), reply.text_at("error"))
      == if is_removal { (403, "unknown_cache_key") } else { (410, "withdrawn") }
  })
}

test "anyone else who asks just as the file is replaced gets the old version, for no time" {
  with_server(() => {
    _ = publish_old(3600)
    _ = replace_during_next_save()
    reply = download("w4/form.pdf")
    expect reply.status() == 200 and reply.body == "old"
    expect reply.header("cache-control") == reusable(0)
  })
}

type Asking = whole_file | headers_only | if_changed | if_unchanged | resuming(Resumed)

// Where a range begins in a file of 70,000 bytes, whose second chunk begins at 65,536.
table Resumed   | first: Int {
  near_start    | 1
  before_chunk  | 65_535
  at_last_chunk | 65_536
  past_end      | 70_000
}

// `tag` is the ETag of the copy that the client has.
fn Asking.ask(self, client: TestClient, tag: Str) -> Reply {
  asker = match self {
    :whole_file | :headers_only => client
    :if_changed => client.with_header("if-none-match", tag)
    :if_unchanged => client.with_header("if-match", tag)
    :resuming(from) =>
      client.with_header("if-range", tag).with_header("range", "bytes={from.first}-")
  }

  asker.call(if self is :headers_only { "HEAD" } else { "GET" }, "/files/w4/form.pdf", "")
}

// A replacement that falls due in the middle of a second, which is counted from the download.
data Replacement { second: Second, is_release: Bool }
type Second = Int where 0 <= it <= 8
type Replacements = List<Replacement> where 1 <= it.size <= 4

test "a cache gets what it would if it asked afterward, whatever is replaced while it waits" (
  replacements: Replacements,
  asking: Asking,
  has_old_tag: Bool,
  is_store_full: Bool,
) {
  set_time_limit(2m)
  with_server(() => {
    old_id = publish_old(3600, "x".repeat(70_000)).text_at("new_versions.0")
    east = register_cache("east")
    drafts =
      List.filled_by(replacements.size, i => add_draft("w4", "form.pdf", "{i}".repeat(70_000)))
    tag = "\"{if has_old_tag { old_id } else { drafts[drafts.size - 1] }}\""

    start = align_clock() + 1s
    for i, it in replacements {
      at = start + 1s * it.second + 500ms + 1ms * i
      expect schedule_draft(drafts[i], at, it.is_release).status() == 201
    }

    wait(start - now())
    runtime.simulate_memory_shortage(is_store_full)
    set_disk_fault(:slow(2s), optional: true)
    reply = asking.ask(east, tag)
    set_disk_fault(:ok)

    afterward = asking.ask(east, tag)
    expect (reply.status(), reply.body) == (afterward.status(), afterward.body)
    if reply.status() is 412 | 416 { return }

    expect reply.status() is 200 | 206 | 304 and reply.header("etag") == afterward.header("etag")
    if reply.status() != 304 {
      expect reply.header("content-length") == afterward.header("content-length")
    }

    expect is_store_full or max_age(reply) is not none
  })
}
