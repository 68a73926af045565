// Compares the server with a plain model, which keeps every copy that was ever handed out.
//
// The model counts whole seconds. Each step is taken half a second before one, so that the
// milliseconds that requests take don't matter.
import json { Json }
import runtime
import sim
import server/scenarios { Reply, TestClient, anonymous, power_loss, start, wait }
import ./scenes
import ./schedule { Timing }

table File | form_name: Str {
  form     | "w4"
  sheet    | "w4"
  guide    | "w9"
}

const w4_files: List<File> = [:form, :sheet]

type Client = public | east | west
type Seconds = Int where 0 <= it <= 12

// A step is drawn before its second is known, so it can't hold a `Timing`'s moment.
type Delay = after(Seconds) | immediately | when_copies_expire

fn Delay.from(self, second: Moment) -> Timing {
  match self {
    :after(seconds) => :at(second + 1s * seconds)
    :immediately => :immediately
    :when_copies_expire => :when_copies_expire
  }
}

type Step =
  | download(File, Client)
  | revalidate(File, Client)
  | download_all
  | schedule(File, Seconds)
  | schedule_both(Seconds)
  | schedule_untimed(File)
  | schedule_both_untimed
  | move(Delay)
  | cancel
  | publish(File)
  | withdraw(File)
  | withdraw_all
  | clear(Client)
  | clear_earlier(Client)
  | remove_cache(Client)
  | register_cache(Client)
  | release(File, Delay)
  | move_release(Delay)
  | cancel_release
  | put_part(File)
  | take_out(File)
  | withdraw_both_forms
  | clear_release(Client)
  | set_reuse(Seconds)
  | pause(Seconds)
  | crash

type Steps = List<Step> where it.size <= 20

// Once it has taken effect, it has the versions that it `replaced`.
data ModelChange {
  id: Text,
  release: Text?,
  at: Moment,
  files: List<File>,
  new_ids: Map<File, Text>,
  replaced: Replaced? = none,
}

fn ModelChange.form(self) -> Text { @files[0].form_name }
fn ModelChange.path(self) -> Text { scenes.change_path(@form(), @id) }

// The id of the `number`th change in a reply, and that of its release.
fn ids_in(reply: Reply, number: Int) -> (Text, Text?) {
  if not scenes.is_about_release(reply) { return (reply.text_at("id"), none) }
  (reply.text_at("parts.{number}.id"), reply.text_at("id"))
}

// `ids` is every version of the files that has been served. Those `in_use` were still being served
// at the change, or had a copy that outlasted it.
data Replaced { ids: List<Text>, in_use: List<Text> }

// A copy has no `holder` once its cache has been removed.
data HeldCopy { id: Text, file: File, holder: Client?, until: Moment }

type Model {
  clients: List<TestClient> = [anonymous(), anonymous(), anonymous()],  // each with its latest key
  registered: Set<Client> = Set(),
  reuse: Map<Text, Int> = Map.of_pairs([("w4", 20), ("w9", 15)]),
  served: List<(File, Text)> = [],  // oldest first
  current: Map<File, Text> = Map(),
  changes: List<ModelChange> = [],
  contents: Map<Text, Text> = Map(),  // by version
  copies: List<HeldCopy> = [],        // those that are still valid
  handed_out: List<HeldCopy> = [],    // every one, apart from those that were cleared
}

// Every version of these files that has been served.
fn Model.ids_of(self, files: [File]) -> List<Text> {
  @served.filter(((file, _)) => files.has(file)).map(((_, id)) => id)
}

fn Model.copies_of(self, ids: [Text]) -> List<HeldCopy> { @copies.filter(held => ids.has(held.id)) }

fn Model.before_change(self, files: [File], at: Moment) -> Replaced {
  ids = @ids_of(files)
  in_use = ids.filter(
    id => @current.values().has(id) or @handed_out.any(held => held.id == id and held.until > at)
  )
  Replaced { ids, in_use }
}

fn Model.replace(edit self, files: [File], new_ids: Map<File, Text>, at: Moment) -> Replaced {
  replaced = @before_change(files, at)
  for file in files { _ = @current.swap_remove(file) }
  for file, id in new_ids {
    @current[file] = id
    @served.push((file, id))
  }

  replaced
}

fn Model.advance_to(edit self, second: Moment) {
  @copies.retain(held => held.until >= second)
  @changes.sort_by(change => change.at)
  for i in 0..@changes.size {
    change = copy @changes[i]
    if change.replaced is none and change.at < second {
      @changes[i].replaced = @replace(change.new_ids.keys(), change.new_ids, change.at)
    }
  }
}

fn Model.download(edit self, file: File, holder: Client, client: TestClient, second: Moment) {
  reply = scenes.download("{file.form_name}/{file.name}", client)
  if holder is not :public and not @registered.has(holder) {
    expect reply.status() == 403
    return
  }

  id = @current.get(file) else {
    expect reply.status() == 410
    return
  }

  expect reply.header("etag") == "\"{id}\""
  expect reply.status() == 304 or reply.body == @contents[id]
  pending = @changes.filter(change => change.replaced is none and change.form() == file.form_name)
  until = (pending.map(change => change.at) + [second + 1s * @reuse[file.form_name]]).min()
    else panic("never empty")
  expect scenes.max_age(reply) == (until - second).seconds()
  held = HeldCopy { id, file, holder, until }
  @copies.push(held)
  @handed_out.push(held)
}

// When a change to these files would be due, or none if it would take effect at once.
fn Model.due_at(self, files: [File], timing: Timing) -> Moment? {
  match timing {
    :at(time) => time
    :immediately => none
    :when_copies_expire => @copies_of(@ids_of(files)).map(held => held.until).max()
  }
}

fn Model.clashes(self, files: [File], at: Moment?) -> Bool {
  @changes.any(other => other.at == at and files.any(file => other.new_ids.has(file)))
}

// Checks the reply to a request that schedules or moves a change or a release, and returns whether
// it's accepted. `drafts` has those of each form.
fn Model.add_changes(
  edit self,
  reply: Reply,
  status: Int,
  drafts: [Map<File, Text>],
  timing: Timing,
  second: Moment,
) -> Bool {
  all_files = drafts.flat_map(new_ids => new_ids.keys())
  due_at = @due_at(all_files, timing)
  clashes = @clashes(all_files, due_at)
  expect reply.status() == if clashes { 409 } else { status }
  if clashes { return false }

  at = scenes.time_in(reply, "at")
  expect if due_at is none { second - 500ms <= at <= scenes.now() } else { at == due_at }
  for i, new_ids in drafts {
    (id, release) = ids_in(reply, i)
    files = new_ids.keys()
    replaced: Replaced? = if due_at is none { @replace(files, new_ids, at) } else { none }
    @changes.push(ModelChange { id, release, at, files, new_ids, replaced })
  }

  true
}

fn Model.upload(edit self, files: [File]) -> Map<File, Text> {
  var new_ids = Map<File, Text>()
  for file in files {
    content = "upload {@contents.size}"
    id = scenes.add_draft(file.form_name, file.name, content)
    new_ids[file] = id
    @contents[id] = content
  }

  new_ids
}

fn Model.schedule(edit self, files: [File], timing: Timing, second: Moment) {
  new_ids = @upload(files)
  reply = scenes.post_change(files[0].form_name, new_ids.values(), timing)
  _ = @add_changes(reply, 201, [new_ids], timing, second)
}

// Releases this file along with the guide.
fn Model.release(edit self, file: File, timing: Timing, second: Moment) {
  files = Set.of([file, File.guide]).keys()
  drafts = files.map(each => @upload([each]))
  listed: List<(Text, List<Text>)> = drafts.map(ids => (copy ids.keys()[0].form_name, ids.values()))
  _ = @add_changes(scenes.post_release(listed, timing), 201, drafts, timing, second)
}

// Moves the pending change that's due last, of those that aren't in a release.
fn Model.move(edit self, timing: Timing, second: Moment) {
  i = @changes.find_last_where(each => each.replaced is none and each.release is none) else return
  change = @changes.remove(i)
  reply = scenes.reschedule(change.path(), timing)
  if not @add_changes(reply, 200, [change.new_ids], timing, second) { @changes.push(change) }
}

fn Model.parts_of(self, release: Text) -> List<ModelChange> {
  @changes.filter(change => change.release == release).sorted_by(change => change.form())
}

// The release that's due last, of those that are pending or those that aren't.
fn Model.last_release(self, is_pending: Bool) -> Text? {
  @changes
    .filter(each => (each.replaced is none) == is_pending)
    .filter_map(each => each.release)
    .last()
}

fn Model.move_release(edit self, timing: Timing, second: Moment) {
  release = @last_release(true) else return
  parts = @parts_of(release)
  @changes.retain(change => change.release != release)
  reply = scenes.reschedule(scenes.release_path(release), timing)
  if @add_changes(reply, 200, parts.map(part => part.new_ids), timing, second) {
    expect @parts_of(release).map(part => part.id) == parts.map(part => part.id)
  } else {
    @changes.extend(parts)
  }
}

fn Model.put_part(edit self, file: File) {
  release = @last_release(true) else return
  at = @parts_of(release)[0].at
  new_ids = @upload([file])
  body = json.object().put("versions", new_ids.values()).finish()
  reply = scenes.editor().put("{scenes.release_path(release)}/forms/{file.form_name}", body)

  i = @changes.find_where(change => change.release == release and change.form() == file.form_name)
  earlier = i.map(found => @changes.remove(found))
  if @clashes([file], at) {
    expect reply.status() == 409
    if earlier is some(part) { @changes.push(part) }
    return
  }

  number = @parts_of(release).count(part => part.form() < file.form_name)
  id = earlier?.id else reply.text_at("parts.{number}.id")
  @changes.push(ModelChange { id, release, at, files: [file], new_ids })
}

fn Model.take_out(edit self, form: Str) {
  release = @last_release(true) else return
  status = scenes.editor().delete("{scenes.release_path(release)}/forms/{form}").status()
  i = @changes.find_where(change => change.release == release and change.form() == form) else {
    expect status == 404
    return
  }

  expect status == if @parts_of(release).size == 1 { 409 } else { 200 }
  if status == 200 { _ = @changes.remove(i) }
}

// `parts` has the files of each form.
fn Model.withdraw(edit self, parts: [List<File>], reply: Reply) {
  at = scenes.now()
  for i, files in parts {
    (id, release) = ids_in(reply, i)
    replaced = @replace(files, Map(), at)
    @changes.push(ModelChange { id, release, at, files, new_ids: Map(), replaced })
  }
}

// Clears a cache for the latest change that has taken effect, or for one `back` from that.
fn Model.clear(edit self, who: Client, back: Int) {
  change = copy @changes.filter(each => each.replaced is not none).reversed().get(back) else return
  @clear_at(change.path(), [change], who)
}

fn Model.clear_at(edit self, path: Str, changes: [ModelChange], who: Client) {
  expect scenes.post_clearing(path, who.name).status()
    == if @registered.has(who) { 200 } else { 404 }
  if not @registered.has(who) { return }
  ids = changes.flat_map(change => change.replaced?.ids else [])
  for held in @copies_of(ids).filter(held => held.holder == who) {
    @copies.retain(other => other != held)
    @handed_out.retain(other => other != held)
  }
}

fn Model.register_cache(edit self, who: Client) {
  if who is :public or @registered.has(who) { return }
  @clients[Int(who)] = scenes.register_cache(who.name)
  @registered.add(who)
}

fn Model.remove_cache(edit self, who: Client) {
  expect scenes.remove_cache(who.name).status() == if @registered.has(who) { 204 } else { 404 }
  if not @registered.has(who) { return }
  @registered.retain(other => other != who)
  for edit held in @copies {
    if held.holder == who { held.holder = none }
  }

  for edit held in @handed_out {
    if held.holder == who { held.holder = none }
  }
}

fn Model.take_step(edit self, step: Step, second: Moment) {
  match step {
    :download(file, who) => @download(file, who, @clients[Int(who)], second)
    :revalidate(file, who) =>
      @download(file, who, @clients[Int(who)].with_header("if-none-match", "*"), second)
    :download_all => for file in File.all {
      for who in [Client.east, :west] { @download(file, who, @clients[Int(who)], second) }
    }
    :schedule(file, seconds) => @schedule([file], :at(second + 1s * seconds), second)
    :schedule_both(seconds) => @schedule(w4_files, :at(second + 1s * seconds), second)
    :schedule_untimed(file) => @schedule([file], :when_copies_expire, second)
    :schedule_both_untimed => @schedule(w4_files, :when_copies_expire, second)
    :move(delay) => @move(delay.from(second), second)
    :cancel => if @changes.find_where(change => change.replaced is none and change.release is none)
        is some(i) {
      expect scenes.editor().delete(@changes.remove(i).path()).status() == 204
    }
    :publish(file) => @schedule([file], :immediately, second)
    :withdraw(file) => {
      body = json.object().put("reason", "A misprint").put("files", [file.name]).finish()
      @withdraw([[file]], scenes.editor().post("/forms/{file.form_name}/withdrawals", body))
    }
    :withdraw_all => @withdraw([w4_files], scenes.withdraw_files())
    :clear(who) => @clear(who, 0)
    :clear_earlier(who) => @clear(who, 1)
    :remove_cache(who) => @remove_cache(who)
    :register_cache(who) => @register_cache(who)
    :release(file, delay) => @release(file, delay.from(second), second)
    :move_release(delay) => @move_release(delay.from(second), second)
    :cancel_release => if @last_release(true) is some(release) {
      expect scenes.editor().delete(scenes.release_path(release)).status() == 204
      @changes.retain(change => change.release != release)
    }
    :put_part(file) => @put_part(file)
    :take_out(file) => @take_out(file.form_name)
    :withdraw_both_forms =>
      @withdraw([w4_files, [:guide]], scenes.withdraw_forms(`{"form":"w9"},{"form":"w4"}`))
    :clear_release(who) => if @last_release(false) is some(release) {
      @clear_at(scenes.release_path(release), @parts_of(release), who)
    }
    :set_reuse(seconds) => {
      scenes.set_reuse("w4", seconds)
      @reuse["w4"] = seconds
    }
    :pause(seconds) => wait(1s * seconds)
    :crash => {
      power_loss()
      start([])
    }
  }
}

fn Model.compare(self) {
  for (file, id) in @served {
    version = scenes.editor().get("/forms/{file.form_name}/versions/{id}")
    is_current = @current.values().has(id)
    expect (version.text_at("stage") == "current") == is_current
    is_out = not is_current and not @copies.any(held => held.id == id)
    expect version.json_at("is_out_of_circulation") == "{is_out}"
    if @copies_of([id]).map(held => held.until).max() is some(latest) {
      expect scenes.time_in(version, "valid_until") == latest
    }
  }

  for change in @changes { @compare_report(change.path(), [change]) }
  for release in Set.of(@changes.filter_map(change => change.release)) {
    @compare_report(scenes.release_path(release), @parts_of(release))
  }
}

// The parts of a report that are compared as a whole.
data ModelReport is Json {
  release: Text?,
  old_versions: List<Text> = [],
  public_copies_valid_until: Moment?,
  caches_to_clear: List<ListedCache>,
  later_changes: List<ListedChange>,
  parts: List<ListedPart> = [],
}

data ListedCache { name: Text, how_to_clear: Text, paths: List<Text>, valid_until: Moment }
data ListedChange { form: Text?, id: Text, at: Moment, files: List<File>, release: Text? }
data ListedPart { form: Text, id: Text }

fn Model.changes_after(self, changes: [ModelChange], shows_form: Bool) -> List<ListedChange> {
  @changes
    .filter(other => other.replaced is none and other.at > changes[0].at)
    .filter(other => other.files.any(file => changes.any(change => change.files.has(file))))
    .sorted_by(other => (other.at, other.form(), other.id[..]))
    .map(other => ListedChange {
      form: if shows_form { other.form() } else { none },
      id: other.id,
      at: other.at,
      files: other.files,
      release: other.release,
    })
}

fn list_caches(old_copies: [HeldCopy]) -> List<ListedCache> {
  [Client.east, :west].filter_map(who => {
    copies = old_copies.filter(held => held.holder == who)
    files = File.all.filter(file => copies.any(held => held.file == file))
    ListedCache {
      name: who.name,
      how_to_clear: "Purge {who.name}",
      paths: files.map(file => "/files/{file.form_name}/{file.name}"),
      valid_until: try copies.map(held => held.until).max(),
    }
  })
}

// Compares the report on a change, or on the release that has these parts.
fn Model.compare_report(self, path: Str, changes: [ModelChange]) {
  report = scenes.editor().get(path)
  (is_release, is_pending) = (path.starts_with("/releases/"), changes[0].replaced is none)
  (status, reached_at) = (report.text_at("status"), scenes.time_in(report, "reaches_everyone_at"))
  replaced = changes.map(change => change.replaced else @before_change(change.files, change.at))
  in_use = replaced.flat_map(each => each.in_use)
  old_copies = @copies_of(replaced.flat_map(each => each.ids))
  ends = old_copies.map(held => held.until)
  if is_pending {
    expect status == "scheduled" and reached_at == (ends + [changes[0].at]).max()
  } else if ends.max() is some(latest) {
    expect status == "old_copies_remain" and reached_at == latest
  } else {
    expect status == "complete" and reached_at <= scenes.now()
  }

  // The order of a change's versions and paths means nothing.
  var reported = json.decode<ModelReport>(report.body)
  if not is_release {
    reported.old_versions.sort()
    for edit cache in reported.caches_to_clear { cache.paths.sort() }
  }

  public_copies = @handed_out.filter(held => held.holder == :public and in_use.has(held.id))
    + old_copies.filter(held => held.holder is none and in_use.has(held.id))
  expect reported == ModelReport {
    release: if is_release { none } else { changes[0].release },
    old_versions: if is_release { [] } else { in_use.sorted() },
    public_copies_valid_until: public_copies.map(held => held.until).max(),
    caches_to_clear: if is_pending { [] } else { list_caches(old_copies) },
    later_changes: @changes_after(changes, is_release),
    parts: if is_release {
      changes.map(part => ListedPart { form: part.form(), id: part.id })
    } else {
      []
    },
  }
}

// If the store `is_full`, it only has room during the steps that need some.
fn play(steps: [Step], is_full: Bool = false) {
  sim.set_max_delay(0ms)  // Or the requests of a long comparison run into the next second.
  scenes.with_server(() => {
    var model = Model {}
    for form, seconds in model.reuse { scenes.set_reuse(form, seconds) }
    for who in Client.all { model.register_cache(who) }
    for file in File.all { model.schedule([file], :immediately, scenes.align_clock()) }

    // Random steps seldom leave copies of two versions in use, so begin with those.
    for step in [Step.download_all, :publish(:form), :download_all] + steps {
      second = scenes.align_clock()
      model.advance_to(second)
      runtime.simulate_memory_shortage(
        is_full and step is :clear(_) | :clear_earlier(_) | :clear_release(_)
      )
      model.take_step(step, second)
      runtime.simulate_memory_shortage(is_full)
      model.advance_to(scenes.align_clock())
      model.compare()
    }
  })
}

test "the server agrees with a list of every copy that it has handed out" (steps: Steps)
    with scenarios {
  set_time_limit(5m)
  play(steps)
}

test "a full store reports and clears as it would with room" (steps: Steps) with scenarios {
  set_time_limit(5m)
  play(steps, is_full: true)
}

test "the server agrees with that list through downloads, changes and clearings" with scenarios {
  play([
    :schedule_both(6),
    :revalidate(:form, :public),
    :schedule(:sheet, 2),
    :schedule(:form, 12),
    :crash,
    :clear(:east),
    :download(:sheet, :public),
    :cancel,
    :set_reuse(5),
    :download_all,
    :withdraw(:form),
    :download(:form, :west),
    :clear(:west),
    :clear(:public),
    :publish(:form),
    :download_all,
    :publish(:sheet),
    :download(:sheet, :public),
    :download(:form, :public),
    :withdraw_all,
    :clear_earlier(:east),
    :pause(12),
  ])
}

test "the server agrees with that list as changes are moved, and given no time" with scenarios {
  play([
    :schedule_untimed(:form),
    :schedule_both_untimed,  // The form already changes then.
    :schedule(:form, 9),
    :move(:after(7)),  // That's when the last step's change is due.
    :move(:after(3)),
    :download(:form, :public),
    :move(:when_copies_expire),
    :move(:immediately),
    :pause(12),
    :schedule_both_untimed,  // No copy is left, so this is at once.
  ])
}

test "the server agrees with that list as releases are edited, withdrawn and cleared"
    with scenarios {
  play([
    :release(:form, :after(12)),
    :schedule(:sheet, 10),
    :put_part(:sheet),  // The last step's change is due with the release.
    :take_out(:form),
    :take_out(:guide),  // It's the last part.
    :move_release(:after(12)),
    :take_out(:form),
    :put_part(:sheet),
    :download_all,
    :put_part(:form),
    :move_release(:immediately),
    :download(:guide, :public),
    :release(:sheet, :when_copies_expire),
    :move_release(:when_copies_expire),
    :clear_release(:east),
    :download_all,
    :release(:guide, :after(12)),
    :crash,
    :withdraw_both_forms,
    :clear(:west),
    :clear_release(:east),
    :cancel_release,
    :pause(12),
  ])
}

test "the server agrees with that list as caches are removed and registered again" with scenarios {
  play([
    :schedule(:form, 4),
    :remove_cache(:east),
    :remove_cache(:east),
    :download_all,
    :clear(:east),
    :set_reuse(5),
    :register_cache(:east),
    :download_all,
    :withdraw_both_forms,
    :crash,
    :clear_release(:east),
    :clear(:west),
    :remove_cache(:west),
    :pause(12),
  ])
}

test "a removed cache's copy doesn't count for a change that it isn't an old version of"
    with scenarios {
  play([:schedule_untimed(:sheet), :withdraw_all, :remove_cache(:west)])
}

test "the server agrees with that list after the most releases that a run can have" with scenarios {
  play(List.filled(20, Step.release(:form, :immediately)))
}
