// Compares the server with a plain model, which keeps every copy that was ever handed out.
//
// The model counts whole seconds. Each step is taken half a second before one, so that the
// milliseconds that requests take don't matter.
import json { Json }
import sim
import server/scenarios { Reply, TestClient, anonymous, power_loss, start, wait }
import ./scenes

type File = form | sheet
type Client = public | east | west
type Seconds = Int where 0 <= it <= 12

type Timing = after(Seconds) | immediately | when_copies_expire

type Step =
  | download(File, Client)
  | revalidate(File, Client)
  | download_all
  | schedule(File, Seconds)
  | schedule_both(Seconds)
  | schedule_untimed(File)
  | schedule_both_untimed
  | move(Timing)
  | cancel
  | publish(File)
  | withdraw(File)
  | withdraw_all
  | clear(Client)
  | clear_earlier(Client)
  | set_reuse(Seconds)
  | pause(Seconds)
  | crash

type Steps = List<Step> where it.size <= 20

// Once it has taken effect, it has the versions that it `replaced`.
data ModelChange {
  reply: Reply,
  at: Moment,
  files: List<File>,
  new_ids: Map<File, Text>,
  replaced: Replaced? = none,
}

// `ids` is every version of the files that has been served. Those `in_use` were still being served
// at the change, or had a copy that outlasted it.
data Replaced { ids: List<Text>, in_use: List<Text> }
data HeldCopy { id: Text, file: File, holder: Client, until: Moment }

type Model {
  reuse: Int = 20,
  served: List<(File, Text)> = [],  // oldest first
  current: Map<File, Text> = Map(),
  changes: List<ModelChange> = [],
  contents: Map<Text, Text> = Map(),  // by version
  copies: List<HeldCopy> = [],        // those that are still valid
  handed_out: List<HeldCopy> = [],    // every one, apart from those that were cleared
}

// Every version of these files that has been served.
fn Model.ids_of(self, files: [File]) -> List<Text> {
  @served.filter(((file, _)) => files.has(file)).map(((_, id)) => id)
}

fn Model.copies_of(self, ids: [Text]) -> List<HeldCopy> { @copies.filter(held => ids.has(held.id)) }

fn Model.before_change(self, files: [File], at: Moment) -> Replaced {
  ids = @ids_of(files)
  in_use = ids.filter(
    id => @current.values().has(id) or @handed_out.any(held => held.id == id and held.until > at)
  )
  Replaced { ids, in_use }
}

fn Model.replace(edit self, files: [File], new_ids: Map<File, Text>, at: Moment) -> Replaced {
  replaced = @before_change(files, at)
  for file in files { _ = @current.swap_remove(file) }
  for file, id in new_ids {
    @current[file] = id
    @served.push((file, id))
  }

  replaced
}

fn Model.advance_to(edit self, second: Moment) {
  @copies.retain(held => held.until >= second)
  @changes.sort_by(change => change.at)
  for i in 0..@changes.size {
    change = copy @changes[i]
    if change.replaced is none and change.at < second {
      @changes[i].replaced = @replace(change.new_ids.keys(), change.new_ids, change.at)
    }
  }
}

fn Model.download(edit self, file: File, holder: Client, client: TestClient, second: Moment) {
  reply = scenes.download("w4/{file.name}", client)
  id = @current.get(file) else {
    expect reply.status() == 410
    return
  }

  expect reply.header("etag") == "\"{id}\""
  expect reply.status() == 304 or reply.body == @contents[id]
  pending = @changes.filter(change => change.replaced is none)
  until =
    (pending.map(change => change.at) + [second + 1s * @reuse]).min() else panic("never empty")
  expect scenes.max_age(reply) == (until - second).seconds()
  held = HeldCopy { id, file, holder, until }
  @copies.push(held)
  @handed_out.push(held)
}

// The members of a request's body that ask for this timing.
fn Timing.members(self, second: Moment) -> List<Text> {
  match self {
    :after(delay) => ["\"at\":\"{second + 1s * delay}\""]
    :immediately => [`"immediately":true`]
    :when_copies_expire => []
  }
}

// When a change to these files would be due, or none if it would take effect at once.
fn Model.due_at(self, files: [File], timing: Timing, second: Moment) -> Moment? {
  match timing {
    :after(delay) => second + 1s * delay
    :immediately => none
    :when_copies_expire => @copies_of(@ids_of(files)).map(held => held.until).max()
  }
}

// Checks the reply to a request that schedules or moves a change, and returns whether it's
// accepted.
fn Model.add_change(
  edit self,
  reply: Reply,
  status: Int,
  new_ids: Map<File, Text>,
  timing: Timing,
  second: Moment,
) -> Bool {
  files = new_ids.keys()
  due_at = @due_at(files, timing, second)
  clashes = @changes.any(other => other.at == due_at and files.any(file => other.new_ids.has(file)))
  expect reply.status() == if clashes { 409 } else { status }
  if clashes { return false }

  at = scenes.time_in(reply, "at")
  if due_at is none {
    expect second - 500ms <= at <= scenes.now()
    replaced = @replace(files, new_ids, at)
    @changes.push(ModelChange { reply, at, files, new_ids, replaced })
  } else {
    expect at == due_at
    @changes.push(ModelChange { reply, at, files, new_ids })
  }

  true
}

fn Model.schedule(edit self, files: [File], timing: Timing, second: Moment) {
  var new_ids = Map<File, Text>()
  for file in files {
    content = "upload {@contents.size}"
    id = scenes.add_draft("w4", file.name, content)
    new_ids[file] = id
    @contents[id] = content
  }

  members = timing.members(second).map(member => ",{member}").join("")
  _ = @add_change(scenes.post_change("w4", new_ids.values(), members), 201, new_ids, timing, second)
}

// Moves the pending change that's due last.
fn Model.move(edit self, timing: Timing, second: Moment) {
  change = @changes.remove(@changes.find_last_where(each => each.replaced is none) else return)
  path = "/forms/w4/changes/{change.reply.text_at("id")}"
  reply = scenes.editor().patch(path, "\{{timing.members(second).join(",")}}")
  if not @add_change(reply, 200, change.new_ids, timing, second) { @changes.push(change) }
}

fn Model.withdraw(edit self, files: [File], reply: Reply) {
  at = scenes.now()
  replaced = @replace(files, Map(), at)
  @changes.push(ModelChange { reply, at, files, new_ids: Map(), replaced })
}

// Clears a cache for the latest change that has taken effect, or for one `back` from that.
fn Model.clear(edit self, who: Client, back: Int) {
  change = @changes.filter(each => each.replaced is not none).reversed().get(back) else return
  expect scenes.mark_cleared(change.reply, who.name).status()
    == if who is :public { 404 } else { 200 }
  if who is :public { return }
  for held in @copies_of(change.replaced?.ids else []).filter(held => held.holder == who) {
    @copies.retain(other => other != held)
    @handed_out.retain(other => other != held)
  }
}

fn Model.take_step(edit self, step: Step, clients: [TestClient], second: Moment) {
  match step {
    :download(file, who) => @download(file, who, clients[Int(who)], second)
    :revalidate(file, who) =>
      @download(file, who, clients[Int(who)].with_header("if-none-match", "*"), second)
    :download_all => for file in File.all {
      for who in [Client.east, :west] { @download(file, who, clients[Int(who)], second) }
    }
    :schedule(file, delay) => @schedule([file], :after(delay), second)
    :schedule_both(delay) => @schedule(File.all, :after(delay), second)
    :schedule_untimed(file) => @schedule([file], :when_copies_expire, second)
    :schedule_both_untimed => @schedule(File.all, :when_copies_expire, second)
    :move(timing) => @move(timing, second)
    :cancel => if @changes.find_where(change => change.replaced is none) is some(i) {
      id = @changes.remove(i).reply.text_at("id")
      expect scenes.editor().delete("/forms/w4/changes/{id}").status() == 204
    }
    :publish(file) => @schedule([file], :immediately, second)
    :withdraw(file) => @withdraw([file], scenes.withdraw_files([file.name]))
    :withdraw_all => @withdraw(File.all, scenes.withdraw_files())
    :clear(who) => @clear(who, 0)
    :clear_earlier(who) => @clear(who, 1)
    :set_reuse(seconds) => {
      scenes.set_reuse("w4", seconds)
      @reuse = seconds
    }
    :pause(seconds) => wait(1s * seconds)
    :crash => {
      power_loss()
      start([])
    }
  }
}

fn Model.compare(self) {
  for (_, id) in @served {
    version = scenes.editor().get("/forms/w4/versions/{id}")
    is_current = @current.values().has(id)
    expect (version.text_at("stage") == "current") == is_current
    is_out = not is_current and not @copies.any(held => held.id == id)
    expect version.json_at("is_out_of_circulation") == "{is_out}"
    if @copies_of([id]).map(held => held.until).max() is some(latest) {
      expect scenes.time_in(version, "valid_until") == latest
    }
  }

  for change in @changes { @compare_report(change) }
}

// The parts of a report that are compared as a whole.
data ModelReport is Json {
  old_versions: List<Text>,
  public_copies_valid_until: Moment?,
  caches_to_clear: List<ListedCache>,
  later_changes: List<ListedChange>,
}

data ListedCache { name: Text, how_to_clear: Text, paths: List<Text>, valid_until: Moment }
data ListedChange { id: Text, at: Moment, files: List<File> }

fn Model.changes_after(self, change: ModelChange) -> List<ListedChange> {
  @changes
    .filter(other => other.replaced is none and other.at > change.at)
    .filter(other => other.files.any(file => change.files.has(file)))
    .map(other => ListedChange { id: other.reply.text_at("id"), at: other.at, files: other.files })
    .sorted_by(listed => (listed.at, listed.id[..]))
}

fn list_caches(old_copies: [HeldCopy]) -> List<ListedCache> {
  [Client.east, :west].filter_map(who => {
    copies = old_copies.filter(held => held.holder == who)
    files = File.all.filter(file => copies.any(held => held.file == file))
    ListedCache {
      name: who.name,
      how_to_clear: "Purge {who.name}",
      paths: files.map(file => "/files/w4/{file.name}"),
      valid_until: try copies.map(held => held.until).max(),
    }
  })
}

fn Model.compare_report(self, change: ModelChange) {
  report = scenes.report(change.reply)
  (status, reached_at) = (report.text_at("status"), scenes.time_in(report, "reaches_everyone_at"))
  replaced = change.replaced else @before_change(change.new_ids.keys(), change.at)
  old_copies = @copies_of(replaced.ids)
  ends = old_copies.map(held => held.until)
  if change.replaced is none {
    expect status == "scheduled" and reached_at == (ends + [change.at]).max()
  } else if ends.max() is some(latest) {
    expect status == "old_copies_remain" and reached_at == latest
  } else {
    expect status == "complete" and reached_at <= scenes.now()
  }

  // The order of versions and paths means nothing.
  var reported = json.decode<ModelReport>(report.body)
  reported.old_versions.sort()
  for edit cache in reported.caches_to_clear { cache.paths.sort() }
  public_copies =
    @handed_out.filter(held => held.holder is :public and replaced.in_use.has(held.id))
  expect reported == ModelReport {
    old_versions: replaced.in_use.sorted(),
    public_copies_valid_until: public_copies.map(held => held.until).max(),
    caches_to_clear: if change.replaced is none { [] } else { list_caches(old_copies) },
    later_changes: @changes_after(change),
  }
}

fn play(steps: [Step]) {
  sim.set_max_delay(0ms)  // Or the requests of a long comparison run into the next second.
  scenes.with_server(() => {
    var model = Model {}
    scenes.set_reuse("w4", model.reuse)
    clients = [anonymous(), scenes.register_cache("east"), scenes.register_cache("west")]
    for file in File.all { model.schedule([file], :immediately, scenes.align_clock()) }

    // Random steps seldom leave copies of two versions in use, so begin with those.
    for step in [Step.download_all, :publish(:form), :download_all] + steps {
      second = scenes.align_clock()
      model.advance_to(second)
      model.take_step(step, clients, second)
      model.advance_to(scenes.align_clock())
      model.compare()
    }
  })
}

test "the server agrees with a list of every copy that it has handed out" (steps: Steps)
    with scenarios {
  set_time_limit(5m)
  play(steps)
}

test "the server agrees with that list through downloads, changes and clearings" with scenarios {
  play([
    :schedule_both(6),
    :revalidate(:form, :public),
    :schedule(:sheet, 2),
    :schedule(:form, 12),
    :crash,
    :clear(:east),
    :download(:sheet, :public),
    :cancel,
    :set_reuse(5),
    :download_all,
    :withdraw(:form),
    :download(:form, :west),
    :clear(:west),
    :clear(:public),
    :publish(:form),
    :download_all,
    :publish(:sheet),
    :download(:sheet, :public),
    :download(:form, :public),
    :withdraw_all,
    :clear_earlier(:east),
    :pause(12),
  ])
}

test "the server agrees with that list as changes are moved, and given no time" with scenarios {
  play([
    :schedule_untimed(:form),
    :schedule_both_untimed,  // The form already changes then.
    :schedule(:form, 9),
    :move(:after(7)),  // That's when the last step's change is due.
    :move(:after(3)),
    :download(:form, :public),
    :move(:when_copies_expire),
    :move(:immediately),
    :pause(12),
    :schedule_both_untimed,  // No copy is left, so this is at once.
  ])
}
