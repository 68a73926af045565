// Compares the server with a plain model, which keeps every copy that was ever handed out.
//
// The model counts whole seconds. Each step is taken half a second before one, so that the
// milliseconds that requests take don't matter.
import sim
import server/scenarios { Reply, TestClient, anonymous, power_loss, start, wait }
import ./scenes

type File = form | sheet
type Client = public | east | west
type Seconds = Int where 0 <= it <= 12

type Timing = after(Seconds) | immediately | when_copies_expire

type Step =
  | download(File, Client)
  | revalidate(File, Client)
  | download_all
  | schedule(File, Seconds)
  | schedule_both(Seconds)
  | schedule_untimed(File)
  | schedule_both_untimed
  | move(Timing)
  | cancel
  | publish(File)
  | withdraw(File)
  | clear(Client)
  | set_reuse(Seconds)
  | pause(Seconds)
  | crash

type Steps = List<Step> where it.size <= 20

// `old_ids` is every version of the change's files that was served before it.
data ModelChange { reply: Reply, at: Moment, new_ids: Map<File, Text>, old_ids: List<Text>? = none }
data HeldCopy { id: Text, holder: Client, until: Moment }

type Model {
  reuse: Int = 20,
  served: List<(File, Text)> = [],  // oldest first
  current: Map<File, Text> = Map(),
  changes: List<ModelChange> = [],
  copies: List<HeldCopy> = [],
}

// Every version of these files that has been served.
fn Model.ids_of(self, files: [File]) -> List<Text> {
  @served.filter(((file, _)) => files.has(file)).map(((_, id)) => id)
}

fn Model.copies_of(self, ids: [Text]) -> List<HeldCopy> { @copies.filter(held => ids.has(held.id)) }

fn Model.replace(edit self, files: [File], new_ids: Map<File, Text>) -> List<Text> {
  old_ids = @ids_of(files)
  for file in files { _ = @current.swap_remove(file) }
  for file, id in new_ids {
    @current[file] = id
    @served.push((file, id))
  }

  old_ids
}

fn Model.advance_to(edit self, second: Moment) {
  @copies.retain(held => held.until >= second)
  @changes.sort_by(change => change.at)
  for i in 0..@changes.size {
    change = copy @changes[i]
    if change.old_ids is none and change.at < second {
      @changes[i].old_ids = @replace(change.new_ids.keys(), change.new_ids)
    }
  }
}

fn Model.download(edit self, file: File, holder: Client, client: TestClient, second: Moment) {
  reply = scenes.download("w4/{file.name}", client)
  id = @current.get(file) else {
    expect reply.status() == 410
    return
  }

  expect reply.status() == 304 or reply.body == file.name
  pending = @changes.filter(change => change.old_ids is none)
  until =
    (pending.map(change => change.at) + [second + 1s * @reuse]).min() else panic("never empty")
  expect scenes.max_age(reply) == (until - second).seconds()
  @copies.push(HeldCopy { id, holder, until })
}

// The members of a request's body that ask for this timing.
fn Timing.members(self, second: Moment) -> List<Text> {
  match self {
    :after(delay) => ["\"at\":\"{second + 1s * delay}\""]
    :immediately => [`"immediately":true`]
    :when_copies_expire => []
  }
}

// When a change to these files would be due, or none if it would take effect at once.
fn Model.due_at(self, files: [File], timing: Timing, second: Moment) -> Moment? {
  match timing {
    :after(delay) => second + 1s * delay
    :immediately => none
    :when_copies_expire => @copies_of(@ids_of(files)).map(held => held.until).max()
  }
}

// Checks the reply to a request that schedules or moves a change, and returns whether it's
// accepted.
fn Model.add_change(
  edit self,
  reply: Reply,
  status: Int,
  new_ids: Map<File, Text>,
  timing: Timing,
  second: Moment,
) -> Bool {
  files = new_ids.keys()
  due_at = @due_at(files, timing, second)
  clashes = @changes.any(other => other.at == due_at and files.any(file => other.new_ids.has(file)))
  expect reply.status() == if clashes { 409 } else { status }
  if clashes { return false }

  at = scenes.time_in(reply, "at")
  if due_at is none {
    expect second - 500ms <= at <= scenes.now()
    old_ids = @replace(files, new_ids)
    @changes.push(ModelChange { reply, at, new_ids, old_ids })
  } else {
    expect at == due_at
    @changes.push(ModelChange { reply, at, new_ids })
  }

  true
}

fn Model.schedule(edit self, files: [File], timing: Timing, second: Moment) {
  new_ids = Map.of(files, file => (file, scenes.add_draft("w4", file.name, file.name)))
  members = timing.members(second).map(member => ",{member}").join("")
  _ = @add_change(scenes.post_change("w4", new_ids.values(), members), 201, new_ids, timing, second)
}

// Moves the pending change that's due last.
fn Model.move(edit self, timing: Timing, second: Moment) {
  change = @changes.remove(@changes.find_last_where(each => each.old_ids is none) else return)
  path = "/forms/w4/changes/{change.reply.text_at("id")}"
  reply = scenes.editor().patch(path, "\{{timing.members(second).join(",")}}")
  if not @add_change(reply, 200, change.new_ids, timing, second) { @changes.push(change) }
}

fn Model.take_step(edit self, step: Step, clients: [TestClient], second: Moment) {
  match step {
    :download(file, who) => @download(file, who, clients[Int(who)], second)
    :revalidate(file, who) =>
      @download(file, who, clients[Int(who)].with_header("if-none-match", "*"), second)
    :download_all => for file in File.all {
      for who in [Client.east, :west] { @download(file, who, clients[Int(who)], second) }
    }
    :schedule(file, delay) => @schedule([file], :after(delay), second)
    :schedule_both(delay) => @schedule(File.all, :after(delay), second)
    :schedule_untimed(file) => @schedule([file], :when_copies_expire, second)
    :schedule_both_untimed => @schedule(File.all, :when_copies_expire, second)
    :move(timing) => @move(timing, second)
    :cancel => if @changes.find_where(change => change.old_ids is none) is some(i) {
      id = @changes.remove(i).reply.text_at("id")
      expect scenes.editor().delete("/forms/w4/changes/{id}").status() == 204
    }
    :publish(file) => @schedule([file], :immediately, second)
    :withdraw(file) => {
      reply = scenes.withdraw_files([file.name])
      old_ids = @replace([file], Map())
      @changes.push(ModelChange { reply, at: scenes.now(), new_ids: Map(), old_ids })
    }
    :clear(who) => if @changes.last_where(change => change.old_ids is not none) is some(change) {
      expect scenes.mark_cleared(change.reply, who.name).status()
        == if who is :public { 404 } else { 200 }
      old_ids = change.old_ids else []
      if who is not :public {
        @copies.retain(held => held.holder != who or not old_ids.has(held.id))
      }
    }
    :set_reuse(seconds) => {
      scenes.set_reuse("w4", seconds)
      @reuse = seconds
    }
    :pause(seconds) => wait(1s * seconds)
    :crash => {
      power_loss()
      start([])
    }
  }
}

fn Model.compare(self) {
  for (_, id) in @served {
    version = scenes.editor().get("/forms/w4/versions/{id}")
    is_current = @current.values().has(id)
    expect (version.text_at("stage") == "current") == is_current
    is_out = not is_current and not @copies.any(held => held.id == id)
    expect version.json_at("is_out_of_circulation") == "{is_out}"
  }

  for change in @changes { @compare_report(change) }
}

fn Model.compare_report(self, change: ModelChange) {
  report = scenes.report(change.reply)
  reached_at = scenes.time_in(report, "reaches_everyone_at")
  old_ids = change.old_ids else {
    ends = @copies_of(@ids_of(change.new_ids.keys())).map(held => held.until)
    expect report.text_at("status") == "scheduled" and reached_at == (ends + [change.at]).max()
    return
  }

  old_copies = @copies_of(old_ids)
  if old_copies.map(held => held.until).max() is some(latest) {
    expect report.text_at("status") == "old_copies_remain" and reached_at == latest
  } else {
    expect report.text_at("status") == "complete" and reached_at <= scenes.now()
  }

  listed = List.filled_by(
    Size(report.int_at("caches_to_clear.size")),
    i => report.text_at("caches_to_clear.{i}.name"),
  )
  holders = [Client.east, :west].filter(who => old_copies.any(held => held.holder == who))
  expect listed == holders.map(who => "{who.name}")
}

fn play(steps: [Step]) {
  sim.set_max_delay(0ms)  // Or the requests of a long comparison run into the next second.
  scenes.with_server(() => {
    var model = Model {}
    scenes.set_reuse("w4", model.reuse)
    clients = [anonymous(), scenes.register_cache("east"), scenes.register_cache("west")]
    for file in File.all { model.schedule([file], :immediately, scenes.align_clock()) }

    // Random steps seldom leave copies of two versions in use, so begin with those.
    for step in [Step.download_all, :publish(:form), :download_all] + steps {
      second = scenes.align_clock()
      model.advance_to(second)
      model.take_step(step, clients, second)
      model.advance_to(scenes.align_clock())
      model.compare()
    }
  })
}

test "the server agrees with a list of every copy that it has handed out" (steps: Steps)
    with scenarios {
  set_time_limit(5m)
  play(steps)
}

test "the server agrees with that list through every kind of step" with scenarios {
  play([
    :schedule_both(6),
    :revalidate(:form, :public),
    :schedule(:sheet, 2),
    :schedule(:form, 12),
    :crash,
    :clear(:east),
    :download(:sheet, :public),
    :cancel,
    :set_reuse(5),
    :download_all,
    :withdraw(:form),
    :download(:form, :west),
    :clear(:west),
    :clear(:public),
    :publish(:form),
    :pause(12),
  ])
}

test "the server agrees with that list as changes are moved, and given no time" with scenarios {
  play([
    :schedule_untimed(:form),
    :schedule_both_untimed,  // The form already changes then.
    :schedule(:form, 9),
    :move(:after(12)),  // So it does then.
    :move(:after(3)),
    :download(:form, :public),
    :move(:when_copies_expire),
    :move(:immediately),
    :pause(12),
    :schedule_both_untimed,  // No copy is left, so this is at once.
  ])
}
