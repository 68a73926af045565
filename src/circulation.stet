// The life of one version of a file. Nothing here reads the clock or the store.
import server/store

pub type Stage = draft | scheduled | current | replaced | withdrawn

pub fn Stage.has_ended(self) -> Bool { self is :replaced | :withdrawn }

table may_move(from: Stage, to: Stage) -> Bool {
  :draft     | :scheduled              => true
  :scheduled | :draft or :current      => true
  :current   | :replaced or :withdrawn => true
  _          | _                       => false
}

// Who was promised: a registered cache, or anyone else.
pub type Holder = public | cache(Text)

// A holder's longest promise covers all its others, so only that one is kept.
pub data Promise { until: Moment }

pub type Circulation {
  pub readonly stage: Stage = :draft,
  pub readonly promises: Map<Holder, Promise> = Map(),
}

pub Circulation is store.Row, Equal

pub fn Circulation.new() -> Circulation { Circulation {} }

pub fn Circulation.move_to(edit self, stage: Stage) {
  require may_move(@stage, stage)

  @stage = stage
}

pub fn Circulation.has_promised(self, holder: Holder, until: Moment) -> Bool {
  @promises.get(holder) is some(promise) and promise.until >= until
}

pub fn Circulation.promise(edit self, holder: Holder, until: Moment) {
  require @stage is :current

  if not @has_promised(holder, until) { @promises[holder] = Promise { until } }
}
