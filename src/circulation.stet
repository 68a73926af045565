// The life of one version of a file. Nothing here reads the clock or the store.
import server/store

pub type Stage = draft | scheduled | current | replaced | withdrawn

pub fn Stage.has_ended(self) -> Bool { self is :replaced | :withdrawn }

table may_move(from: Stage, to: Stage) -> Bool {
  :draft     | :scheduled              => true
  :scheduled | :draft or :current      => true
  :current   | :replaced or :withdrawn => true
  _          | _                       => false
}

pub type Circulation { pub readonly stage: Stage = :draft }
pub Circulation is store.Row, Equal

pub fn Circulation.new() -> Circulation { Circulation {} }

pub fn Circulation.move_to(edit self, stage: Stage) {
  require may_move(@stage, stage)

  @stage = stage
}
