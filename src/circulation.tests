// Marks a promise as cleared, even where `clear` would refuse, for testing `State.rules`.
pub fn forged(take life: Circulation, holder: Holder, cleared_at: Moment) -> Circulation {
  life.promises[holder].cleared_at = cleared_at
  life
}
