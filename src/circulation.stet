// The life of one version of a file. Nothing here reads the clock or the store.
import server/store

pub type Stage = draft | scheduled | current | replaced | withdrawn

// The code, its claims and the store's rules all call these two, so only their own claims would
// notice a mistake in one.
pub fn Stage.has_been_published(self) -> Bool {
  claim result == (self is :current | :replaced | :withdrawn)

  self is not :draft | :scheduled
}

pub fn Stage.has_ended(self) -> Bool {
  claim result == (self is not :draft | :scheduled | :current)

  self is :replaced | :withdrawn
}

table may_move(from: Stage, to: Stage) -> Bool {
  :draft     | :scheduled              => true
  :scheduled | :draft or :current      => true
  :current   | :replaced or :withdrawn => true
  _          | _                       => false
}

// Who was promised: a cache, by its id, or anyone else. Once a cache has been removed, its promise
// may be merged into the one to `removed_caches`.
pub type Holder = public | cache(Text) | removed_caches

// A holder's longest promise covers all its others, so only that one is kept.
pub data Promise { until: Moment, cleared_at: Moment? = none }

// The first moment at which the holder has no valid copy.
pub fn Promise.ends(self) -> Moment {
  claim result == @until or @cleared_at == result
  claim result <= @until
    and (@cleared_at is none or (@cleared_at is some(cleared) and result <= cleared))

  min(@until, @cleared_at else @until)
}

pub type Circulation {
  pub readonly stage: Stage = :draft,
  pub readonly promises: Map<Holder, Promise> = Map(),
}

pub Circulation is store.Row, Equal

pub fn Circulation.new() -> Circulation { Circulation {} }

pub fn Circulation.move_to(edit self, stage: Stage) {
  require may_move(@stage, stage)

  @stage = stage
}

pub fn Circulation.has_promised(self, holder: Holder, until: Moment) -> Bool {
  // The code and the rules both call this, so only this claim would notice a mistake in it.
  claim result == any other, promise in @promises { other == holder and until <= promise.until }

  @promises.get(holder) is some(promise) and promise.until >= until
}

pub fn Circulation.promise(edit self, holder: Holder, until: Moment) {
  require @stage is :current

  if not @has_promised(holder, until) { @promises[holder] = Promise { until } }
}

// Hands a removed cache's promise over to `removed_caches`.
pub fn Circulation.merge_removed(edit self, cache_id: Str) {
  require @stage is :current

  promise = @promises.swap_remove(:cache(cache_id)) else return
  @promise(:removed_caches, promise.until)
}

// Records that a registered cache has dropped its copy. While a version is served that would mean
// nothing, since the cache could have fetched it again.
pub fn Circulation.clear(edit self, cache_id: Str, now: Moment) {
  require @stage.has_ended()
  claim @is_cleared(old self, cache_id, now)
  claim if @promises.get(:cache(cache_id)) is some(promise) { promise.ends() <= now }
  claim every other: Holder {
    other == :cache(cache_id) or @promises.get(other) == (old @promises).get(other)
  }

  promise = @promises.get(:cache(cache_id)) else return
  if promise.ends() > now {
    @promises[:cache(cache_id)] = Promise { until: promise.until, cleared_at: now }
  }
}

// This is `earlier`, except that a promise to the cache that was still running is cleared at `now`.
pub spec fn Circulation.is_cleared(self, earlier: Circulation, cache_id: Str, now: Moment) -> Bool {
  @stage == earlier.stage and every holder: Holder {
    if holder is :cache(id)
        and id == cache_id
        and earlier.promises.get(holder) is some(promise)
        and promise.ends() > now {
      @promises.get(holder) == Promise { until: promise.until, cleared_at: now }
    } else {
      @promises.get(holder) == earlier.promises.get(holder)
    }
  }
}

// The latest moment that a copy may still be valid, or none if none was ever promised.
pub fn Circulation.valid_until(self) -> Moment? {
  claim (result is none) == @promises.is_empty()
  claim if result is some(latest) {
    (every _, promise in @promises { promise.ends() <= latest })
      and any _, promise in @promises { promise.ends() == latest }
  }

  @promises.values().map(promise => promise.ends()).max()
}

pub fn Circulation.may_be_held_after(self, moment: Moment) -> Bool {
  claim result == any _, promise in @promises { promise.ends() > moment }

  @valid_until() is some(latest) and latest > moment
}

pub fn Circulation.is_out_of_circulation(self, now: Moment) -> Bool {
  claim result == (@stage.has_ended() and every _, promise in @promises { promise.ends() <= now })

  @stage.has_ended() and not @may_be_held_after(now)
}

// The first moment, from `earliest` on, at which no copy of any of these versions is valid.
pub fn all_gone_at(lives: [Circulation], earliest: Moment) -> Moment {
  claim result >= earliest
  claim every life in lives { not life.may_be_held_after(result) }
  claim result == earliest or any life in lives { life.valid_until() == result }

  var gone_at = earliest
  for life in lives {
    if life.valid_until() is some(latest) { gone_at = max(gone_at, latest) }
  }

  gone_at
}
