// What editors are told about a change: when it reaches everyone, and which caches to clear.
import json { Json }
import ./circulation { Circulation, Holder, Promise }
import ./schedule
import ./state { Change, download_path, Name, State, Version }

pub type Status = scheduled | old_copies_remain | complete

pub data ChangeReport is Json {
  id: Text,
  release: Text?,
  status: Status,
  withdrawal_reason: Text?,
  at: Moment,
  files: List<Name>,
  new_versions: List<Text>,
  old_versions: List<Text>,
  reaches_everyone_at: Moment,
  public_copies_valid_until: Moment?,  // No clearing reaches these.
  caches_to_clear: List<CacheToClear>,
  later_changes: List<LaterChange>,
}

pub data CacheToClear {
  id: Text = "",
  name: Text,
  how_to_clear: Text,
  paths: List<Text>,
  valid_until: Moment,
}

pub CacheToClear is Json { skip id }  // Editors know a cache by its name.

// A pending change that will replace one of the report's files, and so may undo a withdrawal.
pub data LaterChange { id: Text, at: Moment, files: List<Name>, release: Text? }

pub fn report_on(state: State, form: Str, id: Str, now: Moment) -> ChangeReport {
  // Or it would call a change scheduled that's already in effect, and list no cache to clear.
  proved require state.is_up_to_date(form, now)

  // There's a report on every change, as long as its old versions are still stored.
  claim succeeds
    == (state.changes.row((form, id)) is some(change)
      and (change.is_pending
        or every old_id in change.old_versions { state.versions.row((form, old_id)) is not none }))

  // It's about that change, and has exactly its old versions.
  claim if succeeds {
    state.changes.row((form, id)) is some(change)
      and (result.id, result.release, result.at, result.files, result.new_versions)
        == (id, change.release, change.at, change.files, change.new_versions)
      and (result.status is :scheduled) == change.is_pending
      and every old_id: Text {
        result.old_versions.has(old_id) == is_old_version(state, form, change, old_id)
      }
  }

  // No old copy is valid from `reaches_everyone_at` on, and no earlier time from `at` on would do.
  claim if succeeds {
    every old_id in result.old_versions {
      state.versions.row((form, old_id)) is some(version)
        and not version.circulation.may_be_held_after(result.reaches_everyone_at)
    }
  }

  claim if succeeds {
    result.reaches_everyone_at >= result.at
      and (result.reaches_everyone_at == result.at or any old_id in result.old_versions {
        state.versions.row((form, old_id))?.circulation.valid_until() == result.reaches_everyone_at
      })
  }

  claim if succeeds {
    (result.status is :complete)
      == (result.status is not :scheduled and every old_id in result.old_versions {
        state.versions.row((form, old_id)) is some(version)
          and version.circulation.is_out_of_circulation(now)
      })
  }

  // `public_copies_valid_until` is the end of the last promise that no clearing reaches.
  claim if succeeds {
    every old_id in result.old_versions {
      state.versions.row((form, old_id)) is some(version)
        and outlasts_unreachable(result.public_copies_valid_until, state, version.circulation, now)
    }
  }

  claim if succeeds and result.public_copies_valid_until is some(latest) {
    any old_id in result.old_versions {
      state.versions.row((form, old_id)) is some(version)
        and any holder, promise in version.circulation.promises {
          is_unreachable(state, holder, promise, now) and promise.until == latest
        }
    }
  }

  // Once the change is in effect, each registered cache's valid copy is on the list.
  claim if succeeds and result.status is not :scheduled {
    every old_id in result.old_versions {
      state.versions.row((form, old_id)) is some(version)
        and lists_copies_of(result.caches_to_clear, state, form, version, now)
    }
  }

  // No other cache is, so one that's been cleared drops off.
  claim if succeeds {
    every entry in result.caches_to_clear {
      state.is_cache_named(entry.id, entry.name)
        and entry.valid_until > now
        and any old_id in result.old_versions {
          state.promise_to(:cache(entry.id), (form, old_id)) is some(promise)
            and promise.ends() == entry.valid_until
        }
    }
  }

  claim if succeeds {
    state.changes.row((form, id)) is some(change)
      and are_later_changes(result.later_changes, state, form, change)
  }

  change = state.change(form, id)
  old_versions = if change.is_pending {
    schedule.versions_in_use(state, form, change.files, change.at)
  } else {
    change.old_versions
  }

  olds = old_versions.map(old_id => state.version(form, old_id))
  old_lives = olds.map(version => version.circulation)
  ChangeReport {
    id,
    release: change.release,
    status: status_of(change, old_lives, now),
    withdrawal_reason: change.withdrawal_reason,
    at: change.at,
    files: change.files,
    new_versions: change.new_versions,
    old_versions,
    reaches_everyone_at: circulation.all_gone_at(old_lives, change.at),
    public_copies_valid_until: old_lives
      .filter_map(life => unreachable_until(state, life, now))
      .max(),
    caches_to_clear: if change.is_pending { [] } else { caches_to_clear(state, form, olds, now) },
    later_changes: later_changes(state, form, change),
  }
}

// The entries are just the pending changes that will replace one of this one's files after it, each
// with its own time and all its files, and the earliest comes first.
spec fn are_later_changes(entries: [LaterChange], state: State, form: Str, change: Change) -> Bool {
  (every id: Text {
    if state.changes.row((form, id)) is some(other) and will_undo(other, change) {
      any entry in entries { entry.id == id }
    }
  })
    and (every entry in entries {
      state.changes.row((form, entry.id)) is some(other)
        and will_undo(other, change)
        and (entry.at, entry.files, entry.release) == (other.at, other.files, other.release)
    })
    and every i in 1..entries.size { entries[i - 1].at <= entries[i].at }
}

pub spec fn will_undo(other: Change, change: Change) -> Bool {
  other.is_pending
    and not (change.is_pending and other.at <= change.at)
    and any file in other.files { change.files.has(file) }
}

fn later_changes(state: State, form: Str, change: Change) -> List<LaterChange> {
  claim are_later_changes(result, state, form, change)

  files = Set.of(change.files)
  pending = state.changes.all_with_key(it => it.pending, form).to_list()
  later = pending.filter(((_, other)) => {
    // Any pending change comes after one that has taken effect, even if the clock was set back.
    comes_after = not change.is_pending or other.at > change.at
    comes_after and other.files.any(file => files.has(file))
  })

  prove every row in pending { later.has(row) == will_undo(row.1, change) }

  // The rows come in the order of their ids, which the sort keeps for a tie.
  in_order = later.sorted_by(((_, other)) => other.at)
  prove every row in in_order {
    row.0.0 == form and state.changes.row(row.0) == row.1 and will_undo(row.1, change)
  }

  prove every id: Text {
    if state.changes.row((form, id)) is some(other) and other.is_pending {
      any row in pending { row.0.1 == id and row.1 == other }
    }
  }

  prove every row in pending {
    if will_undo(row.1, change) { in_order.has(row) }
  }

  in_order.map((((_, id), other)) => {
    LaterChange { id, at: other.at, files: other.files, release: other.release }
  })
}

// A change that has taken effect keeps the ones that it noted then. `State.rules` proves that it
// missed none, and that they're never edited.
pub spec fn is_old_version(state: State, form: Str, change: Change, id: Str) -> Bool {
  if not change.is_pending { return change.old_versions.has(id) }
  schedule.is_in_use(state, form, id, change.files, change.at)
}

// The promise is to the public, or else to a cache that's been removed and may still hold its copy.
spec fn is_unreachable(state: State, holder: Holder, promise: Promise, now: Moment) -> Bool {
  holder is :public
    or (not state.is_registered(holder) and promise.cleared_at is none and promise.until > now)
}

pub spec fn outlasts_unreachable(
  time: Moment?,
  state: State,
  life: Circulation,
  now: Moment,
) -> Bool {
  every holder, promise in life.promises {
    if is_unreachable(state, holder, promise, now) {
      time is some(latest) and promise.until <= latest
    }
  }
}

fn unreachable_until(state: State, life: Circulation, now: Moment) -> Moment? {
  claim outlasts_unreachable(result, state, life, now)
  claim if result is some(latest) {
    any holder, promise in life.promises {
      is_unreachable(state, holder, promise, now) and promise.until == latest
    }
  }

  life.promises
    .filter_map((holder, promise) => {
      is_running = promise.cleared_at is none and promise.until > now
      is_counted = holder is :public or (is_running and not state.is_registered(holder))
      if is_counted { promise.until } else { none }
    })
    .max()
}

// Each registered cache that may hold the version has an entry, with the file's path and a late
// enough time.
pub spec fn lists_copies_of(
  entries: [CacheToClear],
  state: State,
  form: Str,
  version: Version,
  now: Moment,
) -> Bool {
  every holder, promise in version.circulation.promises {
    if holder is :cache(id) and state.is_registered(holder) and promise.ends() > now {
      any entry in entries {
        entry.id == id
          and entry.paths.has(download_path(form, version.file))
          and entry.valid_until >= promise.ends()
      }
    }
  }
}

fn status_of(change: Change, old_lives: [Circulation], now: Moment) -> Status {
  claim (result is :scheduled) == change.is_pending
  claim (result is :complete)
    == (not change.is_pending and every life in old_lives { life.is_out_of_circulation(now) })

  if change.is_pending { return :scheduled }
  if old_lives.all(life => life.is_out_of_circulation(now)) {
    :complete
  } else {
    :old_copies_remain
  }
}

fn caches_to_clear(state: State, form: Str, olds: [Version], now: Moment) -> List<CacheToClear> {
  claim every version in olds { lists_copies_of(result, state, form, version, now) }
  claim every entry in result {
    state.is_cache_named(entry.id, entry.name)
      and entry.valid_until > now
      and any version in olds { holds_until(version, entry.id, entry.valid_until) }
  }

  holdings = olds.flat_map(version => holdings_of(version, now))
  by_cache = holdings.group_by(holding => copy holding.cache_id)
  registered = by_cache.keys().filter(id => state.caches.has(id))
  var entries = registered.map(id => describe_cache(state, form, id, by_cache[id]))
  prove every holding in holdings {
    state.caches.row(holding.cache_id) is none
      or any entry in entries { entry.covers(form, holding) }
  }

  prove every version in olds {
    every holding in holdings_of(version, now) { holdings.has(holding) }
  }

  prove every holding in holdings {
    holding.until > now
      and any version in olds { holds_until(version, holding.cache_id, holding.until) }
  }

  prove every entry in entries {
    any holding in holdings {
      holding.cache_id == entry.id and holding.until == entry.valid_until
    }
  }

  entries.sort_by(entry => entry.name[..])
  entries
}

// A cache's copy of a file, which is still valid.
data Holding { cache_id: Text, file: Name, until: Moment }

spec fn CacheToClear.covers(self, form: Str, holding: Holding) -> Bool {
  @id == holding.cache_id
    and @paths.has(download_path(form, holding.file))
    and @valid_until >= holding.until
}

spec fn holds_until(version: Version, cache_id: Text, until: Moment) -> Bool {
  version.circulation.promises.get(:cache(cache_id)) is some(promise) and promise.ends() == until
}

fn holdings_of(version: Version, now: Moment) -> List<Holding> {
  claim every holding in result {
    holding.until > now and holds_until(version, holding.cache_id, holding.until)
  }

  claim every holder, promise in version.circulation.promises {
    if holder is :cache(id) and promise.ends() > now {
      result.has(Holding { cache_id: id, file: version.file, until: promise.ends() })
    }
  }

  version.circulation.promises.filter_map((holder, promise) => {
    :cache(cache_id) = holder else return none
    if promise.ends() > now {
      Holding { cache_id, file: version.file, until: promise.ends() }
    } else {
      none
    }
  })
}

fn describe_cache(state: State, form: Str, id: Str, holdings: [Holding]) -> CacheToClear {
  claim result.id == id and state.is_cache_named(id, result.name)
  claim any holding in holdings { holding.until == result.valid_until }
  claim every holding in holdings {
    if holding.cache_id == id { result.covers(form, holding) }
  }

  cache = state.caches.get(id) else panic("only a registered cache is listed")
  CacheToClear {
    id,
    name: cache.name(id),
    how_to_clear: cache.how_to_clear,
    paths: Set.of(holdings.map(holding => holding.file))
      .keys()
      .map(file => download_path(form, file)),
    valid_until: holdings.map(holding => holding.until).max() else panic("a group is never empty"),
  }
}
