// What editors are told about a change: when it reaches everyone, and which caches to clear.
import json { Json }
import ./circulation { Circulation }
import ./downloads
import ./schedule
import ./state { Change, Name, State, Version }

type Status = scheduled | old_copies_remain | complete

pub data ChangeReport is Json {
  id: Text,
  status: Status,
  withdrawal_reason: Text?,
  at: Moment,
  files: List<Name>,
  new_versions: List<Text>,
  old_versions: List<Text>,
  reaches_everyone_at: Moment,
  public_copies_valid_until: Moment?,  // No clearing reaches these.
  caches_to_clear: List<CacheToClear>,
}

data CacheToClear { name: Text, how_to_clear: Text, paths: List<Text>, valid_until: Moment }

pub fn report_on(state: State, form: Str, id: Str, now: Moment) -> ChangeReport {
  change = state.change(form, id)
  old_versions = if change.is_pending {
    schedule.versions_in_use(state, form, change.files, change.at)
  } else {
    change.old_versions
  }

  olds = old_versions.map(old_id => state.version(form, old_id))
  old_lives = olds.map(version => version.circulation)
  ChangeReport {
    id,
    status: status_of(change, old_lives, now),
    withdrawal_reason: change.withdrawal_reason,
    at: change.at,
    files: change.files,
    new_versions: change.new_versions,
    old_versions,
    reaches_everyone_at: circulation.all_gone_at(old_lives, change.at),
    public_copies_valid_until: old_lives
      .filter_map(life => life.promises.get(:public)?.until)
      .max(),
    caches_to_clear: if change.is_pending { [] } else { caches_to_clear(state, form, olds, now) },
  }
}

fn status_of(change: Change, old_lives: [Circulation], now: Moment) -> Status {
  claim (result is :complete)
    == (not change.is_pending and every life in old_lives { life.is_out_of_circulation(now) })

  if change.is_pending { return :scheduled }
  if old_lives.all(life => life.is_out_of_circulation(now)) {
    :complete
  } else {
    :old_copies_remain
  }
}

fn caches_to_clear(state: State, form: Str, olds: [Version], now: Moment) -> List<CacheToClear> {
  claim every version in olds {
    every holder, promise in version.circulation.promises {
      if holder is :cache(name) and promise.ends() > now { result.any(entry => entry.name == name) }
    }
  }

  holdings = olds.flat_map(version => holdings_of(version, now))
  by_cache = holdings.group_by(holding => copy holding.cache)
  entries = by_cache.keys().sorted().map(name => describe_cache(state, form, name, by_cache[name]))
  prove every holding in holdings { entries.any(entry => entry.name == holding.cache) }
  prove every version in olds {
    every holding in holdings_of(version, now) { holdings.has(holding) }
  }

  entries
}

// A registered cache's copy of a file, which is still valid.
data Holding { cache: Text, file: Name, until: Moment }

fn holdings_of(version: Version, now: Moment) -> List<Holding> {
  claim every holder, promise in version.circulation.promises {
    if holder is :cache(name) and promise.ends() > now {
      result.any(holding => holding.cache == name)
    }
  }

  version.circulation.promises.filter_map((holder, promise) => {
    :cache(cache) = holder else return none
    if promise.ends() > now {
      Holding { cache, file: version.file, until: promise.ends() }
    } else {
      none
    }
  })
}

fn describe_cache(state: State, form: Str, name: Str, holdings: [Holding]) -> CacheToClear {
  claim result.name == name

  cache = state.caches.get(name) else panic("a cache is never removed")
  CacheToClear {
    name,
    how_to_clear: cache.how_to_clear,
    paths: Set.of(holdings.map(holding => holding.file))
      .keys()
      .map(file => downloads.path_of(form, file)),
    valid_until: holdings.map(holding => holding.until).max() else panic("a group is never empty"),
  }
}
