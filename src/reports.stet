// What editors are told about a change: when it reaches everyone, and which caches to clear.
import json { Json }
import ./circulation { Circulation }
import ./downloads
import ./schedule
import ./state { Change, Name, State, Version }

type Status = scheduled | old_copies_remain | complete

pub data ChangeReport is Json {
  id: Text,
  status: Status,
  withdrawal_reason: Text?,
  at: Moment,
  files: List<Name>,
  new_versions: List<Text>,
  old_versions: List<Text>,
  reaches_everyone_at: Moment,
  public_copies_valid_until: Moment?,  // No clearing reaches these.
  caches_to_clear: List<CacheToClear>,
}

data CacheToClear { name: Text, how_to_clear: Text, paths: List<Text>, valid_until: Moment }

pub fn report_on(state: State, form: Str, id: Str, now: Moment) -> ChangeReport {
  change = state.change(form, id)
  old_versions = if change.is_pending {
    schedule.versions_in_use(state, form, change.files, change.at)
  } else {
    change.old_versions
  }

  olds = old_versions.map(old_id => state.version(form, old_id))
  old_lives = olds.map(version => version.circulation)
  ChangeReport {
    id,
    status: status_of(change, old_lives, now),
    withdrawal_reason: change.withdrawal_reason,
    at: change.at,
    files: change.files,
    new_versions: change.new_versions,
    old_versions,
    reaches_everyone_at: circulation.all_gone_at(old_lives, change.at),
    public_copies_valid_until: old_lives
      .filter_map(life => life.promises.get(:public)?.until)
      .max(),
    caches_to_clear: if change.is_pending { [] } else { caches_to_clear(state, form, olds, now) },
  }
}

fn caches_to_clear(state: State, form: Str, olds: [Version], now: Moment) -> List<CacheToClear> {
  var by_name = Map<Text, CacheToClear>()
  for version in olds {
    for holder, promise in version.circulation.promises {
      :cache(name) = holder else continue
      if promise.ends() <= now { continue }
      edit entry = by_name.get_or_insert_by(name, () => {
        cache = state.caches.get(name) else panic("a cache is never removed")
        CacheToClear {
          name,
          how_to_clear: cache.how_to_clear,
          paths: [],
          valid_until: promise.ends(),
        }
      })

      // The versions of one file are next to each other.
      path = downloads.path_of(form, version.file)
      if entry.paths.last() != path { entry.paths.push(path) }
      entry.valid_until = max(entry.valid_until, promise.ends())
    }
  }

  by_name.values().sorted_by(entry => entry.name[..])
}

fn status_of(change: Change, old_lives: [Circulation], now: Moment) -> Status {
  claim (result is :complete)
    == (not change.is_pending and every life in old_lives { life.is_out_of_circulation(now) })

  if change.is_pending { return :scheduled }
  if old_lives.all(life => life.is_out_of_circulation(now)) {
    :complete
  } else {
    :old_copies_remain
  }
}
