// What editors are told about a change: when it reaches everyone, and whether it has.
import json { Json }
import ./circulation { Circulation }
import ./schedule
import ./state { Change, Name, State }

type Status = scheduled | old_copies_remain | complete

pub data ChangeReport is Json {
  id: Text,
  status: Status,
  withdrawal_reason: Text?,
  at: Moment,
  files: List<Name>,
  new_versions: List<Text>,
  old_versions: List<Text>,
  reaches_everyone_at: Moment,
}

pub fn report_on(state: State, form: Str, id: Str, now: Moment) -> ChangeReport {
  change = state.change(form, id)
  old_versions = if change.is_pending {
    schedule.versions_in_use(state, form, change.files, change.at)
  } else {
    change.old_versions
  }

  old_lives = old_versions.map(old_id => state.version(form, old_id).circulation)
  ChangeReport {
    id,
    status: status_of(change, old_lives, now),
    withdrawal_reason: change.withdrawal_reason,
    at: change.at,
    files: change.files,
    new_versions: change.new_versions,
    old_versions,
    reaches_everyone_at: circulation.all_gone_at(old_lives, change.at),
  }
}

fn status_of(change: Change, old_lives: [Circulation], now: Moment) -> Status {
  claim (result is :complete)
    == (not change.is_pending and every life in old_lives { life.is_out_of_circulation(now) })

  if change.is_pending { return :scheduled }
  if old_lives.all(life => life.is_out_of_circulation(now)) {
    :complete
  } else {
    :old_copies_remain
  }
}
