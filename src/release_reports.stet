// What editors are told about a release, which sums up the reports on its parts.
import json { Json }
import ./reports { CacheToClear, ChangeReport, Status }
import ./state { Change, Name, State, Version }

pub data ReleaseReport is Json {
  id: Text,
  status: Status = :scheduled,
  withdrawal_reason: Text? = none,
  at: Moment,
  reaches_everyone_at: Moment,
  public_copies_valid_until: Moment? = none,
  caches_to_clear: List<CacheToClear> = [],
  later_changes: List<LaterChangeOfForm> = [],
  parts: List<PartSummary> = [],
}

data LaterChangeOfForm { form: Text, id: Text, at: Moment, files: List<Name>, release: Text? }

data PartSummary {
  form: Text,
  id: Text,
  status: Status,
  files: List<Name>,
  new_versions: List<Text>,
}

pub fn report_on(state: State, id: Str, now: Moment) -> ReleaseReport {
  proved require state.is_release_up_to_date(id, now)

  claim if succeeds {
    (result.status is :scheduled) == every key: (Text, Text) {
      if state.is_part_of(id, key) { state.changes.row(key)?.is_pending == true }
    }
  }

  claim if succeeds {
    (result.status is :complete)
      == (result.status is not :scheduled and every key: (Text, Text) {
        if state.is_part_of(id, key) { is_complete(state, key, now) }
      })
  }

  claim every key: (Text, Text) {
    if succeeds and state.is_part_of(id, key) { result.accounts_for(state, key, now) }
  }

  at = state.release(id).at
  var report = ReleaseReport { id, at, reaches_everyone_at: at }

  // Each part's report repeats every cache's instructions, so only one is held at a time.
  keys = state.part_keys(id)
  for done, (form, part_id) in keys {
    invariant report.parts.size == done
    invariant (report.status is :scheduled)
      == every i in 0..done { state.changes.row(keys[i])?.is_pending == true }
    invariant (report.status is :complete)
      == (done > 0 and every i in 0..done { is_complete(state, keys[i], now) })
    invariant every i in 0..done { report.accounts_for(state, keys[i], now) }

    part = reports.report_on(state, form, part_id, now)
    spec earlier = report
    report.add(form, part)
    prove every old_id in part.old_versions {
      state.versions.row((form, old_id)) is some(version)
        and (part.status is :scheduled
          or reports.lists_copies_of(report.caches_to_clear, state, form, version, now))
    } by {
      if part.status is not :scheduled and state.versions.row((form, old_id)) is some(version) {
        still_lists_copies(report.caches_to_clear, part.caches_to_clear, state, form, version, now)
      }
    }

    prove report.accounts_for(state, keys[done], now)
    prove every i in 0..done { report.accounts_for(state, keys[i], now) } by {
      still_accounts_for(report, earlier, state, keys[i], now)
    }
  }

  report.sort()
  prove every i in 0..keys.size { report.accounts_for(state, keys[i], now) }

  report
}

// The part has taken effect, and each of its old versions is out of circulation.
spec fn is_complete(state: State, key: (Text, Text), now: Moment) -> Bool {
  state.changes.row(key) is some(part)
    and not part.is_pending
    and every old_id in part.old_versions {
      state.versions.row((key.0, old_id)) is some(version)
        and version.circulation.is_out_of_circulation(now)
    }
}

// The report leaves out none of the part's old copies, and no change that will undo it.
spec fn ReleaseReport.accounts_for(self, state: State, key: (Text, Text), now: Moment) -> Bool {
  state.changes.row(key) is some(part)
    and (every old_id: Text {
      if reports.is_old_version(state, key.0, part, old_id) {
        state.versions.row((key.0, old_id)) is some(version)
          and not version.circulation.may_be_held_after(@reaches_everyone_at)
          and reports.outlasts_unreachable(
            @public_copies_valid_until, state, version.circulation, now,
          )
          and (part.is_pending
            or reports.lists_copies_of(@caches_to_clear, state, key.0, version, now))
      }
    })
    and every other_id: Text {
      if state.changes.row((key.0, other_id)) is some(other) and reports.will_undo(other, part) {
        any entry in @later_changes { entry.form == key.0 and entry.id == other_id }
      }
    }
}

proof fn still_accounts_for(
  later: ReleaseReport,
  earlier: ReleaseReport,
  state: State,
  key: (Text, Text),
  now: Moment,
) {
  require earlier.accounts_for(state, key, now), later.says_all_of(earlier)
  claim later.accounts_for(state, key, now)
}

proof fn still_lists_copies(
  later: [CacheToClear],
  earlier: [CacheToClear],
  state: State,
  form: Str,
  version: Version,
  now: Moment,
) {
  require reports.lists_copies_of(earlier, state, form, version, now)
  require every entry in earlier { includes(later, entry) }
  claim reports.lists_copies_of(later, state, form, version, now)
}

spec fn ReleaseReport.says_all_of(self, earlier: ReleaseReport) -> Bool {
  @reaches_everyone_at >= earlier.reaches_everyone_at
    and is_no_earlier(@public_copies_valid_until, earlier.public_copies_valid_until)
    and (every entry in earlier.caches_to_clear { includes(@caches_to_clear, entry) })
    and every entry in earlier.later_changes { @later_changes.has(entry) }
}

spec fn is_no_earlier(time: Moment?, other: Moment?) -> Bool {
  other is none or (time is some(latest) and other is some(until) and latest >= until)
}

spec fn includes(entries: [CacheToClear], other: CacheToClear) -> Bool {
  any entry in entries {
    entry.id == other.id
      and entry.valid_until >= other.valid_until
      and every path in other.paths { entry.paths.has(path) }
  }
}

fn ReleaseReport.add(edit self, form: Str, part: ChangeReport) {
  claim @says_all_of(old self) and @parts.size == (old @parts).size + 1
  claim @status
    == if (old @parts).is_empty() or old @status == part.status {
      part.status
    } else {
      :old_copies_remain
    }

  claim @reaches_everyone_at >= part.reaches_everyone_at
    and is_no_earlier(@public_copies_valid_until, part.public_copies_valid_until)
  claim every entry in part.caches_to_clear { includes(@caches_to_clear, entry) }
  claim every later in part.later_changes {
    any entry in @later_changes { entry.form == form and entry.id == later.id }
  }

  @status = if @parts.is_empty() or @status == part.status {
    part.status
  } else {
    :old_copies_remain
  }

  @withdrawal_reason = part.withdrawal_reason  // Every part has the same.
  @reaches_everyone_at = max(@reaches_everyone_at, part.reaches_everyone_at)
  if part.public_copies_valid_until is some(until) {
    @public_copies_valid_until = max(@public_copies_valid_until else until, until)
  }

  for entry in part.caches_to_clear {
    invariant every earlier in old @caches_to_clear { includes(@caches_to_clear, earlier) }

    add_cache(edit @caches_to_clear, entry)
  }

  @later_changes.append(part.later_changes.map(later => LaterChangeOfForm {
    form,
    id: later.id,
    at: later.at,
    files: later.files,
    release: later.release,
  }))

  @parts.push(PartSummary {
    form,
    id: part.id,
    status: part.status,
    files: part.files,
    new_versions: part.new_versions,
  })
}

fn add_cache(edit entries: List<CacheToClear>, added: CacheToClear) {
  claim includes(entries, added)
  claim every entry in old entries { includes(entries, entry) }

  i = entries.find_where(entry => entry.id == added.id) else return entries.push(added)
  entries[i].paths.extend(added.paths)
  entries[i].valid_until = max(entries[i].valid_until, added.valid_until)
}

fn ReleaseReport.sort(edit self) {
  claim @says_all_of(old self) and @status == old @status

  @caches_to_clear.sort_by(entry => entry.name[..])
  for edit entry in @caches_to_clear { entry.paths.sort() }

  // They were added by form, and each form's ties by id, which the sort keeps.
  @later_changes.sort_by(entry => entry.at)
}
