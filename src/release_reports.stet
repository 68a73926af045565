// What editors are told about a release, which sums up the reports on its parts.
import json { Json }
import ./reports { CacheToClear, ChangeReport, Status }
import ./state { Name, State }

pub data ReleaseReport is Json {
  id: Text,
  status: Status = :scheduled,
  withdrawal_reason: Text? = none,
  at: Moment,
  reaches_everyone_at: Moment,
  public_copies_valid_until: Moment? = none,
  caches_to_clear: List<CacheToClear> = [],
  later_changes: List<LaterChangeOfForm> = [],
  parts: List<PartSummary> = [],
}

data LaterChangeOfForm { form: Text, id: Text, at: Moment, files: List<Name>, release: Text? }

data PartSummary {
  form: Text,
  id: Text,
  status: Status,
  files: List<Name>,
  new_versions: List<Text>,
}

pub fn report_on(state: State, id: Str, now: Moment) -> ReleaseReport {
  proved require state.is_release_up_to_date(id, now)

  at = state.release(id).at
  var report = ReleaseReport { id, at, reaches_everyone_at: at }

  // Each part's report repeats every cache's instructions, so only one is held at a time.
  for (form, part_id) in state.part_keys(id) {
    report.add(form, reports.report_on(state, form, part_id, now))
  }

  report.sort()
  report
}

fn ReleaseReport.add(edit self, form: Str, part: ChangeReport) {
  @status = if @parts.is_empty() or @status == part.status {
    part.status
  } else {
    :old_copies_remain
  }

  @withdrawal_reason = part.withdrawal_reason  // Every part has the same.
  @reaches_everyone_at = max(@reaches_everyone_at, part.reaches_everyone_at)
  if part.public_copies_valid_until is some(until) {
    @public_copies_valid_until = max(@public_copies_valid_until else until, until)
  }

  for entry in part.caches_to_clear { add_cache(edit @caches_to_clear, entry) }
  @later_changes.append(part.later_changes.map(later => LaterChangeOfForm {
    form,
    id: later.id,
    at: later.at,
    files: later.files,
    release: later.release,
  }))

  @parts.push(PartSummary {
    form,
    id: part.id,
    status: part.status,
    files: part.files,
    new_versions: part.new_versions,
  })
}

fn add_cache(edit entries: List<CacheToClear>, added: CacheToClear) {
  i = entries.find_where(entry => entry.name == added.name) else return entries.push(added)
  entries[i].paths.extend(added.paths)
  entries[i].valid_until = max(entries[i].valid_until, added.valid_until)
}

fn ReleaseReport.sort(edit self) {
  @caches_to_clear.sort_by(entry => entry.name[..])
  for edit entry in @caches_to_clear { entry.paths.sort() }

  // They were added by form, and each form's ties by id, which the sort keeps.
  @later_changes.sort_by(entry => entry.at)
}
