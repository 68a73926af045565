// What editors are told about a release, which sums up the reports on its parts.
import json { Json }
import ./reports { CacheToClear, ChangeReport, Status }
import ./state { Name, State }

pub data ReleaseReport is Json {
  id: Text,
  status: Status,
  withdrawal_reason: Text?,
  at: Moment,
  reaches_everyone_at: Moment,
  public_copies_valid_until: Moment?,
  caches_to_clear: List<CacheToClear>,
  later_changes: List<LaterChangeOfForm>,
  parts: List<PartSummary>,
}

data LaterChangeOfForm { form: Text, id: Text, at: Moment, files: List<Name>, release: Text? }

data PartSummary {
  form: Text,
  id: Text,
  status: Status,
  files: List<Name>,
  new_versions: List<Text>,
}

data PartReport { form: Text, report: ChangeReport }

pub fn report_on(state: State, id: Str, now: Moment) -> ReleaseReport {
  release = state.release(id)
  parts = state.part_keys(id).map(((form, part_id)) => {
    PartReport { form, report: reports.report_on(state, form, part_id, now) }
  })

  ReleaseReport {
    id,
    status: status_of(parts),
    withdrawal_reason: parts[0].report.withdrawal_reason,  // Every part has the same.
    at: release.at,
    reaches_everyone_at: parts.map(part => part.report.reaches_everyone_at).max()
      else panic("a release always has a part"),
    public_copies_valid_until: parts
      .filter_map(part => part.report.public_copies_valid_until)
      .max(),
    caches_to_clear: caches_to_clear(parts),
    later_changes: later_changes(parts),
    parts: parts.map(summarize),
  }
}

fn status_of(parts: [PartReport]) -> Status {
  if parts.all(part => part.report.status is :scheduled) { return :scheduled }
  if parts.all(part => part.report.status is :complete) { :complete } else { :old_copies_remain }
}

fn caches_to_clear(parts: [PartReport]) -> List<CacheToClear> {
  var by_name = Map<Text, CacheToClear>()
  for part in parts {
    for entry in part.report.caches_to_clear {
      if edit by_name.get(entry.name) is some(merged) {
        merged.paths.extend(entry.paths)
        merged.valid_until = max(merged.valid_until, entry.valid_until)
      } else {
        by_name[entry.name] = entry
      }
    }
  }

  by_name.keys()
    .sorted()
    .map(name => CacheToClear { ..by_name[name], paths: by_name[name].paths.sorted() })
}

fn later_changes(parts: [PartReport]) -> List<LaterChangeOfForm> {
  entries = parts.flat_map(part => part.report.later_changes.map(later => LaterChangeOfForm {
    form: part.form,
    id: later.id,
    at: later.at,
    files: later.files,
    release: later.release,
  }))

  // They come by form, and each form's ties by id, which the sort keeps.
  entries.sorted_by(entry => entry.at)
}

fn summarize(part: PartReport) -> PartSummary {
  PartSummary {
    form: part.form,
    id: part.report.id,
    status: part.report.status,
    files: part.report.files,
    new_versions: part.report.new_versions,
  }
}
