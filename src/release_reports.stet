// What editors are told about a release, which sums up the reports on its parts.
import json { Json }
import ./reports { ChangeReport, Status }
import ./state { Name, State }

pub data ReleaseReport is Json {
  id: Text,
  status: Status,
  at: Moment,
  reaches_everyone_at: Moment,
  public_copies_valid_until: Moment?,
  parts: List<PartSummary>,
}

data PartSummary {
  form: Text,
  id: Text,
  status: Status,
  files: List<Name>,
  new_versions: List<Text>,
}

data PartReport { form: Text, report: ChangeReport }

pub fn report_on(state: State, id: Str, now: Moment) -> ReleaseReport {
  release = state.release(id)
  parts = state.part_keys(id).map(((form, part_id)) => {
    PartReport { form, report: reports.report_on(state, form, part_id, now) }
  })

  ReleaseReport {
    id,
    status: status_of(parts),
    at: release.at,
    reaches_everyone_at: parts.map(part => part.report.reaches_everyone_at).max()
      else panic("a release always has a part"),
    public_copies_valid_until: parts
      .filter_map(part => part.report.public_copies_valid_until)
      .max(),
    parts: parts.map(summarize),
  }
}

fn status_of(parts: [PartReport]) -> Status {
  if parts.all(part => part.report.status is :scheduled) { return :scheduled }
  if parts.all(part => part.report.status is :complete) { :complete } else { :old_copies_remain }
}

fn summarize(part: PartReport) -> PartSummary {
  PartSummary {
    form: part.form,
    id: part.report.id,
    status: part.report.status,
    files: part.report.files,
    new_versions: part.report.new_versions,
  }
}
