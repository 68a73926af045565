// Scheduling a change in each of several forms as one release.
//
// A part is an ordinary change, and takes effect as one does, when its own form is next asked
// about. So a request about one form never has to touch the rest of a release, however large that
// is.
import error
import ./schedule { Timing }
import ./state { max_release_files, max_release_forms, Name, Release, Remark, State }

// The drafts that one form is to serve, as the change `id`.
pub data NewPart { form: Text, id: Text, versions: List<Text> }

// Schedules the parts for one time, as the release `id`.
pub fn add_release(edit state: State, id: Str, parts: [NewPart], timing: Timing, now: Moment) {
  check_size(parts.size, parts.sum(part => part.versions.size))
  apply_due_changes(edit state, parts.map(part => part.form), now)
  at = match timing {
    :at(chosen) => chosen
    :immediately => now
    :when_copies_expire => parts.map(part => copies_gone_at(state, part, now)).max() else now
  }

  state.releases.insert(id, Release { at })
  for part in parts { add_part(edit state, id, part, at, now) }
}

// An unknown version replaces no file. It's refused when its part's turn comes, since an earlier
// part may be refused first.
fn copies_gone_at(state: State, part: NewPart, now: Moment) -> Moment {
  files = Set.of(part.versions.filter_map(id => state.versions.get((part.form, id))?.file))
  schedule.copies_gone_at(state, part.form, files.keys(), now)
}

fn add_part(edit state: State, release: Str, part: NewPart, at: Moment, now: Moment) {
  schedule.add_change(
    edit state,
    part.form,
    part.id,
    part.versions,
    :at(at),
    now,
    release,
  ) catch e {
    fail naming(part.form, e)
  }
}

// Removes a pending release, and returns its parts, whose versions are drafts again.
pub fn cancel_release(edit state: State, id: Str, now: Moment) -> List<NewPart> {
  _ = state.release(id)
  check_pending(state, id, now)
  var parts = List<NewPart>()
  for (form, part_id) in state.part_keys(id) {
    versions = schedule.cancel_change(edit state, form, part_id, now, id)
    parts.push(NewPart { form, id: part_id, versions })
  }

  state.releases.remove(id)
  parts
}

// Adds a part to a pending release. If its form has one, that gets its versions and keeps its id.
pub fn put_part(edit state: State, id: Str, take part: NewPart, now: Moment) {
  at = state.release(id).at
  check_pending(state, id, now)
  if part_id_in(state, id, part.form) is some(part_id) {
    _ = schedule.cancel_change(edit state, part.form, part_id, now, id)
    part.id = part_id
  }

  others = state.parts_of(id)
  check_size(others.size + 1, others.sum(other => other.files.size) + part.versions.size)
  add_part(edit state, id, part, at, now)
}

pub fn cancel_part(edit state: State, id: Str, form: Str, now: Moment) {
  _ = state.release(id)
  part_id = part_id_in(state, id, form) else fail error.not_found("there's no such part")
  check_pending(state, id, now)
  if state.part_keys(id).size == 1 {
    fail error.conflict("that's the last part, so cancel the release", code: "last_part")
  }

  _ = schedule.cancel_change(edit state, form, part_id, now, id)
}

fn part_id_in(state: State, release: Str, form: Str) -> Text? {
  (try state.part_keys(release).first_where(key => key.0 == form)).1
}

// It asks about every part, since a clock that's set back may leave only some of them pending.
fn check_pending(state: State, id: Str, now: Moment) {
  if not state.is_release_pending(id, now) {
    fail error.conflict("the release has already taken effect", code: "too_late")
  }
}

// The files that one form is to stop serving, or else all of them, as the change `id`.
pub data WithdrawnPart { form: Text, id: Text, files: List<Name>? }

// Withdraws the parts' files at once, as the release `id`.
pub fn withdraw(edit state: State, id: Str, parts: [WithdrawnPart], reason: Remark, now: Moment) {
  var file_count = 0
  for part in parts {
    schedule.apply_due_changes(edit state, part.form, now)  // One may publish another file.
    file_count += Set.of(part.files else schedule.published_files(state, part.form).keys()).size
    check_size(parts.size, file_count)
  }

  state.releases.insert(id, Release { at: now })
  for part in parts {
    schedule.withdraw(edit state, part.form, part.id, part.files, reason, now, id) catch e {
      fail naming(part.form, e)
    }
  }
}

// Records that `cache` has been cleared of every part's old versions.
pub fn record_clearing(edit state: State, id: Str, cache: Str, now: Moment) {
  _ = state.release(id)
  for (form, part_id) in state.part_keys(id) {
    schedule.record_clearing(edit state, form, part_id, cache, now)
  }
}

fn check_size(form_count: Int, file_count: Int) {
  if form_count > max_release_forms or file_count > max_release_files {
    fail error.conflict(
      "a release may have {max_release_forms} forms and {max_release_files} files",
      code: "release_too_large",
    )
  }
}

// The same refusal, with a message that begins with the form's name.
pub fn naming(form: Str, take refusal: error.Error) -> error.Error {
  error.with_field(refusal, form)
}

// Applies the changes that are due in each of the release's forms.
pub fn bring_up_to_date(edit state: State, id: Str, now: Moment) {
  apply_due_changes(edit state, state.forms_in(id), now)
}

fn apply_due_changes(edit state: State, forms: [Text], now: Moment) {
  for form in forms { schedule.apply_due_changes(edit state, form, now) }
}
