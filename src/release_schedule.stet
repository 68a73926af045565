// Scheduling a change in each of several forms as one release.
//
// A part is an ordinary change, and takes effect as one does, when its own form is next asked
// about. So a request about one form never has to touch the rest of a release, however large that
// is.
import error
import ./clearings
import ./schedule { Timing }
import ./schedule_terms {
  adds_no_withdrawal, follows_in_turn, follows_schedule, is_same_or_applied,
}
import ./state { max_release_files, max_release_forms, Name, Release, Remark, State }
import ./withdrawals

// The drafts that one form is to serve, as the change `id`.
pub data NewPart { form: Text, id: Text, versions: List<Text> }

// Schedules the parts for one time, as the release `id`.
pub fn add_release(edit state: State, id: Str, parts: [NewPart], timing: Timing, now: Moment) {
  require state.part_keys(id).is_empty()  // The id is new, or its release has just been canceled.
  claim if succeeds {
    keeps_rules(state, old state, now) and state.is_release_up_to_date(id, now)
  }

  check_size(parts.size, parts.sum(part => part.versions.size))
  apply_due_changes(edit state, parts.map(part => part.form), now)
  at = match timing {
    :at(chosen) => chosen
    :immediately => now
    :when_copies_expire => parts.map(part => copies_gone_at(state, part, now)).max() else now
  }

  state.releases.insert(id, Release { at })
  for part in parts {
    invariant keeps_rules(state, old state, now) and state.is_release_up_to_date(id, now)

    add_part(edit state, id, part, at, now)
  }
}

// An unknown version replaces no file. It's refused when its part's turn comes, since an earlier
// part may be refused first.
fn copies_gone_at(state: State, part: NewPart, now: Moment) -> Moment {
  files = Set.of(part.versions.filter_map(id => state.versions.get((part.form, id))?.file))
  schedule.copies_gone_at(state, part.form, files.keys(), now)
}

fn add_part(edit state: State, release: Str, part: NewPart, at: Moment, now: Moment) {
  proved require state.releases.row(release)?.at == at
  claim if succeeds { keeps_rules(state, old state, now) }
  claim if succeeds and (old state).is_release_up_to_date(release, now) {
    state.is_release_up_to_date(release, now)
  }

  schedule.add_change(
    edit state,
    part.form,
    part.id,
    part.versions,
    :at(at),
    now,
    release,
  ) catch e {
    fail naming(part.form, e)
  }
}

// Removes a pending release, and returns its parts, whose versions are drafts again.
pub fn cancel_release(edit state: State, id: Str, now: Moment) -> List<NewPart> {
  claim if succeeds { keeps_rules(state, old state, now) }

  _ = state.release(id)
  check_pending(state, id, now)
  var parts = List<NewPart>()
  keys = state.part_keys(id)
  for done, (form, part_id) in keys {
    invariant keeps_rules(state, old state, now)
    invariant every key: (Text, Text) {
      if state.is_part_of(id, key) { keys[done..].has(key) }
    }

    spec earlier = state
    versions = schedule.cancel_change(edit state, form, part_id, now, id)
    proof follows_in_turn(state, earlier, old state, now)
    parts.push(NewPart { form, id: part_id, versions })
  }

  state.releases.remove(id)
  parts
}

// Adds a part to a pending release. If its form has one, that gets its versions and keeps its id.
pub fn put_part(edit state: State, id: Str, take part: NewPart, now: Moment) {
  claim if succeeds { keeps_rules(state, old state, now) }

  at = state.release(id).at
  check_pending(state, id, now)
  if part_id_in(state, id, part.form) is some(part_id) {
    _ = schedule.cancel_change(edit state, part.form, part_id, now, id)
    part.id = part_id
  }

  others = state.parts_of(id)
  check_size(others.size + 1, others.sum(other => other.files.size) + part.versions.size)
  add_part(edit state, id, part, at, now)
}

pub fn cancel_part(edit state: State, id: Str, form: Str, now: Moment) {
  claim if succeeds { keeps_rules(state, old state, now) }

  _ = state.release(id)
  part_id = part_id_in(state, id, form) else fail error.not_found("there's no such part")
  check_pending(state, id, now)
  if state.part_keys(id).size == 1 {
    fail error.conflict("that's the last part, so cancel the release", code: "last_part")
  }

  _ = schedule.cancel_change(edit state, form, part_id, now, id)
}

fn part_id_in(state: State, release: Str, form: Str) -> Text? {
  (try state.part_keys(release).first_where(key => key.0 == form)).1
}

// It asks about every part, since a clock that's set back may leave only some of them pending.
fn check_pending(state: State, id: Str, now: Moment) {
  if not state.is_release_pending(id, now) {
    fail error.conflict("the release has already taken effect", code: "too_late")
  }
}

// The files that one form is to stop serving, or else all of them, as the change `id`.
pub data WithdrawnPart { form: Text, id: Text, files: List<Name>? }

// Withdraws the parts' files at once, as the release `id`.
pub fn withdraw(edit state: State, id: Str, parts: [WithdrawnPart], reason: Remark, now: Moment) {
  require state.part_keys(id).is_empty()  // The id is new.
  claim if succeeds {
    follows_schedule(state, old state, now) and state.is_release_up_to_date(id, now)
  }

  claim if succeeds and (old state).has_one_time_per_release() { state.has_one_time_per_release() }
  claim if succeeds { new_withdrawals_hold(state, old state) }

  // None of those files is served any longer.
  claim if succeeds {
    every part in parts { is_withdrawn(state, part) }
  }

  apply_due_changes(edit state, parts.map(part => part.form), now)  // One may publish another file.
  var file_count = 0
  for part in parts {
    file_count += Set.of(part.files else withdrawals.published_files(state, part.form).keys()).size
    check_size(parts.size, file_count)
  }

  state.releases.insert(id, Release { at: now })
  for done, part in parts {
    invariant every listed in parts { state.is_up_to_date(listed.form, now) }
    invariant new_withdrawals_hold(state, old state)  // No later part serves a file again.
    invariant every i in 0..done { is_withdrawn(state, parts[i]) }

    spec earlier = state
    withdrawals.withdraw(edit state, part.form, part.id, part.files, reason, now, id) catch e {
      fail naming(part.form, e)
    }

    proof follows_in_turn(state, earlier, old state, now)
  }
}

// Records that the cache has been cleared of every part's old versions.
pub fn record_clearing(edit state: State, id: Str, cache_id: Str, now: Moment) {
  proved require state.is_release_up_to_date(id, now)
  claim if succeeds { identical(state.changes, (old state).changes) }

  // It ends that cache's promises about those versions, as of now, and touches no other promise.
  claim if succeeds {
    only_cleared(state, old state, state.part_keys(id), cache_id, now)
  }

  _ = state.release(id)
  keys = state.part_keys(id)
  for done, (form, part_id) in keys {
    invariant identical(state.changes, (old state).changes)
    invariant only_cleared(state, old state, keys[..done], cache_id, now)
    invariant done == 0 or state.caches.row(cache_id) is not none

    clearings.record_clearing(edit state, form, part_id, cache_id, now)
  }
}

fn check_size(form_count: Int, file_count: Int) {
  if form_count > max_release_forms or file_count > max_release_files {
    fail error.conflict(
      "a release may have {max_release_forms} forms and {max_release_files} files",
      code: "release_too_large",
    )
  }
}

// The same refusal, with a message that begins with the form's name.
pub fn naming(form: Str, take refusal: error.Error) -> error.Error {
  error.with_field(refusal, form)
}

// Applies the changes that are due in each of the release's forms.
pub fn bring_up_to_date(edit state: State, id: Str, now: Moment) {
  claim keeps_rules(state, old state, now) and only_applied(state, old state)
  claim state.is_release_up_to_date(id, now)

  apply_due_changes(edit state, state.forms_in(id), now)
}

fn apply_due_changes(edit state: State, forms: [Text], now: Moment) {
  claim keeps_rules(state, old state, now) and only_applied(state, old state)
  claim every form in forms { state.is_up_to_date(form, now) }

  for form in forms { schedule.apply_due_changes(edit state, form, now) }
}

// What `State.rules` needs to know of a step that withdraws and clears nothing.
spec fn keeps_rules(after: State, before: State, now: Moment) -> Bool {
  follows_schedule(after, before, now)
    and adds_no_withdrawal(after, before)
    and (after.has_one_time_per_release() or not before.has_one_time_per_release())
}

spec fn only_applied(after: State, before: State) -> Bool {
  every key: (Text, Text) {
    is_same_or_applied(after.changes.row(key), before.changes.row(key))
  }
}

spec fn is_withdrawn(state: State, part: WithdrawnPart) -> Bool {
  every file: Text {
    if withdrawals.covers(part.files, file) { not state.serves(part.form, file) }
  }
}

// Each withdrawal that's been added has taken effect, and none of its files is served.
spec fn new_withdrawals_hold(after: State, before: State) -> Bool {
  every key: (Text, Text) {
    if after.changes.row(key) is some(change)
        and change.withdrawal_reason is not none
        and before.changes.row(key)?.withdrawal_reason is none {
      not change.is_pending and every file in change.files { not after.serves(key.0, file) }
    }
  }
}

// The old versions of these parts have been cleared from the cache, and the rest are as they were.
spec fn only_cleared(
  after: State,
  before: State,
  parts: [(Text, Text)],
  cache_id: Str,
  now: Moment,
) -> Bool {
  every key: (Text, Text) {
    match (before.versions.row(key), after.versions.row(key)) {
      (some(earlier), some(later)) => if any part in parts { notes_as_old(before, part, key) } {
        later.is_same_upload(earlier)
          and later.circulation.stage.has_ended()
          and later.circulation.is_cleared(earlier.circulation, cache_id, now)
          and after.caches.row(cache_id) is not none
      } else {
        identical(later, earlier)
      }
      (none, none) => true
      else => false
    }
  }
}

spec fn notes_as_old(state: State, part: (Text, Text), version: (Text, Text)) -> Bool {
  part.0 == version.0
    and state.changes.row(part) is some(change)
    and change.old_versions.has(version.1)
}
