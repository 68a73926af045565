// Scheduling changes to a form, and making them take effect.
//
// No timer makes a change. Whatever depends on a form's versions first calls `apply_due_changes`
// in the same transaction, so it's never late. And since the result is saved, a clock that's set
// back can't undo it. A download is the exception, since anyone can repeat one. It asks
// `serving.version_to_serve`, and catch_up.stet saves the changes apart from its transaction.
import error
import ./circulation { Stage }
import ./schedule_terms {
  adds_no_withdrawal, follows_schedule, has_had_effect, only_applied_due_changes, only_edited,
  only_moved_drafts, only_moved_stages, only_moved_versions_of,
}
import ./state { Change, Name, only_changes_move_versions, State }

// Every download looks at all of its form's pending changes.
const max_pending_changes = 100

pub type Timing = at(Moment) | immediately | when_copies_expire

// Schedules the drafts in `version_ids` to be served together, as the change `id`, which may be a
// part of a `release`.
pub fn add_change(
  edit state: State,
  form: Str,
  id: Str,
  version_ids: [Text],
  timing: Timing,
  now: Moment,
  release: Text? = none,
) {
  claim if succeeds {
    follows_schedule(state, old state, now) and adds_no_withdrawal(state, old state)
  }

  claim if succeeds {
    state.is_up_to_date(form, now) and only_edited(state, old state, form, id)
  }

  claim if succeeds {
    (old state).changes.row((form, id)) is none
      and state.changes.row((form, id)) is some(change)
      and change.release == release
      and (timing is not :at(_) or timing == :at(change.at))
  }

  apply_due_changes(edit state, form, now)
  files = files_of_drafts(state, form, version_ids)
  at = choose_time(state, form, files, timing, now)
  if at > now and state.pending_changes(form).size >= max_pending_changes {
    fail error.conflict("the form has too many pending changes", code: "too_many_changes")
  }

  spec up_to_date = state
  for version_id in version_ids {
    invariant only_moved_stages(state, up_to_date)
    invariant only_moved_drafts(state, up_to_date)

    move_version(edit state, form, version_id, :scheduled)
  }

  state.changes.insert((form, id), Change { at, files, new_versions: copy version_ids, release })
  apply_due_changes(edit state, form, now)
}

// Removes a pending change, and returns its versions, which are drafts again. A part can only be
// removed through its `release`.
pub fn cancel_change(
  edit state: State,
  form: Str,
  id: Str,
  now: Moment,
  release: Text? = none,
) -> List<Text> {
  claim if succeeds {
    follows_schedule(state, old state, now) and adds_no_withdrawal(state, old state)
  }

  claim if succeeds {
    state.changes.row((form, id)) is none and only_edited(state, old state, form, id)
  }

  apply_due_changes(edit state, form, now)
  change = state.change(form, id)
  if change.release != release {
    fail error.conflict("a part is moved or canceled through its release", code: "in_release")
  }

  if not change.is_pending {
    fail error.conflict("the change has already taken effect", code: "too_late")
  }

  spec up_to_date = state
  for version_id in change.new_versions {
    invariant only_moved_stages(state, up_to_date)
    invariant only_moved_drafts(state, up_to_date)

    move_version(edit state, form, version_id, :draft)
  }

  state.changes.remove((form, id))
  change.new_versions
}

fn files_of_drafts(state: State, form: Str, version_ids: [Text]) -> List<Name> {
  var files = Set<Name>()
  for id in version_ids {
    version = state.version(form, id)
    if version.circulation.stage is not :draft {
      fail error.conflict("only a draft can be scheduled", code: "not_a_draft")
    }

    error.check(not files.has(version.file), "a change can have only one version of each file")
    files.add(version.file)
  }

  files.keys()
}

fn choose_time(state: State, form: Str, files: [Name], timing: Timing, now: Moment) -> Moment {
  at = match timing {
    :at(chosen) => chosen
    :immediately => now
    :when_copies_expire => copies_gone_at(state, form, files, now)
  }

  error.check(at >= now, "that time has passed", code: "in_the_past")

  // Neither of two versions that were due at once would be the newer.
  wanted = Set.of(files)
  for other in state.pending_changes(form) {
    if other.at == at and other.files.any(file => wanted.has(file)) {
      fail error.conflict("another change replaces the same file at that time", code: "same_time")
    }
  }

  at
}

// The first moment, from `now` on, at which no copy of these files is valid.
pub fn copies_gone_at(state: State, form: Str, files: [Name], now: Moment) -> Moment {
  in_use = versions_in_use(state, form, files, now)
  circulation.all_gone_at(in_use.map(id => state.version(form, id).circulation), now)
}

// The versions of these files that are being served, or that a cache may hold after `moment`. That
// can include one that was replaced several changes ago.
pub fn versions_in_use(state: State, form: Str, files: [Name], moment: Moment) -> List<Text> {
  claim every id: Text {
    if is_in_use(state, form, id, files, moment) { result.has(id) }
  }

  claim every id in result { is_in_use(state, form, id, files, moment) }

  var ids = List<Text>()
  for done, file in files {
    invariant every id in ids { is_in_use(state, form, id, files, moment) }
    invariant every id: Text {
      if is_in_use(state, form, id, files[..done], moment) { ids.has(id) }
    }

    spec earlier_ids = ids
    for row in state.versions.all_with_key(it => it.file, (form, file)) {
      invariant every id in ids { is_in_use(state, form, id, files, moment) }
      invariant every id in earlier_ids { ids.has(id) }
      invariant every id: Text {
        if is_in_use(state, form, id, files, moment)
            and state.versions.row((form, id))?.file == file {
          ids.has(id) or _rest.rows_left().has((form, id))
        }
      }

      life = row.value().circulation
      if life.stage is :current or life.may_be_held_after(moment) { ids.push(row.key().1) }
    }
  }

  ids
}

pub spec fn is_in_use(state: State, form: Str, id: Str, files: [Name], moment: Moment) -> Bool {
  state.versions.row((form, id)) is some(version)
    and files.has(version.file)
    and (version.circulation.stage is :current or version.circulation.may_be_held_after(moment))
}

pub fn apply_due_changes(edit state: State, form: Str, now: Moment) {
  claim only_moved_stages(state, old state)
  claim only_applied_due_changes(state, old state, form, now)
  claim only_changes_move_versions(old state, state)
  claim follows_schedule(state, old state, now)
  claim state.is_up_to_date(form, now)
  claim if (old state).is_up_to_date(form, now) { identical(state, old state) }

  pending = state.changes.all_with_key(it => it.pending, form).to_list()
  in_order = pending.sorted_by(((_, change)) => change.at)
  for done, ((_, id), change) in in_order {
    invariant only_moved_stages(state, old state)
    invariant only_applied_due_changes(state, old state, form, now)
    invariant only_changes_move_versions(old state, state)
    invariant if (old state).is_up_to_date(form, now) { identical(state, old state) }
    invariant every i in 0..done {
      state.changes.row(in_order[i].0) is some(saved) and not saved.is_due(now)
    }

    if change.at <= now {
      applied = take_effect(edit state, form, change)
      state.changes.put((form, id), applied)
    }
  }
}

// Replaces or withdraws the change's files, and returns the change as it's to be saved.
pub fn take_effect(edit state: State, form: Str, change: Change) -> Change {
  // Changes take effect in the order of their times, or an older version would be left on top.
  proved require every id: Text {
    if state.changes.row((form, id)) is some(other) and other.is_pending { change.at <= other.at }
  }

  claim only_moved_stages(state, old state)
  claim result.is_applied(change)
  claim has_had_effect(state, old state, form, result)
  claim only_moved_versions_of(change, state, old state, form)
  claim if change.new_versions.is_empty() {
    every file in change.files { not state.serves(form, file) }
  }

  old_versions = versions_in_use(state, form, change.files, change.at)
  ending: Stage = if change.withdrawal_reason is none { :replaced } else { :withdrawn }
  for done, file in change.files {
    invariant only_moved_stages(state, old state)
    invariant only_moved_versions_of(Change { ..change, new_versions: [] }, state, old state, form)
    invariant every i in 0..done { not state.serves(form, change.files[i]) }

    if state.current_version(form, file) is some((old_id, _)) {
      move_version(edit state, form, old_id, ending)
    }
  }

  spec ended = state
  for done, new_id in change.new_versions {
    invariant only_moved_stages(state, old state)
    invariant only_moved_stages(state, ended)
    invariant only_moved_versions_of(change, state, old state, form)
    invariant done > 0 or identical(state, ended)
    invariant every i in 0..done {
      state.versions.row((form, change.new_versions[i]))?.circulation.stage == :current
    }

    move_version(edit state, form, new_id, :current)
  }

  Change { ..change, old_versions, is_pending: false }
}

fn move_version(edit state: State, form: Str, id: Str, stage: Stage) {
  claim only_moved_stages(state, old state)
  claim state.versions.row((form, id))?.circulation.stage == stage
  claim state.versions.differs_only_at(old state.versions, (form, id))

  was_found = state.versions.update((form, id), version => version.circulation.move_to(stage))
  if not was_found { panic("a version is never removed") }
}
