// Withdrawing a form's files. That's a change which has no new versions, and takes effect at once.
import error
import ./schedule
import ./schedule_terms { follows_schedule, only_edited, publishes_nothing }
import ./state { Change, Name, Remark, State }

// Stops serving the `named` files, or else all of the form's, as the change `id`. A file that's
// already withdrawn may be named, so that an editor who comes second gets the same facts.
pub fn withdraw(
  edit state: State,
  form: Str,
  id: Str,
  named: List<Name>?,
  reason: Remark,
  now: Moment,
  release: Text? = none,
) {
  claim state.is_up_to_date(form, now)

  claim if succeeds {
    follows_schedule(state, old state, now) and only_edited(state, old state, form, id)
  }

  claim if succeeds and (old state).is_up_to_date(form, now) { publishes_nothing(state, old state) }

  claim if succeeds {
    (old state).changes.row((form, id)) is none
      and state.changes.row((form, id)) is some(change)
      and change.release == release
      and every file in change.files { not state.serves(form, file) }
  }

  // None of those files is served any longer.
  claim every file: Text {
    if succeeds and covers(named, file) { not state.serves(form, file) }
  }

  // Each of their versions that a cache may hold is one of the withdrawal's old versions.
  claim if succeeds {
    state.changes.row((form, id)) is some(change)
      and change.at == now
      and not change.is_pending
      and every old_id: Text {
        if state.versions.row((form, old_id)) is some(version)
            and covers(named, version.file)
            and version.circulation.stage.has_ended()
            and version.circulation.may_be_held_after(now) {
          change.old_versions.has(old_id)
        }
      }
  }

  // Its files include each of those that has been published.
  claim every version_id: Text {
    if succeeds
        and state.versions.row((form, version_id)) is some(version)
        and covers(named, version.file)
        and version.circulation.stage.has_been_published() {
      state.changes.row((form, id)) is some(change) and change.files.has(version.file)
    }
  }

  schedule.apply_due_changes(edit state, form, now)
  published = published_files(state, form)
  files = Set.of(named else published.keys())
  if files.is_empty() or not published.has_all(files) {
    fail error.not_found("only a file that's been published can be withdrawn")
  }

  prove every old_id: Text {
    if state.versions.row((form, old_id)) is some(version)
        and covers(named, version.file)
        and version.circulation.stage.has_been_published() {
      files.has(version.file)
    }
  }

  change = Change {
    at: now,
    files: files.keys(),
    new_versions: [],
    withdrawal_reason: reason,
    release,
  }

  applied = schedule.take_effect(edit state, form, change)
  state.changes.insert((form, id), applied)
}

// Whether a withdrawal of the `named` files, or else of all, takes in this file.
pub spec fn covers(named: List<Name>?, file: Str) -> Bool {
  named is none or (named is some(files) and files.any(name => name == file))
}

pub fn published_files(state: State, form: Str) -> Set<Name> {
  claim every id: Text {
    if state.versions.row((form, id)) is some(version)
        and version.circulation.stage.has_been_published() {
      result.has(version.file)
    }
  }

  var files = Set<Name>()
  for row in state.versions.all().under(form) {
    invariant every id: Text {
      if state.versions.row((form, id)) is some(version)
          and version.circulation.stage.has_been_published() {
        files.has(version.file) or _rest.rows_left().has((form, id))
      }
    }

    version = row.value()
    if version.circulation.stage.has_been_published() { files.add(version.file) }
  }

  files
}
