// The terms in which claims describe a step of a form's schedule, by comparing the State after it
// with the State before. Only proofs use them.
import ./state { accounts_for_old_versions, Change, only_changes_move_versions, State }

// What `State.rules` needs to know of a step that makes or clears no promise. It's also true of two
// such steps in a row, so a release can take one for each of its forms.
pub spec fn follows_schedule(after: State, before: State, now: Moment) -> Bool {
  only_moved_stages(after, before)
    and only_changes_move_versions(before, after)
    and (every key: (Text, Text) {
      if before.changes.row(key) is some(earlier) and not earlier.is_pending {
        after.changes.row(key) == earlier
      }
    })
    and every key: (Text, Text) {
      if after.changes.row(key) is some(later)
          and not later.is_pending
          and before.changes.row(key) != later {
        later.at <= now and has_had_effect(after, before, key.0, later)
      }
    }
}

pub proof fn follows_in_turn(last: State, middle: State, first: State, now: Moment) {
  require follows_schedule(middle, first, now), follows_schedule(last, middle, now)
  claim follows_schedule(last, first, now)
}

pub spec fn adds_no_withdrawal(after: State, before: State) -> Bool {
  every key: (Text, Text) {
    after.changes.row(key)?.withdrawal_reason is none
      or before.changes.row(key)?.withdrawal_reason is not none
  }
}

pub spec fn publishes_nothing(after: State, before: State) -> Bool {
  every key: (Text, Text) {
    after.versions.row(key)?.circulation.stage != :current
      or before.versions.row(key)?.circulation.stage == :current
  }
}

// Every change but this one is as it was, or has taken effect.
pub spec fn only_edited(after: State, before: State, form: Str, id: Str) -> Bool {
  every key: (Text, Text) {
    (key.0 == form and key.1 == id)
      or is_same_or_applied(after.changes.row(key), before.changes.row(key))
  }
}

pub spec fn is_same_or_applied(after: Change?, before: Change?) -> Bool {
  after == before
    or (after is some(later) and before is some(earlier) and later.is_applied(earlier))
}

// No version has come or gone, each has the upload and the promises that it had, and none that had
// been published has gone back a stage.
pub spec fn only_moved_stages(after: State, before: State) -> Bool {
  every key: (Text, Text) {
    match (before.versions.row(key), after.versions.row(key)) {
      (some(earlier), some(later)) => later.is_same_upload(earlier)
        and identical(earlier.circulation.promises, later.circulation.promises)
        and (not earlier.circulation.stage.has_ended()
          or earlier.circulation.stage == later.circulation.stage)
        and (earlier.circulation.stage is not :current
          or later.circulation.stage.has_been_published())
      (none, none) => true
      else => false
    }
  }
}

// No version has been published or ended.
pub spec fn only_moved_drafts(after: State, before: State) -> Bool {
  every key: (Text, Text) {
    if after.versions.row(key) is some(later) and later.circulation.stage.has_been_published() {
      before.versions.row(key)?.circulation.stage == later.circulation.stage
    }
  }
}

// Each version is at the stage that it was, unless the change publishes or ends it.
pub spec fn only_moved_versions_of(change: Change, after: State, before: State, form: Str) -> Bool {
  every key: (Text, Text) {
    if before.versions.row(key) is some(earlier)
        and after.versions.row(key)?.circulation.stage != earlier.circulation.stage {
      key.0 == form
        and if after.versions.row(key)?.circulation.stage == :current {
          change.new_versions.has(key.1)
        } else {
          earlier.circulation.stage is :current and change.files.has(earlier.file)
        }
    }
  }
}

// No change has come or gone, and each is as it was, unless it's one of this form's that was due.
pub spec fn only_applied_due_changes(after: State, before: State, form: Str, now: Moment) -> Bool {
  every key: (Text, Text) {
    match (before.changes.row(key), after.changes.row(key)) {
      (some(earlier), some(later)) => later == earlier
        or (key.0 == form
          and earlier.is_due(now)
          and later.is_applied(earlier)
          and has_had_effect(after, before, form, later))
      (none, none) => true
      else => false
    }
  }
}

// The change has published all its new versions, and accounts for the old ones.
pub spec fn has_had_effect(after: State, before: State, form: Str, change: Change) -> Bool {
  (every id in change.new_versions {
    after.versions.row((form, id)) is some(version)
      and version.circulation.stage.has_been_published()
  }) and accounts_for_old_versions(before, after, form, change)
}
