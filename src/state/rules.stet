// The rules that every save has to follow, whichever route makes it. `rules` lists them, and each
// has its own function below. One that calls `keeps_rule` is proved as well as checked, and is
// `inline` so that the proof falls to each route.
part of state

pub State is saved_state.Stored {
  fn add_to_change(before: State, edit after: State, edit _tx: Tx) {
    room.keep_up(before, edit after)
  }

  fn rules(before: State, after: State, edit tx: Tx) {
    // A new table won't compile until it's listed here.
    State {
      forms: _,
      versions: _,
      changes: _,
      chunks: _,
      caches: _,
      releases: _,
      spare_room: _,
      caches_ever_registered: _,
    } = after

    keep_as_uploaded(before, after, edit tx)
    never_serve_again(before, after, edit tx)
    never_unpublish(before, after, edit tx)
    stop_promises_at_changes(before, after, edit tx)
    never_forget_promises(before, after, edit tx)
    keep_changes_in_effect(before, after, edit tx)
    never_change_early(before, after, edit tx)
    publish_together(before, after, edit tx)

    edited = edited_releases(before, after)
    keep_releases_at_one_time(after, edited, edit tx)
    fix_releases_once_due(before, edited, edit tx)
    keep_releases_within_limits(after, edited, edit tx)

    never_serve_withdrawn(before, after, edit tx)
    only_clear_ended_versions(before, after, edit tx)
    clear_one_at_a_time(before, after, edit tx)
    add_nothing_past_limits(before, after, edit tx)
    only_let_editors_edit(before, after, edit tx)

    // These are only proved. The last two would take a second search of the versions at each save.
    if not tx.skips_proof {
      proved require if before.has_one_time_per_release() { after.has_one_time_per_release() }
      proved require only_changes_move_versions(before, after)
      proved require changes_account_for_old_versions(before, after)
    }
  }
}

// A version's id is its ETag, so a 304 is only true if the id always means the same bytes.
inline fn keep_as_uploaded(before: State, after: State, edit tx: Tx) {
  holds = after.chunks.all_old_rows(before.chunks, _ => false)
    and after.versions.all_changes(before.versions, (_, old_row, new_row) => {
      earlier = old_row else return true
      later = new_row else return false
      later.is_same_upload(earlier)
    })

  kept = tx.keeps_rule("a version stays as it was uploaded", holds)
  proved require kept
}

inline fn never_serve_again(before: State, after: State, edit tx: Tx) {
  holds = after.versions.all_changes(before.versions, (_, old_row, new_row) => {
    earlier = old_row else return true
    later = new_row else return false
    not earlier.circulation.stage.has_ended()
      or later.circulation.stage == earlier.circulation.stage
  })

  kept = tx.keeps_rule("a version that has ended is never served again", holds)
  proved require kept
}

// Going back to a draft would take it off the site with no change, and so with no report.
inline fn never_unpublish(before: State, after: State, edit tx: Tx) {
  holds = after.versions.all_changes(before.versions, (_, old_row, new_row) => {
    old_row?.circulation.stage != :current
      or (new_row is some(later) and later.circulation.stage.has_been_published())
  })

  kept = tx.keeps_rule("a version that's served never becomes a draft again", holds)
  proved require kept
}

// A removed cache's promise that's merged into `removed_caches` doesn't count as a new one.
inline fn stop_promises_at_changes(before: State, after: State, edit tx: Tx) {
  holds = after.versions.all_changes(before.versions, ((form, _), old_row, new_row) => {
    later = new_row else return true
    later.circulation.promises.all((holder, promise) => {
      (old_row is some(earlier) and earlier.circulation.has_promised(holder, promise.until))
        or (holder is :removed_caches
          and old_row is some(earlier)
          and after.was_promised_to_removed(earlier.circulation, promise.until))
        or (later.circulation.stage is :current
          and after.pending_changes(form).all(change => promise.until <= change.at))
    })
  })

  kept = tx.keeps_rule("a new promise is for a current version, and ends by the next change", holds)
  proved require kept
}

inline fn never_forget_promises(before: State, after: State, edit tx: Tx) {
  holds = after.versions.all_changes(before.versions, (_, old_row, new_row) => {
    earlier = old_row else return true
    later = new_row else return false
    earlier.circulation.promises.all((holder, promise) => {
      later.circulation.has_promised(holder, promise.until)
        or (after.is_removed(holder)
          and later.circulation.has_promised(:removed_caches, promise.until))
    })
  })

  kept = tx.keeps_rule("a promise is never forgotten or shortened", holds)
  proved require kept
}

// A change's report is worked out from its fields each time that an editor asks for it.
inline fn keep_changes_in_effect(before: State, after: State, edit tx: Tx) {
  holds = after.changes.all_old_rows(before.changes, change => change.is_pending)

  kept = tx.keeps_rule("a change that has taken effect is never edited or removed", holds)
  proved require kept
}

inline fn never_change_early(before: State, after: State, edit tx: Tx) {
  holds = after.changes.all_changes(before.changes, (_, _, new_row) => {
    change = new_row else return true
    change.is_pending or change.at <= tx.now
  })

  kept = tx.keeps_rule("a change never takes effect before its time", holds)
  proved require kept
}

inline fn publish_together(before: State, after: State, edit tx: Tx) {
  holds = after.changes.all_changes(before.changes, ((form, _), _, new_row) => {
    change = new_row else return true
    change.is_pending or change.new_versions.all(id => {
      after.versions.get((form, id)) is some(version)
        and version.circulation.stage.has_been_published()
    })
  })

  kept = tx.keeps_rule("a change that has taken effect has published all its versions", holds)
  proved require kept
}

// The releases that have been added, edited or removed, or have had that done to a part. A part's
// taking effect doesn't count, so that a download never has to read the other forms' parts.
fn edited_releases(before: State, after: State) -> Set<Text> {
  var ids = Set<Text>()
  edited_rows.for_each(before.releases, after.releases, (id, _, _) => ids.add(id))
  edited_rows.for_each(before.changes, after.changes, (_, old_row, new_row) => {
    if old_row is some(earlier) and new_row is some(later) and later.is_applied(earlier) { return }

    if old_row?.release is some(id) { ids.add(id) }
    if new_row?.release is some(id) { ids.add(id) }
  })

  ids
}

fn keep_releases_at_one_time(after: State, edited: Set<Text>, edit tx: Tx) {
  holds = edited.all(id => after.parts_of(id).all(part => after.releases.get(id)?.at == part.at))
  tx.guard_rule("a release's parts all have its time", holds)
}

// Or a part that's due could be put off, after another had taken effect.
fn fix_releases_once_due(before: State, edited: Set<Text>, edit tx: Tx) {
  holds = edited.all(id => before.is_release_pending(id, tx.now))
  tx.guard_rule("a release is fixed once any part is due", holds)
}

fn keep_releases_within_limits(after: State, edited: Set<Text>, edit tx: Tx) {
  holds = edited.all(id => not after.releases.has(id) or after.is_release_within_limits(id))
  tx.guard_rule("a release has one part in each of its forms, and is within its limits", holds)
}

fn State.is_release_within_limits(self, id: Str) -> Bool {
  forms = @forms_in(id)
  1 <= forms.size <= max_release_forms
    and Set.of(forms).size == forms.size
    and @parts_of(id).sum(part => part.files.size) <= max_release_files
}

inline fn never_serve_withdrawn(before: State, after: State, edit tx: Tx) {
  holds = after.changes.all_changes(before.changes, ((form, _), old_row, new_row) => {
    change = new_row else return true
    is_new_withdrawal = change.withdrawal_reason is not none and old_row?.withdrawal_reason is none
    not is_new_withdrawal
      or (not change.is_pending
        and change.files.all(file => after.current_version(form, file) is none))
  })

  kept = tx.keeps_rule("a withdrawal leaves none of its files being served", holds)
  proved require kept
}

inline fn only_clear_ended_versions(before: State, after: State, edit tx: Tx) {
  holds = after.versions.all_changes(before.versions, (_, old_row, new_row) => {
    later = new_row else return true
    later.circulation.promises.all((holder, promise) => {
      promise.cleared_at is none
        or (old_row is some(earlier) and earlier.circulation.promises.get(holder) == promise)
        or (holder is :cache(id)
          and after.caches.has(id)
          and later.circulation.stage.has_ended()
          and promise.cleared_at == tx.now)
    })
  })

  kept =
    tx.keeps_rule("only a registered cache is cleared, of an ended version, and as of now", holds)
  proved require kept
}

// A rule can't see which cache and change were named. For that, see `clearings.record_clearing`.
fn clear_one_at_a_time(before: State, after: State, edit tx: Tx) {
  holds = after.is_one_clearing(cleared_between(before, after))
  tx.guard_rule(
    "a clearing is of one cache, and of one change's or one release's old versions",
    holds,
  )
}

data ClearedPromise { form: Text, version_id: Text, holder: Holder }

fn cleared_between(before: State, after: State) -> List<ClearedPromise> {
  var cleared = List<ClearedPromise>()
  edited_rows.for_each(before.versions, after.versions, ((form, version_id), old_row, new_row) => {
    later = new_row else return
    for holder, promise in later.circulation.promises {
      if promise.cleared_at is not none and old_row?.circulation.promises.get(holder) != promise {
        cleared.push(ClearedPromise { form, version_id, holder })
      }
    }
  })

  cleared
}

fn State.is_one_clearing(self, cleared: [ClearedPromise]) -> Bool {
  first = cleared.first() else return true
  if cleared.any(other => other.holder != first.holder) { return false }

  var ids_by_form = Map<Text, Set<Text>>()
  for promise in cleared {
    ids_by_form.get_or_insert(promise.form, Set()).add(promise.version_id)
  }

  for row in @changes.all().under(first.form).reversed() {
    change = row.value()
    if not change.has_ended_all(ids_by_form[first.form]) { continue }
    if ids_by_form.size == 1 { return true }

    part_ids = Map.of_pairs(@part_keys(change.release else continue))
    if ids_by_form.all((form, ids) => {
      part_ids.get(form) is some(id)
        and @changes.get((form, id)) is some(part)
        and part.has_ended_all(ids)
    }) {
      return true
    }
  }

  false
}

fn Change.has_ended_all(self, version_ids: Set<Text>) -> Bool {
  not @is_pending and Set.of(@old_versions).has_all(version_ids)
}

// Data from when the limits were higher may be over them, and can still be edited.
inline fn add_nothing_past_limits(before: State, after: State, edit tx: Tx) {
  holds = after.caches.size() <= max(max_caches, before.caches.size())
    and after.versions.all_changes(before.versions, ((form, _), old_row, _) => {
      old_row is not none or after.versions.count_under(form) <= max_versions
    })

  kept = tx.keeps_rule("no cache or version is added past its limit", holds)
  proved require kept
}

fn only_let_editors_edit(before: State, after: State, edit tx: Tx) {
  is_editor = tx.user_id != ""  // Only editors can sign in.
  holds = is_editor or only_follows_schedule(before, after, tx.now)
  tx.guard_rule("only editors publish, withdraw or clear anything", holds)
}

// All that anyone's download may do, which is to take a promise or apply a change that's due.
fn only_follows_schedule(before: State, after: State, now: Moment) -> Bool {
  after.forms.all_changes(before.forms, (_, _, _) => false)
    and after.chunks.all_changes(before.chunks, (_, _, _) => false)
    and after.caches.all_changes(before.caches, (_, _, _) => false)
    and after.releases.all_changes(before.releases, (_, _, _) => false)
    and after.versions.all_changes(before.versions, (_, old_row, new_row) => {
      old_row is some(earlier)
        and new_row is some(later)
        and earlier.circulation.stage is :scheduled | :current
        and later.circulation.promises.all((_, promise) => promise.cleared_at is none)
        and later.circulation.stage is :current | :replaced
    })
    and after.changes.all_changes(before.changes, (_, old_row, new_row) => {
      old_row is some(earlier)
        and new_row is some(later)
        and earlier.at <= now
        and later.is_applied(earlier)
    })
}

// A version only starts or stops being served through a change that takes effect at the same time.
// So a form can't go ahead of the sheets that are scheduled with it.
pub spec fn only_changes_move_versions(before: State, after: State) -> Bool {
  every key: (Text, Text) {
    if after.versions.row(key) is some(later)
        and later.circulation.stage.has_been_published()
        and before.versions.row(key)?.circulation.stage != later.circulation.stage {
      any id: Text {
        after.changes.row((key.0, id)) is some(change)
          and not change.is_pending
          and before.changes.row((key.0, id))?.is_pending != false
          and if later.circulation.stage is :current {
            change.new_versions.has(key.1)
          } else {
            change.files.has(later.file)
          }
      }
    }
  }
}

// Each change that has taken effect in this save accounts for its old versions.
spec fn changes_account_for_old_versions(before: State, after: State) -> Bool {
  every key: (Text, Text) {
    if after.changes.row(key) is some(change)
        and not change.is_pending
        and before.changes.row(key) != change {
      accounts_for_old_versions(before, after, key.0, change)
    }
  }
}

// Of the versions that the change's files had `before`, none is still served, and the change has
// noted each that a cache may hold.
pub spec fn accounts_for_old_versions(
  before: State,
  after: State,
  form: Str,
  change: Change,
) -> Bool {
  every id: Text {
    if before.versions.row((form, id)) is some(earlier) and change.files.has(earlier.file) {
      (earlier.circulation.stage is not :current
          or (after.versions.row((form, id)) is some(later)
            and later.circulation.stage.has_ended()))
        and (change.old_versions.has(id) or not earlier.circulation.may_be_held_after(change.at))
    }
  }
}
