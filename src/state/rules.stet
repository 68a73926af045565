// The rules that every save has to follow, whichever route makes it.
part of state

pub State is saved_state.Stored {
  fn add_to_change(before: State, edit after: State, edit _tx: Tx) {
    room.keep_up(before, edit after)
  }

  fn rules(before: State, after: State, edit tx: Tx) {
    // A new table won't compile until it's listed here.
    State {
      forms,
      versions,
      changes,
      chunks,
      caches,
      releases,
      spare_room: _,
      caches_ever_registered: _,
    } = after

    // A version's id is its ETag, so a 304 is only true if the id always means the same bytes.
    as_uploaded = chunks.all_old_rows(before.chunks, _ => false)
      and versions.all_changes(before.versions, (_, old_row, new_row) => {
        earlier = old_row else return true
        later = new_row else return false
        later.is_same_upload(earlier)
      })

    kept_as_uploaded = tx.keeps_rule("a version stays as it was uploaded", as_uploaded)
    proved require kept_as_uploaded

    never_served_again = versions.all_changes(before.versions, (_, old_row, new_row) => {
      earlier = old_row else return true
      later = new_row else return false
      not earlier.circulation.stage.has_ended()
        or later.circulation.stage == earlier.circulation.stage
    })

    kept_never_served_again =
      tx.keeps_rule("a version that has ended is never served again", never_served_again)
    proved require kept_never_served_again

    // Going back to a draft would take it off the site with no change, and so with no report.
    never_unpublished = versions.all_changes(before.versions, (_, old_row, new_row) => {
      old_row?.circulation.stage != :current
        or (new_row is some(later) and later.circulation.stage.has_been_published())
    })

    kept_never_unpublished =
      tx.keeps_rule("a version that's served never becomes a draft again", never_unpublished)
    proved require kept_never_unpublished

    stop_at_changes = versions.all_changes(before.versions, ((form, _), old_row, new_row) => {
      later = new_row else return true
      later.circulation.promises.all((holder, promise) => {
        (old_row is some(earlier) and earlier.circulation.has_promised(holder, promise.until))
          or (holder is :removed_caches
            and old_row is some(earlier)
            and after.was_promised_to_removed(earlier.circulation, promise.until))
          or (later.circulation.stage is :current
            and after.pending_changes(form).all(change => promise.until <= change.at))
      })
    })

    kept_stop_at_changes = tx.keeps_rule(
      "a new promise is for a current version, and ends by the next change",
      stop_at_changes,
    )
    proved require kept_stop_at_changes

    never_forgotten = versions.all_changes(before.versions, (_, old_row, new_row) => {
      earlier = old_row else return true
      later = new_row else return false
      earlier.circulation.promises.all((holder, promise) => {
        later.circulation.has_promised(holder, promise.until)
          or (after.is_removed(holder)
            and later.circulation.has_promised(:removed_caches, promise.until))
      })
    })

    kept_never_forgotten =
      tx.keeps_rule("a promise is never forgotten or shortened", never_forgotten)
    proved require kept_never_forgotten

    // Its report is worked out from these fields each time that an editor asks for it.
    stays_in_effect = changes.all_old_rows(before.changes, change => change.is_pending)
    kept_stays_in_effect =
      tx.keeps_rule("a change that has taken effect is never edited or removed", stays_in_effect)
    proved require kept_stays_in_effect

    never_early = changes.all_changes(before.changes, (_, _, new_row) => {
      change = new_row else return true
      change.is_pending or change.at <= tx.now
    })

    kept_never_early = tx.keeps_rule("a change never takes effect before its time", never_early)
    proved require kept_never_early

    changed_together = changes.all_changes(before.changes, ((form, _), _, new_row) => {
      change = new_row else return true
      change.is_pending or change.new_versions.all(id => {
        versions.get((form, id)) is some(version) and version.circulation.stage.has_been_published()
      })
    })

    kept_changed_together = tx.keeps_rule(
      "a change that has taken effect has published all its versions",
      changed_together,
    )
    proved require kept_changed_together

    edited = edited_releases(before, after)
    at_one_time = edited.all(id => {
      after.parts_of(id).all(part => releases.get(id)?.at == part.at)
    })

    tx.guard_rule("a release's parts all have its time", at_one_time)
    if not tx.skips_proof {
      proved require if before.has_one_time_per_release() { after.has_one_time_per_release() }
    }

    // Or a part that's due could be put off, after another had taken effect.
    tx.guard_rule(
      "a release is fixed once any part is due",
      edited.all(id => before.is_release_pending(id, tx.now)),
    )

    tx.guard_rule(
      "a release has one part in each of its forms, and is within its limits",
      edited.all(id => not releases.has(id) or after.is_release_within_limits(id)),
    )

    // These are only proved. Checking them at each save would take a second search of the versions.
    if not tx.skips_proof {
      proved require only_changes_move_versions(before, after)
      proved require every key: (Text, Text) {
        if changes.row(key) is some(change)
            and not change.is_pending
            and before.changes.row(key) != change {
          accounts_for_old_versions(before, after, key.0, change)
        }
      }
    }

    none_served = changes.all_changes(before.changes, ((form, _), old_row, new_row) => {
      change = new_row else return true
      is_new_withdrawal =
        change.withdrawal_reason is not none and old_row?.withdrawal_reason is none
      not is_new_withdrawal
        or (not change.is_pending
          and change.files.all(file => after.current_version(form, file) is none))
    })

    kept_none_served =
      tx.keeps_rule("a withdrawal leaves none of its files being served", none_served)
    proved require kept_none_served

    rightly_cleared = versions.all_changes(before.versions, (_, old_row, new_row) => {
      later = new_row else return true
      later.circulation.promises.all((holder, promise) => {
        promise.cleared_at is none
          or (old_row is some(earlier) and earlier.circulation.promises.get(holder) == promise)
          or (holder is :cache(id)
            and caches.has(id)
            and later.circulation.stage.has_ended()
            and promise.cleared_at == tx.now)
      })
    })

    kept_rightly_cleared = tx.keeps_rule(
      "only a registered cache is cleared, of an ended version, and as of now",
      rightly_cleared,
    )
    proved require kept_rightly_cleared

    // A rule can't see which cache and change were named. For that, see
    // `clearings.record_clearing`.
    tx.guard_rule(
      "a clearing is of one cache, and of one change's or one release's old versions",
      after.is_one_clearing(cleared_between(before, after)),
    )

    // Data from when the limits were higher may be over them, and can still be edited.
    within_limits = caches.size() <= max(max_caches, before.caches.size())
      and versions.all_changes(before.versions, ((form, _), old_row, _) => {
        old_row is not none or versions.count_under(form) <= max_versions
      })

    kept_within_limits = tx.keeps_rule("no cache or version is added past its limit", within_limits)
    proved require kept_within_limits

    // Only editors can sign in. Anyone's download may apply a change that's due.
    is_editor = tx.user_id != ""
    only_follows_schedule = forms.all_changes(before.forms, (_, _, _) => false)
      and chunks.all_changes(before.chunks, (_, _, _) => false)
      and caches.all_changes(before.caches, (_, _, _) => false)
      and releases.all_changes(before.releases, (_, _, _) => false)
      and versions.all_changes(before.versions, (_, old_row, new_row) => {
        old_row is some(earlier)
          and new_row is some(later)
          and earlier.circulation.stage is :scheduled | :current
          and later.circulation.promises.all((_, promise) => promise.cleared_at is none)
          and later.circulation.stage is :current | :replaced
      })
      and changes.all_changes(before.changes, (_, old_row, new_row) => {
        old_row is some(earlier)
          and new_row is some(later)
          and earlier.at <= tx.now
          and later.is_applied(earlier)
      })

    tx.guard_rule(
      "only editors publish, withdraw or clear anything",
      is_editor or only_follows_schedule,
    )
  }
}

// Of the versions that the change's files had `before`, none is still served, and the change has
// noted each that a cache may hold.
pub spec fn accounts_for_old_versions(
  before: State,
  after: State,
  form: Str,
  change: Change,
) -> Bool {
  every id: Text {
    if before.versions.row((form, id)) is some(earlier) and change.files.has(earlier.file) {
      (earlier.circulation.stage is not :current
          or (after.versions.row((form, id)) is some(later)
            and later.circulation.stage.has_ended()))
        and (change.old_versions.has(id) or not earlier.circulation.may_be_held_after(change.at))
    }
  }
}

// A version only starts or stops being served through a change that takes effect at the same time.
// So a form can't go ahead of the sheets that are scheduled with it.
pub spec fn only_changes_move_versions(before: State, after: State) -> Bool {
  every key: (Text, Text) {
    if after.versions.row(key) is some(later)
        and later.circulation.stage.has_been_published()
        and before.versions.row(key)?.circulation.stage != later.circulation.stage {
      any id: Text {
        after.changes.row((key.0, id)) is some(change)
          and not change.is_pending
          and before.changes.row((key.0, id))?.is_pending != false
          and if later.circulation.stage is :current {
            change.new_versions.has(key.1)
          } else {
            change.files.has(later.file)
          }
      }
    }
  }
}

// The releases that have been added, edited or removed, or have had that done to a part. A part's
// taking effect doesn't count, so that a download never has to read the other forms' parts.
fn edited_releases(before: State, after: State) -> Set<Text> {
  var ids = Set<Text>()
  _ = after.releases.all_changes(before.releases, (id, _, _) => {
    ids.add(id)
    true
  })

  _ = after.changes.all_changes(before.changes, (_, old_row, new_row) => {
    if old_row is some(earlier) and new_row is some(later) and later.is_applied(earlier) {
      return true
    }

    if old_row?.release is some(id) { ids.add(id) }
    if new_row?.release is some(id) { ids.add(id) }
    true
  })

  ids
}

fn State.is_release_within_limits(self, id: Str) -> Bool {
  forms = @forms_in(id)
  1 <= forms.size <= max_release_forms
    and Set.of(forms).size == forms.size
    and @parts_of(id).sum(part => part.files.size) <= max_release_files
}

data ClearedPromise { form: Text, version_id: Text, holder: Holder }

fn cleared_between(before: State, after: State) -> List<ClearedPromise> {
  var cleared = List<ClearedPromise>()
  _ = after.versions.all_changes(before.versions, ((form, version_id), old_row, new_row) => {
    later = new_row else return true
    for holder, promise in later.circulation.promises {
      if promise.cleared_at is not none and old_row?.circulation.promises.get(holder) != promise {
        cleared.push(ClearedPromise { form, version_id, holder })
      }
    }

    true
  })

  cleared
}

fn State.is_one_clearing(self, cleared: [ClearedPromise]) -> Bool {
  first = cleared.first() else return true
  if cleared.any(other => other.holder != first.holder) { return false }

  var ids_by_form = Map<Text, Set<Text>>()
  for promise in cleared {
    ids_by_form.get_or_insert(promise.form, Set()).add(promise.version_id)
  }

  for row in @changes.all().under(first.form).reversed() {
    change = row.value()
    if not change.has_ended_all(ids_by_form[first.form]) { continue }
    if ids_by_form.size == 1 { return true }

    part_ids = Map.of_pairs(@part_keys(change.release else continue))
    if ids_by_form.all((form, ids) => {
      part_ids.get(form) is some(id)
        and @changes.get((form, id)) is some(part)
        and part.has_ended_all(ids)
    }) {
      return true
    }
  }

  false
}

fn Change.has_ended_all(self, version_ids: Set<Text>) -> Bool {
  not @is_pending and Set.of(@old_versions).has_all(version_ids)
}
