// Recording that an editor has cleared a registered cache by hand.
import error
import ./circulation { Holder, Promise }
import ./schedule
import ./state { State }

// Records that the cache has been cleared of the change's old versions.
pub fn record_clearing(edit state: State, form: Str, id: Str, cache_id: Str, now: Moment) {
  claim state.is_up_to_date(form, now)

  claim if succeeds and (old state).is_up_to_date(form, now) {
    identical(state.changes, (old state).changes)
      and state.changes.row((form, id)) is some(change)
      and only_cleared(state, old state, form, change.old_versions, cache_id, now)
  }

  // It's accepted for any registered cache, once the change has taken effect.
  claim succeeds
    == (state.caches.row(cache_id) is not none
      and state.changes.row((form, id)) is some(change)
      and not change.is_pending)

  // It ends that cache's promises about those versions, as of now, and touches no other promise.
  claim every key: (Text, Text) {
    every holder: Holder {
      if succeeds and state.changes.row((form, id)) is some(change) {
        is_named = key.0 == form and change.old_versions.has(key.1) and holder == :cache(cache_id)
        if is_named
            and (old state).promise_to(holder, key) is some(promise)
            and promise.ends() > now {
          state.promise_to(holder, key) == Promise { until: promise.until, cleared_at: now }
        } else {
          state.promise_to(holder, key) == (old state).promise_to(holder, key)
        }
      }
    }
  }

  schedule.apply_due_changes(edit state, form, now)
  change = state.change(form, id)
  _ = state.cache(cache_id)
  if change.is_pending {
    fail error.conflict(
      "until the change, the cache would fetch the old version again",
      code: "too_early",
    )
  }

  spec up_to_date = state
  for done, old_id in change.old_versions {
    invariant only_cleared(state, up_to_date, form, change.old_versions[..done], cache_id, now)

    was_found =
      state.versions.update((form, old_id), version => version.circulation.clear(cache_id, now))
    if not was_found { panic("a version is never removed") }
  }
}

// The versions in `ids` have been cleared from the cache, and the rest are as they were.
spec fn only_cleared(
  after: State,
  before: State,
  form: Str,
  ids: [Text],
  cache_id: Str,
  now: Moment,
) -> Bool {
  every key: (Text, Text) {
    match (before.versions.row(key), after.versions.row(key)) {
      (some(earlier), some(later)) => if key.0 == form and ids.has(key.1) {
        later.is_same_upload(earlier)
          and later.circulation.stage.has_ended()
          and later.circulation.is_cleared(earlier.circulation, cache_id, now)
      } else {
        identical(later, earlier)
      }
      (none, none) => true
      else => false
    }
  }
}
