// Recording a promise in its version's row.
import ./circulation { Circulation, Holder, Promise }
import ./reuse { Grant }
import ./state { max_caches, State }

// Promises the holder as long a period as the form allows `now`, unless it already has one that
// long.
pub fn promise(edit state: State, form: Str, id: Str, holder: Holder, now: Moment) -> Grant {
  claim if succeeds {
    state.versions.row((form, id)) is some(saved)
      and saved.circulation.has_promised(result.holder, result.until)
  }

  claim if succeeds { result.holder == holder }

  // It makes no other new promise.
  claim if succeeds
      and state.versions.row((form, id)) is some(saved)
      and (old state).versions.row((form, id)) is some(earlier) {
    every other, kept in saved.circulation.promises {
      earlier.circulation.has_promised(other, kept.until)
        or (other is :removed_caches
          and state.was_promised_to_removed(earlier.circulation, kept.until))
        or (other == holder and kept.until == result.until)
    }
  }

  // `State.rules` only sees a promise that's longer than the saved one. This covers the others too.
  claim every change_id: Text {
    if succeeds and state.changes.row((form, change_id)) is some(change) and change.is_pending {
      result.until <= change.at
    }
  }

  reuse_seconds = state.form(form).reuse_seconds
  until = reuse.promised_until(now, reuse_seconds, state.pending_changes(form))
  var version = state.version(form, id)
  if not version.circulation.has_promised(holder, until) {
    merge_removed_caches(edit version.circulation, state)
    version.circulation.promise(holder, until)
    state.versions.put((form, id), version)
  }

  Grant { holder, until, reuse_seconds }
}

// Otherwise a version's row would grow with every cache that has come and gone, and `max_caches`
// wouldn't bound it. Removing a cache doesn't do this, as that could take too large a save.
fn merge_removed_caches(edit life: Circulation, state: State) {
  claim only_merged(life, old life, state)

  if life.promises.size <= max_caches + 1 { return }  // The public has one too.
  for holder in life.promises.keys() {
    invariant only_merged(life, old life, state)

    if holder is :cache(id) and state.is_removed(holder) { life.merge_removed(id) }
  }
}

// Every promise is as it was, except that `removed_caches` may have taken over a removed cache's.
spec fn only_merged(after: Circulation, before: Circulation, state: State) -> Bool {
  after.stage == before.stage
    and (every holder: Holder {
      holder is :removed_caches
        or after.promises.get(holder) == before.promises.get(holder)
        or (state.is_removed(holder)
          and after.promises.get(holder) is none
          and before.promises.get(holder) is some(promise)
          and after.has_promised(:removed_caches, promise.until))
    })
    and (after.promises.get(:removed_caches) == before.promises.get(:removed_caches)
      or (after.promises.get(:removed_caches) is some(merged)
        and not before.has_promised(:removed_caches, merged.until)
        and any holder, promise in before.promises {
          state.is_removed(holder) and merged == Promise { until: promise.until }
        }))
}
