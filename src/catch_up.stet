// Saving the changes that have fallen due, for a request that's answered even if that fails.
import error
import tasks
import server/http { SignedIn }
import server/rate
import server/rules
import server/saved_state
import server/slots
import ./schedule
import ./state { database, State }

// Answers an editor's question, whose only edit is to apply the changes that are due. Those have
// room set aside in memory, but the disk may be full, or an earlier program may have scheduled
// them.
pub fn answer<T: Copy + Owned>(editor: SignedIn<Text>, question: saved_state.Edit<State, T>) -> T {
  database.change(editor, question) catch error.Error { status: 507, .. } {
    database.change(editor, (state, tx) => {
      tx.rollback()
      question(edit state, edit tx)
    })
  }
}

// A transaction's time is in whole milliseconds, and a change's needn't be. So if one of the form's
// has only just fallen due, this waits until a transaction would see that.
pub fn wait_for_store_clock(form: Str) {
  now = Clock.now()
  if database.state().due_changes(form, now).any(((_, at)) => at > now.round_down(1ms)) {
    _ = tasks.sleep(1ms)
  }
}

const tries = rate.Rate { name: "due changes", n: 1, per: 10s }

// Saves the form's changes that have been due `since` then, if it can, so that downloads can be
// promised again. Every form's saves wait while it tries, and anyone can ask for a download. So one
// tries while the rest wait for it, and after a failure none does for a while.
pub fn try_saving(form: Str, since: Moment) {
  _ = slots.run_when_free("due changes of {form}", () => 1, 10s, () => {
    if not rate.spend(tries, "{form} {since}", 1) { return }

    // The others depend on it even if this downloader hangs up. It's isolated because it may need
    // more memory than a full store has left, and that would end the request.
    tasks.uncanceled(10s, () => tasks.isolated(() => save(form))) catch e {
      Log.line("a download couldn't save the changes that are due: {e}")
    }
  })
}

fn save(form: Str) {
  database.change(rules.no_caller(), (state, tx) => {
    claim state.is_up_to_date(form, tx.now)

    schedule.apply_due_changes(edit state, form, tx.now)
  })
}
