// Saving the changes that have fallen due, for a request that's answered even if that fails.
import error
import server/http { SignedIn }
import server/saved_state
import ./state { database, State }

// Answers an editor's question, whose only edit is to apply the changes that are due. Those have
// room set aside in memory, but the disk may be full, or an earlier program may have scheduled
// them.
pub fn answer<T: Copy + Owned>(editor: SignedIn<Text>, question: saved_state.Edit<State, T>) -> T {
  database.change(editor, question) catch error.Error { status: 507, .. } {
    database.change(editor, (state, tx) => {
      tx.rollback()
      question(edit state, edit tx)
    })
  }
}
