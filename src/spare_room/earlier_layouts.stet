// What's only here because earlier programs laid padding out in two other ways. Their data is used
// as it is, since converting it would take memory that a full store doesn't have.
part of spare_room

// The first layout had a single piece for each form, under the form's name. So that such a piece
// still counts, that's the key of every owner's piece 0.
fn single_piece_key(owner: Str) -> Str { owner }

// The second pooled the room for a form's pending changes with the form's own. A refill moves it to
// the changes, but a full store can't be refilled. So it's also given up here, once the last of
// them is settled. In today's layout a form never has more than it needs, and this does nothing.
fn give_up_pooled_room(edit state: State, form: Str) {
  needed = pieces_to_withdraw(state, form)
  if pieces_kept(state, form) > needed and state.changes.count_by(it => it.pending, form) == 0 {
    set_pieces(edit state, form, needed)
  }
}
