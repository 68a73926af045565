// Room that's set aside so that a full store can still withdraw each form, and save each change
// that falls due.
//
// A full store only saves a change that adds about 1 KB more than it removes, even in an emergency.
// So each form keeps more padding than its withdrawal could add, and that takes the padding's
// place. Each pending change keeps its own in the same way, so that neither uses up the other's.
part spare_room/earlier_layouts

import error
import tasks
import server/http { Request, Response, SignedIn }
import server/rules
import server/saved_state
import ./edited_rows
import ./state { Change, database, Padding, State }

// Padding is kept in pieces, so that adding to it doesn't rewrite it.
const piece_bytes = 2048

// These are about twice what the store was measured to count. test/full_store_*.py try them.
const bytes_per_form = 4096  // for the longest reason, and the rest of the withdrawal's row
const bytes_per_file_name = 256
const bytes_per_version_id = 128
const bytes_per_served_file = 768  // for its entry in an index, which has the form's name twice

// Padding's owner is a form, or one of its pending changes. No name has a colon.
fn owner_of_change(form: Str, id: Str) -> Text { "{form}:{id}" }

// An owner's pieces are numbered from 0. No name has a slash.
fn key_of(owner: Str, number: Int) -> Text {
  if number == 0 { single_piece_key(owner) } else { "{owner}/{number}" }
}

fn pieces_kept(state: State, owner: Str) -> Int {
  if state.spare_room.has(single_piece_key(owner)) {
    1 + state.spare_room.count_prefix("{owner}/")
  } else {
    0
  }
}

fn set_pieces(edit state: State, owner: Str, count: Int) {
  kept = pieces_kept(state, owner)
  for number in count..kept { state.spare_room.remove(key_of(owner, number)) }
  for number in kept..count {
    state.spare_room.put(key_of(owner, number), Padding { bytes: List.filled(piece_bytes, u8(0)) })
  }
}

// A withdrawal may list a file name and an id for each version.
fn pieces_to_withdraw(state: State, form: Str) -> Int {
  versions = state.versions.count_under(form)
  if versions == 0 { return 1 }  // There's nothing to withdraw yet.

  (bytes_per_form + versions * (bytes_per_file_name + bytes_per_version_id)).ceil_div(piece_bytes)
}

// A change may list every version of its files. Any of those files may be one that isn't being
// served by then, since it's new or has been withdrawn.
fn pieces_to_take_effect(state: State, form: Str, change: Change) -> Int {
  listed = change.files.sum(file => state.versions.count_by(it => it.file, (form, file)))
  (listed * bytes_per_version_id + change.files.size * bytes_per_served_file).ceil_div(piece_bytes)
}

// How many pieces the form and each of its pending changes need, by owner.
fn pieces_needed(state: State, form: Str) -> List<(Text, Int)> {
  var needs = state.changes
    .all_with_key(it => it.pending, form)
    .to_list()
    .map((((_, id), change)) => {
      (owner_of_change(form, id), pieces_to_take_effect(state, form, change))
    })

  needs.push((form, pieces_to_withdraw(state, form)))
  needs
}

// Gives the form and its pending changes as much padding as they need, and no more.
fn set_aside(edit state: State, form: Str) {
  for (owner, needed) in pieces_needed(state, form) { set_pieces(edit state, owner, needed) }
}

// Sets room aside in the same save as whatever calls for it: a new form, an upload, or drafts that
// are scheduled. A change that's only moved needs no more, so a full store doesn't refuse that. One
// that takes effect or is canceled gives its room up in that save.
pub fn keep_up(before: State, edit after: State) {
  var grown = Set<Text>(), settled = List<(Text, Text)>()
  edited_rows.for_each(before.forms, after.forms, (form, old_row, _) => {
    if old_row is none { grown.add(form) }
  })

  if after.versions.size() > before.versions.size() {
    edited_rows.for_each(before.versions, after.versions, ((form, _), _, _) => grown.add(form))
  }

  edited_rows.for_each(before.changes, after.changes, ((form, id), old_row, new_row) => {
    if old_row?.is_pending == true and new_row?.is_pending != true { settled.push((form, id)) }
    change = new_row else return
    if change.withdrawal_reason is none and old_row?.files != change.files { grown.add(form) }
  })

  for (form, id) in settled {
    set_pieces(edit after, owner_of_change(form, id), 0)
    give_up_pooled_room(edit after, form)
  }

  for form in grown { set_aside(edit after, form) }
}

// Saves a withdrawal of these forms. Their padding is only spent if the store refuses it otherwise,
// so that one made just before the store fills leaves them ready for another.
pub fn save_withdrawal(
  request: Request,
  editor: SignedIn<Text>,
  forms: [Text],
  withdraw: saved_state.Edit<State, Response>,
) -> Response {
  database.write(request, editor, (state, tx) => {
    tx.allow_when_full()  // It's an emergency.
    withdraw(edit state, edit tx)
  }) catch error.Error { status: 507, .. } {
    database.write(request, editor, (state, tx) => {
      tx.allow_when_full()
      spend(edit state, forms)
      withdraw(edit state, edit tx)
    })
  }
}

fn spend(edit state: State, forms: [Text]) {
  for form in forms { set_pieces(edit state, form, 0) }
}

// Sets room aside for each form that has spent its own, or that an earlier program saved. If the
// store is full, this fails and is started again later.
pub fn keep_refilled() {
  while not tasks.is_canceled() {
    var last = ""
    loop {
      [form] = database.state().forms.all().after(last).limit(1).keys() else break
      if lacks_room(database.state(), form) {
        database.change(rules.no_caller(), (state, _) => set_aside(edit state, form))
      }

      last = form
      _ = tasks.yield_now()
    }

    _ = tasks.sleep(1m)
  }
}

fn lacks_room(state: State, form: Str) -> Bool {
  pieces_needed(state, form).any(((owner, needed)) => pieces_kept(state, owner) < needed)
}
