import ./state { blank_version, Change, Form }

// test/full_store_withdrawals.py shows that the room is enough, and that the server refills it.

// Makes an edit as a save would, and returns how many pieces of padding w4 and its change have.
fn pieces_after(edit state: State, make_edit: fn(edit State)) -> (Int, Int) {
  before = copy state
  make_edit(edit state)
  keep_up(before, edit state)
  (pieces_kept(state, "w4"), pieces_kept(state, owner_of_change("w4", "1")))
}

fn add_forms(edit state: State) {
  for form in ["w4", "w40"] { state.forms.put(form, Form { reuse_seconds: 60 }) }
}

fn add_drafts(edit state: State) {
  for i in 0..160 { state.versions.put(("w4", "{i}"), blank_version()) }
}

fn schedule_at(edit state: State, second: Int) {
  at = Moment.epoch() + 1s * second
  state.changes.put(("w4", "1"), Change { at, files: ["form.pdf"], new_versions: ["1"] })
}

fn take_effect(edit state: State) {
  _ = state.changes.update(("w4", "1"), change => { change.is_pending = false })
}

test "a form's room grows with its versions and pending changes, and shrinks again" {
  var state = State {}
  expect pieces_after(edit state, add_forms) == (1, 0)
  expect pieces_after(edit state, add_drafts) == (32, 0)
  expect pieces_after(edit state, each => schedule_at(edit each, 1)) == (32, 11)
  expect not lacks_room(state, "w4") and pieces_kept(state, "w40") == 1

  is_canceled = each(false, true)
  left = pieces_after(edit state, edited => {
    if is_canceled { edited.changes.remove(("w4", "1")) } else { take_effect(edit edited) }
  })

  expect left == (32, 0)
}

fn with_pending_change() -> State {
  var state = State {}
  _ = pieces_after(edit state, each => {
    add_forms(edit each)
    add_drafts(edit each)
    schedule_at(edit each, 1)
  })

  state
}

test "a form lacks room once it's spent, and moving its change doesn't wait for a refill" {
  var state = with_pending_change()
  expect pieces_after(edit state, each => spend(edit each, ["w4", "unknown"])) == (0, 11)
  expect lacks_room(state, "w4") and not lacks_room(state, "w40")
  expect pieces_after(edit state, each => schedule_at(edit each, 2)) == (0, 11)

  set_aside(edit state, "w4")
  expect not lacks_room(state, "w4")
}

test "the room that an earlier program kept for a change is moved by a refill, or else given up" {
  var state = with_pending_change()
  set_pieces(edit state, "w4", 42)
  set_pieces(edit state, owner_of_change("w4", "1"), 0)
  expect lacks_room(state, "w4")

  if each(false, true) {
    expect pieces_after(edit state, edited => set_aside(edit edited, "w4")) == (32, 11)
  }

  expect pieces_after(edit state, take_effect) == (32, 0)
}

test "the single piece that the first layout kept under a form's name still counts, and is spent" {
  var state = State {}
  state.spare_room.put("w4", Padding { bytes: [0] })
  expect pieces_kept(state, "w4") == 1
  spend(edit state, ["w4"])
  expect state.spare_room.size() == 0
}
