import ./state { Change, Form, Version }

// test/full_store.py shows that the room is enough, and that the server refills it.

// Makes an edit as a save would, and returns how many pieces of padding w4 then has.
fn pieces_after(edit state: State, make_edit: fn(edit State)) -> Int {
  before = copy state
  make_edit(edit state)
  keep_up(before, edit state)
  pieces_kept(state, "w4")
}

fn add_forms(edit state: State) {
  for form in ["w4", "w40"] { state.forms.put(form, Form { reuse_seconds: 60 }) }
}

fn add_drafts(edit state: State) {
  draft = Version { file: "form.pdf", media_type: "", size: 0, sha256: [0; 32] }
  for i in 0..160 { state.versions.put(("w4", "{i}"), draft) }
}

fn schedule_at(edit state: State, second: Int) {
  at = Moment.epoch() + 1s * second
  state.changes.put(("w4", "1"), Change { at, files: ["form.pdf"], new_versions: ["1"] })
}

test "a form's room grows with its versions and pending changes, and shrinks again" {
  var state = State {}
  expect pieces_after(edit state, add_forms) == 1
  expect pieces_after(edit state, add_drafts) == 32
  expect pieces_after(edit state, each => schedule_at(edit each, 1)) == 43
  expect not lacks_room(state, "w4") and pieces_kept(state, "w40") == 1

  state.changes.remove(("w4", "1"))
  set_aside(edit state, "w4")
  expect pieces_kept(state, "w4") == 32
}

test "a form lacks room once it's spent, and moving its change doesn't wait for a refill" {
  var state = State {}
  _ = pieces_after(edit state, each => {
    add_forms(edit each)
    add_drafts(edit each)
    schedule_at(edit each, 1)
  })

  expect pieces_after(edit state, each => spend(edit each, ["w4", "unknown"])) == 0
  expect lacks_room(state, "w4") and not lacks_room(state, "w40")
  expect pieces_after(edit state, each => schedule_at(edit each, 2)) == 0

  set_aside(edit state, "w4")
  expect not lacks_room(state, "w4")
}
