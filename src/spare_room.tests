import ./state { Form }

// test/full_store.py shows that the room is enough, and that the server refills it.
test "a form lacks room until it's set aside, and again once it's spent" {
  var state = State {}
  for form in ["w4", "w9"] { state.forms.put(form, Form { reuse_seconds: 60 }) }
  expect forms_without_room(state) == ["w4", "w9"]

  for form in ["w4", "w9"] { set_aside(edit state, form) }
  expect forms_without_room(state).is_empty()

  spend(edit state, ["w9", "unknown"])
  expect forms_without_room(state) == ["w9"]
}
