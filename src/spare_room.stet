// Room that's set aside for withdrawing many forms at once.
//
// A full store only saves a change that adds about 1 KB more than it removes, even in an emergency.
// That's enough to withdraw one form, but not several. So each form keeps some padding, and its
// part of a withdrawal takes that padding's place.
import tasks
import server/rules
import ./state { database, Padding, State }

// This is more than a full store would let the form's own withdrawal add.
const padding_bytes = 2048

pub fn set_aside(edit state: State, form: Str) {
  state.spare_room.put(form, Padding { bytes: List.filled(padding_bytes, u8(0)) })
}

pub fn spend(edit state: State, forms: [Text]) {
  for form in forms { state.spare_room.remove(form) }
}

// Sets room aside for each form that has spent its own, or that an earlier program saved. If the
// store is full, this fails and is started again later.
pub fn keep_refilled() {
  while not tasks.is_canceled() {
    for form in forms_without_room(database.state()) {
      database.change(rules.no_caller(), (state, _) => set_aside(edit state, form))
    }

    _ = tasks.sleep(1m)
  }
}

fn forms_without_room(state: State) -> List<Text> {
  if state.spare_room.size() == state.forms.size() { return [] }
  state.forms.all().keys().filter(form => not state.spare_room.has(form))
}
