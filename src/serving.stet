// Which version of a file to serve, even while the changes that are due haven't been saved.
import ./state { Name, State, Version }

// The version that would be current once the changes that are due were applied, and its id.
pub fn version_to_serve(state: State, form: Str, file: Name, now: Moment) -> (Text, Version)? {
  claim (result is not none)
    == (state.serves(form, file) or is_replacement_due(state, form, file, now))
  claim if result is some((id, version)) {
    state.versions.row((form, id)) is some(saved)
      and version.is_same_upload(saved)
      and is_to_be_served(state, form, file, id, now)
  }

  id = due_replacement(state, form, file, now) else return state.current_version(form, file)
  version = state.versions.get((form, id)) else panic("a version is never removed")
  if version.file != file or version.circulation.stage is not :scheduled {
    panic("a pending change's versions are scheduled, and in the order of its files")
  }

  (id, version)
}

// The id of the file's version in the last change that's due to replace it.
pub fn due_replacement(state: State, form: Str, file: Name, now: Moment) -> Text? {
  claim (result is not none) == is_replacement_due(state, form, file, now)
  claim if result is some(id) { is_in_last_due(state, form, file, id, now) }

  var last: (Text, Moment)? = none
  due = state.due_changes(form, now)
  for done, (change_id, at) in due {
    invariant every i in 0..done {
      due_at(state, form, due[i].0, file, now) is none
        or (last is some((_, last_at)) and due[i].1 <= last_at)
    }

    invariant if last is some((id, last_at)) { is_due_in(state, form, file, id, last_at, now) }

    found = state.changes.read((form, change_id), change => change.version_of(file))
      else panic("it was just listed")
    if found is some(id) and (last?.1 else at) <= at { last = (id, at) }
  }

  last?.0
}

pub spec fn is_replacement_due(state: State, form: Str, file: Name, now: Moment) -> Bool {
  any id: Text { due_at(state, form, id, file, now) is not none }
}

// The version is published by the last change that's due to replace the file, or else is current.
pub spec fn is_to_be_served(state: State, form: Str, file: Name, id: Str, now: Moment) -> Bool {
  state.versions.row((form, id)) is some(version)
    and version.file == file
    and if is_replacement_due(state, form, file, now) {
      version.circulation.stage is :scheduled and is_in_last_due(state, form, file, id, now)
    } else {
      version.circulation.stage is :current
    }
}

spec fn is_in_last_due(state: State, form: Str, file: Name, id: Str, now: Moment) -> Bool {
  any last_at: Moment {
    is_due_in(state, form, file, id, last_at, now) and every other: Text {
      if due_at(state, form, other, file, now) is some(at) { at <= last_at }
    }
  }
}

// The version is in a change that has been due to replace the file since `at`.
spec fn is_due_in(state: State, form: Str, file: Name, id: Str, at: Moment, now: Moment) -> Bool {
  any change_id: Text {
    due_at(state, form, change_id, file, now) == at
      and state.changes.row((form, change_id)) is some(change)
      and change.new_versions.has(id)
  }
}

// The change's time, if it's due to replace that file.
spec fn due_at(state: State, form: Str, id: Str, file: Name, now: Moment) -> Moment? {
  change = try state.changes.row((form, id))
  if change.is_due(now) and change.files.has(file) { change.at } else { none }
}
