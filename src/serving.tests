import ./schedule
import ./state { blank_version, Form }
import ./withdrawals

type Slot = Int where 0 <= it <= 5
type File = a | b | c
type Edit = schedule(List<File>, Slot) | withdraw(File)
type Edits = List<Edit> where it.size <= 8

test "a download is offered the version that applying the changes that are due would serve" (
  edits: Edits,
  asked_at: Slot,
) {
  var state = State {}
  start = Moment.epoch()
  state.forms.put("w4", Form { reuse_seconds: 0 })
  for i, step in edits {
    match step {
      :schedule(files, slot) => {
        names = Set.of(files).keys().map(file => Name(file.name))
        for file in names { state.versions.put(("w4", "{i}{file}"), blank_version(file)) }
        ids = names.map(file => "{i}{file}")
        schedule.add_change(edit state, "w4", "{i}", ids, :at(start + 1s * slot), start) catch e {
          expect e.code == "same_time"
        }
      }
      :withdraw(file) => withdrawals.withdraw(
        edit state,
        "w4",
        "{i}",
        [Name(file.name)],
        "Wrong",
        start,
      ) catch e {
        expect e.status == 404
      }
    }
  }

  asked = start + 1s * asked_at
  offered = File.all.map(file => version_to_serve(state, "w4", Name(file.name), asked)?.0)
  schedule.apply_due_changes(edit state, "w4", asked)
  expect offered == File.all.map(file => state.current_version("w4", file.name)?.0)
}
