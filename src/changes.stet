// The editors' routes for changing what's served.
import error
import json { Json }
import server/http { Request, Response, SignedIn }
import server/verbs { Verbs }
import ./schedule { Timing }
import ./state { Change, database, Name }

pub fn add_routes(edit router: http.Router<Text>) {
  router.write("POST /forms/:form/changes", add_change)
}

data ChangeView is Json { id: Text, at: Moment, files: List<Name>, new_versions: List<Text> }

fn view(id: Str, change: Change) -> ChangeView {
  ChangeView { id, at: change.at, files: change.files, new_versions: change.new_versions }
}

fn timing_of(at: Moment?, immediately: Bool) -> Timing {
  match (at, immediately) {
    (some(time), false) => :at(time)
    (none, true) => :immediately
    else => fail error.bad_request("give either `at` or `immediately`")
  }
}

type VersionIds = List<Text> where not it.is_empty(), "can't be empty"
data NewChange is Json { versions: VersionIds, at: Moment?, immediately: Bool = false }

fn add_change(editor: SignedIn<Text>, request: Request, form: Name, new: NewChange) -> Response {
  timing = timing_of(new.at, new.immediately)
  database.write(request, editor, (state, tx) => {
    id = tx.new_id()
    schedule.add_change(edit state, form, id, new.versions, timing, tx.now)
    http.json_of(201, view(id, state.change(form, id)))
  })
}
