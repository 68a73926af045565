// The editors' routes for changing or withdrawing several forms as one release.
import error
import json { Json }
import server/http { Request, Response, SignedIn }
import server/verbs { Verbs }
import ./catch_up
import ./changes { Clearing, max_list_bytes, NewTime, timing_of, VersionIds }
import ./forms { WantedPage }
import ./release_reports { ReleaseReport }
import ./release_schedule { NewPart, WithdrawnPart }
import ./spare_room
import ./state { database, Name, Remark, State }

pub fn add_routes(edit router: http.Router<Text>) {
  router.with(http.Options { max_body: max_list_bytes }, group => {
    group.write("POST /releases", add_release)
    group.write("POST /withdrawals", withdraw)
    group.write("PUT /releases/:id/forms/:form", put_part)
  })

  router.write("PATCH /releases/:id", move_release)
  router.write("DELETE /releases/:id", cancel_release)
  router.write("DELETE /releases/:id/forms/:form", cancel_part)
  router.write("POST /releases/:id/clearings", record_clearing)
  router.read("GET /releases", list_releases)

  // This is a write because it first applies any change that's due.
  router.write("GET /releases/:id", show_release)
}

// Refuses an empty list or a repeated form, given each form and whether its own list is empty.
fn check_lists(forms: [(Name, Bool)]) {
  error.check(not forms.is_empty(), "a release needs at least one form")
  var seen = Set<Name>()
  for (form, is_empty) in forms {
    if is_empty {
      fail release_schedule.naming(form, error.bad_request("its list can't be empty"))
    }

    if seen.has(form) {
      fail release_schedule.naming(form, error.bad_request("it's listed twice"))
    }

    seen.add(form)
  }
}

data FormDrafts { form: Name, versions: List<Text> }
data NewRelease is Json { forms: List<FormDrafts>, at: Moment?, immediately: Bool = false }

fn add_release(editor: SignedIn<Text>, request: Request, new: NewRelease) -> Response {
  timing = timing_of(new.at, new.immediately)
  check_lists(new.forms.map(listed => (listed.form, listed.versions.is_empty())))
  database.write(request, editor, (state, tx) => {
    id = tx.new_id()
    parts = new.forms.map(listed => NewPart {
      form: listed.form,
      id: tx.new_id(),
      versions: listed.versions,
    })

    release_schedule.add_release(edit state, id, parts, timing, tx.now)
    http.json_of(201, release_reports.report_on(state, id, tx.now))
  })
}

data FormFiles { form: Name, files: List<Name>? }
data Withdrawal is Json { reason: Remark, forms: List<FormFiles> }

fn withdraw(editor: SignedIn<Text>, request: Request, new: Withdrawal) -> Response {
  check_lists(new.forms.map(listed => (listed.form, listed.files?.size == 0)))
  forms = new.forms.map(listed => copy listed.form)
  spare_room.save_withdrawal(request, editor, forms, (state, tx) => {
    id = tx.new_id()
    parts = new.forms.map(listed => WithdrawnPart {
      form: listed.form,
      id: tx.new_id(),
      files: listed.files,
    })

    release_schedule.withdraw(edit state, id, parts, new.reason, tx.now)
    http.json_of(201, release_reports.report_on(state, id, tx.now))
  })
}

fn move_release(editor: SignedIn<Text>, request: Request, id: Str, new: NewTime) -> Response {
  timing = timing_of(new.at, new.immediately)
  database.write(request, editor, (state, tx) => {
    parts = release_schedule.cancel_release(edit state, id, tx.now)
    release_schedule.add_release(edit state, id, parts, timing, tx.now)
    http.json_of(200, release_reports.report_on(state, id, tx.now))
  })
}

fn cancel_release(editor: SignedIn<Text>, request: Request, id: Str) -> Response {
  database.write(request, editor, (state, tx) => {
    _ = release_schedule.cancel_release(edit state, id, tx.now)
    http.empty(204)
  })
}

data Drafts is Json { versions: VersionIds }

fn put_part(
  editor: SignedIn<Text>,
  request: Request,
  id: Str,
  form: Name,
  new: Drafts,
) -> Response {
  database.write(request, editor, (state, tx) => {
    part = NewPart { form, id: tx.new_id(), versions: new.versions }
    release_schedule.put_part(edit state, id, part, tx.now)
    http.json_of(200, catch_up_and_report(edit state, id, tx.now))
  })
}

fn cancel_part(editor: SignedIn<Text>, request: Request, id: Str, form: Name) -> Response {
  database.write(request, editor, (state, tx) => {
    release_schedule.cancel_part(edit state, id, form, tx.now)
    http.json_of(200, catch_up_and_report(edit state, id, tx.now))
  })
}

fn record_clearing(
  editor: SignedIn<Text>,
  request: Request,
  id: Str,
  clearing: Clearing,
) -> Response {
  claim before release_schedule.record_clearing(state, release, cache_id, _) {
    release == id and state.is_cache_named(cache_id, clearing.cache)
  }

  database.write(request, editor, (state, tx) => {
    tx.allow_when_full()  // It may follow an emergency.
    _ = state.release(id)
    release_schedule.bring_up_to_date(edit state, id, tx.now)
    cache_id = state.cache_id(clearing.cache)
    release_schedule.record_clearing(edit state, id, cache_id, tx.now)
    http.json_of(200, release_reports.report_on(state, id, tx.now))
  })
}

fn show_release(editor: SignedIn<Text>, id: Str) -> ReleaseReport {
  catch_up.answer(editor, (state, tx) => catch_up_and_report(edit state, id, tx.now))
}

fn catch_up_and_report(edit state: State, id: Str, now: Moment) -> ReleaseReport {
  release_schedule.bring_up_to_date(edit state, id, now)
  release_reports.report_on(state, id, now)
}

data ReleaseSummary is Json { id: Text, at: Moment, is_pending: Bool, forms: List<Text> }
data ReleasePage is Json { releases: List<ReleaseSummary>, next: Text? }

// This applies no change, since a page's releases may be too many for one save.
fn list_releases(_: SignedIn<Text>, request: Request, wanted: WantedPage) -> ReleasePage {
  now = Clock.now()
  database.read(request, state => {
    page = state.releases.all().reversed().page(wanted.from, wanted.limit, (id, release) => {
      is_pending = state.is_release_pending(id, now)
      ReleaseSummary { id, at: release.at, is_pending, forms: state.forms_in(id) }
    })

    ReleasePage { releases: page.items, next: page.next }
  })
}
