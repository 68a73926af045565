// The editors' routes for changing what's served.
import error
import json { Json }
import server/http { Request, Response, SignedIn }
import server/verbs { Verbs }
import ./catch_up
import ./clearings
import ./forms { WantedPage }
import ./reports { ChangeReport }
import ./schedule { Timing }
import ./spare_room
import ./state { database, Name, Remark, State }
import ./withdrawals

// Naming all of a full form's files takes over 200 KB, and more if the JSON is indented.
pub const max_list_bytes = 1 << 20

pub fn add_routes(edit router: http.Router<Text>) {
  router.with(http.Options { max_body: max_list_bytes }, group => {
    group.write("POST /forms/:form/changes", add_change)
    group.write("POST /forms/:form/withdrawals", withdraw)
  })

  router.write("PATCH /forms/:form/changes/:id", move_change)
  router.write("DELETE /forms/:form/changes/:id", cancel_change)
  router.write("POST /forms/:form/changes/:id/clearings", record_clearing)

  // These are writes because they first apply any change that's due.
  router.write("GET /forms/:form/changes", list_changes)
  router.write("GET /forms/:form/changes/:id", show_change)
}

pub fn timing_of(at: Moment?, immediately: Bool) -> Timing {
  match (at, immediately) {
    (some(time), false) => :at(time)
    (none, true) => :immediately
    (none, false) => :when_copies_expire
    (some(_), true) => fail error.bad_request("give `at` or `immediately`, and not both")
  }
}

pub type VersionIds = List<Text> where not it.is_empty(), "can't be empty"
data NewChange is Json { versions: VersionIds, at: Moment?, immediately: Bool = false }

fn add_change(editor: SignedIn<Text>, request: Request, form: Name, new: NewChange) -> Response {
  timing = timing_of(new.at, new.immediately)
  database.write(request, editor, (state, tx) => {
    id = tx.new_id()
    schedule.add_change(edit state, form, id, new.versions, timing, tx.now)
    http.json_of(201, reports.report_on(state, form, id, tx.now))
  })
}

pub data NewTime is Json { at: Moment?, immediately: Bool = false }

// An editor could cancel and schedule again, but a long promise might be made in between.
fn move_change(
  editor: SignedIn<Text>,
  request: Request,
  form: Name,
  id: Str,
  new: NewTime,
) -> Response {
  timing = timing_of(new.at, new.immediately)
  database.write(request, editor, (state, tx) => {
    drafts = schedule.cancel_change(edit state, form, id, tx.now)
    schedule.add_change(edit state, form, id, drafts, timing, tx.now)
    http.json_of(200, reports.report_on(state, form, id, tx.now))
  })
}

fn cancel_change(editor: SignedIn<Text>, request: Request, form: Name, id: Str) -> Response {
  database.write(request, editor, (state, tx) => {
    _ = schedule.cancel_change(edit state, form, id, tx.now)
    http.empty(204)
  })
}

type FileNames = List<Name> where not it.is_empty(), "can't be empty"
data Withdrawal is Json { reason: Remark, files: FileNames? }

fn withdraw(editor: SignedIn<Text>, request: Request, form: Name, new: Withdrawal) -> Response {
  spare_room.save_withdrawal(request, editor, [form], (state, tx) => {
    id = tx.new_id()
    http.json_of(201, withdraw_and_report(edit state, form, id, new, tx.now))
  })
}

fn withdraw_and_report(
  edit state: State,
  form: Str,
  id: Str,
  new: Withdrawal,
  now: Moment,
) -> ChangeReport {
  // The editor is never reassured too soon. This is about every version that those files have ever
  // been served as, whichever ones the code takes to be old.
  claim every version_id: Text {
    if succeeds
        and state.versions.row((form, version_id)) is some(version)
        and withdrawals.covers(new.files, version.file)
        and version.circulation.stage.has_been_published() {
      version.circulation.is_out_of_circulation(result.reaches_everyone_at)
        and (result.status is not :complete or version.circulation.is_out_of_circulation(now))
        and reports.lists_copies_of(result.caches_to_clear, state, form, version, now)
    }
  }

  // Nor does a withdrawn file come back without warning, whatever a pending change's time is.
  claim every version_id: Text {
    every pending_id: Text {
      if succeeds
          and state.versions.row((form, version_id)) is some(version)
          and withdrawals.covers(new.files, version.file)
          and version.circulation.stage.has_been_published()
          and state.changes.row((form, pending_id)) is some(pending)
          and pending.is_pending
          and pending.files.has(version.file) {
        any entry in result.later_changes { entry.id == pending_id }
      }
    }
  }

  withdrawals.withdraw(edit state, form, id, new.files, new.reason, now)
  reports.report_on(state, form, id, now)
}

pub data Clearing is Json { cache: Name }

fn record_clearing(
  editor: SignedIn<Text>,
  request: Request,
  form: Name,
  id: Str,
  clearing: Clearing,
) -> Response {
  claim before clearings.record_clearing(state, cleared_form, change_id, cache_id, _) {
    cleared_form == form and change_id == id and state.is_cache_named(cache_id, clearing.cache)
  }

  database.write(request, editor, (state, tx) => {
    tx.allow_when_full()  // It may follow an emergency.
    _ = state.change(form, id)
    cache_id = state.cache_id(clearing.cache)
    clearings.record_clearing(edit state, form, id, cache_id, tx.now)
    http.json_of(200, reports.report_on(state, form, id, tx.now))
  })
}

fn show_change(editor: SignedIn<Text>, form: Name, id: Str) -> ChangeReport {
  catch_up.answer(editor, (state, tx) => {
    schedule.apply_due_changes(edit state, form, tx.now)
    reports.report_on(state, form, id, tx.now)
  })
}

data ChangeSummary is Json {
  id: Text,
  at: Moment,
  files: List<Name>,
  is_pending: Bool,
  release: Text?,
}

data ChangePage is Json { changes: List<ChangeSummary>, next: Text? }

fn list_changes(editor: SignedIn<Text>, form: Name, wanted: WantedPage) -> ChangePage {
  catch_up.answer(editor, (state, tx) => {
    _ = state.form(form)
    schedule.apply_due_changes(edit state, form, tx.now)
    newest_first = state.changes.all().under(form).reversed()
    page = newest_first.page(wanted.from, wanted.limit, ((_, id), change) => {
      ChangeSummary {
        id,
        at: change.at,
        files: change.files,
        is_pending: change.is_pending,
        release: change.release,
      }
    })

    ChangePage { changes: page.items, next: page.next }
  })
}
