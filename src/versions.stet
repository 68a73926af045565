// The editors' routes for uploading versions of a form's files, and for looking at them.
import error
import json { Json }
import server/attachments
import server/http { Request, SignedIn }
import server/rules
import server/verbs { Verbs }
import ./circulation { Stage }
import ./forms { WantedPage }
import ./schedule
import ./state { database, MediaType, Name, Version }

const max_file_bytes = 100 << 20

pub fn add_routes(edit router: http.Router<Text>) {
  router.with(http.Options { max_body: max_file_bytes, stream_body: true }, group => {
    group.write_stream("POST /forms/:form/files/:file", upload)
  })

  router.stream("GET /forms/:form/versions/:id/content", preview)

  // These are writes because they first apply any change that's due.
  router.write("GET /forms/:form/versions", list_versions)
  router.write("GET /forms/:form/versions/:id", show_version)
}

data VersionView is Json {
  id: Text,
  file: Text,
  media_type: Text,
  size: Int,
  sha256: Text,
  stage: Stage,
  valid_until: Moment?,
  is_out_of_circulation: Bool,
}

fn view(id: Str, version: Version, now: Moment) -> VersionView {
  claim result.is_out_of_circulation == version.circulation.is_out_of_circulation(now)
  claim result.valid_until == version.circulation.valid_until()

  VersionView {
    id,
    file: version.file,
    media_type: version.media_type,
    size: version.content.blob.size,
    sha256: version.content.sha256,
    stage: version.circulation.stage,
    valid_until: version.circulation.valid_until(),
    is_out_of_circulation: version.circulation.is_out_of_circulation(now),
  }
}

fn upload(editor: SignedIn<Text>, edit out: http.Stream, form: Name, file: Name, request: Request) {
  media_type = MediaType.of(request.media_type() else "application/octet-stream")
    else fail error.bad_request("the content type is too long")

  attachments.receive(
    request,
    rules.caller(editor),
    database.upload_folder(),
    max_file_bytes,
    edit out,
    database,
    (state, _) => {
      _ = state.form(form)
      form  // Each form has its own quota.
    },
    (state, tx, content) => {
      error.check(content.blob.size > 0, "the file is empty")
      id = tx.new_id()
      version = Version { file, media_type, content }
      state.versions.insert((form, id), version)
      http.json_of(201, view(id, version, tx.now))
    },
  )
}

fn show_version(editor: SignedIn<Text>, form: Name, id: Str) -> VersionView {
  database.change(editor, (state, tx) => {
    schedule.apply_due_changes(edit state, form, tx.now)
    view(id, state.version(form, id), tx.now)
  })
}

data VersionPage is Json { versions: List<VersionView>, next: Text? }

fn list_versions(editor: SignedIn<Text>, form: Name, wanted: WantedPage) -> VersionPage {
  database.change(editor, (state, tx) => {
    _ = state.form(form)
    schedule.apply_due_changes(edit state, form, tx.now)
    newest_first = state.versions.all().under(form).reversed()
    page =
      newest_first.page(wanted.from, wanted.limit, ((_, id), version) => view(id, version, tx.now))
    VersionPage { versions: page.items, next: page.next }
  })
}

// No cache may keep this response, so it makes no promise.
fn preview(_: SignedIn<Text>, edit out: http.Stream, form: Name, id: Str, request: Request) {
  version = database.state().version(form, id)
  folder = database.upload_folder()
  attachments.send(request, folder, version.content, version.media_type, version.file, edit out)
}
