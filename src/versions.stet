// The editors' routes for uploading versions of a form's files, and for looking at them.
import codec
import error
import json { Json }
import sha256
import server/http { Request, Response, SignedIn }
import server/verbs { Verbs }
import ./catch_up
import ./circulation { Stage }
import ./contents
import ./forms { WantedPage }
import ./reuse
import ./schedule
import ./state { database, max_versions, MediaType, Name, Version }

// An upload is saved in one change, which may write 64 MiB.
const max_file_bytes = 50 << 20

pub fn add_routes(edit router: http.Router<Text>) {
  router.with(http.Options { max_body: max_file_bytes }, group => {
    group.write("POST /forms/:form/files/:file", upload)
  })

  router.stream("GET /forms/:form/versions/:id/content", preview)

  // These are writes because they first apply any change that's due.
  router.write("GET /forms/:form/versions", list_versions)
  router.write("GET /forms/:form/versions/:id", show_version)
}

data VersionView is Json {
  id: Text,
  file: Text,
  media_type: Text,
  size: Int,
  sha256: Text,
  stage: Stage,
  valid_until: Moment?,
  is_out_of_circulation: Bool,
}

fn view(id: Str, version: Version, now: Moment) -> VersionView {
  claim result.is_out_of_circulation == version.circulation.is_out_of_circulation(now)
  claim result.valid_until == version.circulation.valid_until()

  VersionView {
    id,
    file: version.file,
    media_type: version.media_type,
    size: version.size,
    sha256: codec.hex(version.sha256),
    stage: version.circulation.stage,
    valid_until: version.circulation.valid_until(),
    is_out_of_circulation: version.circulation.is_out_of_circulation(now),
  }
}

fn upload(
  editor: SignedIn<Text>,
  request: Request,
  form: Name,
  file: Name,
  body: http.Body,
) -> Response {
  error.check(not body.bytes.is_empty(), "the file is empty")
  media_type = MediaType.of(request.media_type() else "application/octet-stream")
    else fail error.bad_request("the content type is too long")

  digest = request.compute(() => sha256.sha256(body.bytes))
  version = Version { file, media_type, size: body.bytes.size, sha256: digest }
  database.write(request, editor, (state, tx) => {
    _ = state.form(form)
    if state.versions.count_under(form) >= max_versions {
      fail error.conflict("the form has too many versions", code: "too_many_versions")
    }

    id = tx.new_id()
    state.versions.insert((form, id), version)
    contents.add(edit state, id, body.bytes)
    http.json_of(201, view(id, version, tx.now))
  })
}

fn show_version(editor: SignedIn<Text>, form: Name, id: Str) -> VersionView {
  catch_up.answer(editor, (state, tx) => {
    schedule.apply_due_changes(edit state, form, tx.now)
    view(id, state.version(form, id), tx.now)
  })
}

data VersionPage is Json { versions: List<VersionView>, next: Text? }

fn list_versions(editor: SignedIn<Text>, form: Name, wanted: WantedPage) -> VersionPage {
  catch_up.answer(editor, (state, tx) => {
    _ = state.form(form)
    schedule.apply_due_changes(edit state, form, tx.now)
    newest_first = state.versions.all().under(form).reversed()
    page =
      newest_first.page(wanted.from, wanted.limit, ((_, id), version) => view(id, version, tx.now))
    VersionPage { versions: page.items, next: page.next }
  })
}

// No cache may keep this response, so it makes no promise.
fn preview(_: SignedIn<Text>, edit out: http.Stream, form: Name, id: Str, request: Request) {
  claim before contents.send(_, _, _, _, headers, _) { headers == reuse.no_reuse }

  version = database.state().version(form, id)
  :sent = contents.send(request, edit out, id, version, reuse.no_reuse, () => true)
    else panic("nothing stops a preview")
}
