// The editors' routes for uploading versions of a form's files, and for looking at them.
import error
import json { Json }
import server/attachments
import server/http { Request, SignedIn }
import server/rules
import server/verbs { Verbs }
import ./forms { WantedPage }
import ./state { database, MediaType, Name, Version }

const max_file_bytes = 100 << 20

pub fn add_routes(edit router: http.Router<Text>) {
  router.with(http.Options { max_body: max_file_bytes, stream_body: true }, group => {
    group.write_stream("POST /forms/:form/files/:file", upload)
  })

  router.read("GET /forms/:form/versions", list_versions)
  router.stream("GET /forms/:form/versions/:id/content", preview)
}

data VersionView is Json { id: Text, file: Text, media_type: Text, size: Int, sha256: Text }

fn view(id: Str, version: Version) -> VersionView {
  VersionView {
    id,
    file: version.file,
    media_type: version.media_type,
    size: version.content.blob.size,
    sha256: version.content.sha256,
  }
}

fn upload(editor: SignedIn<Text>, edit out: http.Stream, form: Name, file: Name, request: Request) {
  media_type = MediaType.of(request.media_type() else "application/octet-stream")
    else fail error.bad_request("the content type is too long")

  attachments.receive(
    request,
    rules.caller(editor),
    database.upload_folder(),
    max_file_bytes,
    edit out,
    database,
    (state, _) => {
      _ = state.form(form)
      form  // Each form has its own quota.
    },
    (state, tx, content) => {
      error.check(content.blob.size > 0, "the file is empty")
      id = tx.new_id()
      version = Version { file, media_type, content }
      state.versions.insert((form, id), version)
      http.json_of(201, view(id, version))
    },
  )
}

data VersionPage is Json { versions: List<VersionView>, next: Text? }

fn list_versions(
  _: SignedIn<Text>,
  request: Request,
  form: Name,
  wanted: WantedPage,
) -> VersionPage {
  database.read(request, state => {
    _ = state.form(form)
    newest_first = state.versions.all().under(form).reversed()
    page = newest_first.page(wanted.from, wanted.limit, ((_, id), version) => view(id, version))
    VersionPage { versions: page.items, next: page.next }
  })
}

// No cache may keep this response, so it makes no promise.
fn preview(_: SignedIn<Text>, edit out: http.Stream, form: Name, id: Str, request: Request) {
  version = database.state().version(form, id)
  folder = database.upload_folder()
  attachments.send(request, folder, version.content, version.media_type, version.file, edit out)
}
