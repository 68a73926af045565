// The public route, which sends the current version of a file.
import error
import server/blobs
import server/http { Anyone, NoLimit, Request }
import server/rules
import server/verbs { Verbs }
import ./schedule
import ./state { database, Name, State, Version }

pub fn add_routes(edit router: http.Router<Text>) {
  router.write_stream("GET HEAD /files/:form/:file", download)
}

// There's no rate limit, since one cache may ask for a whole country, and asking more often doesn't
// store more.
fn download(_: Anyone<NoLimit>, edit out: http.Stream, form: Name, file: Name, request: Request) {
  version = database.change(rules.no_caller(), (state, tx) => {
    version_to_serve(edit state, form, file, tx.now).1
  })

  head = http.user_file_download(version.media_type, file, []).header("cache-control", "no-store")

  // A plain range could join the parts of two versions, so one is only sent with If-Range.
  blobs.send_with_if_range(request, database.upload_folder(), version.content.blob, head, edit out)
}

fn version_to_serve(edit state: State, form: Str, file: Str, now: Moment) -> (Text, Version) {
  schedule.apply_due_changes(edit state, form, now)
  state.current_version(form, file) else fail error.not_found("there's no such file")
}
