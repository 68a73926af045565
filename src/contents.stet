// Keeps the bytes of each version, and sends them.
//
// They're rows of a table on disk, because server/attachments can't send a file with caching
// headers of ours.
import error
import server/http { Request }
import ./reuse { CacheHeaders }
import ./state { Chunk, database, State, Version }

// Stored rows are found by this size, so changing it takes a migration.
const chunk_bytes = 64 << 10

pub fn add(edit state: State, version_id: Str, content: [u8]) {
  // Each byte is stored where `send` looks for it.
  claim every at in 0..content.size {
    state.chunks.row((version_id, at / chunk_bytes)) is some(chunk)
      and chunk.bytes.get(at % chunk_bytes) == content[at]
  }

  for number in 0..content.size.ceil_div(chunk_bytes) {
    bytes = copy content[number * chunk_bytes..].first_items(chunk_bytes)
    state.chunks.insert((version_id, number), Chunk { bytes })
  }
}

// Sends the version, or the 304 or the range that the request asks for. The response is cut off
// as soon as `may_go_on` is false.
pub fn send(
  request: Request,
  edit out: http.Stream,
  id: Str,
  version: Version,
  headers: CacheHeaders,
  may_go_on: fn() -> Bool,
) {
  // Every way out, including a 304, sets those headers or ones that allow no reuse.
  claim before with_caching(_, used) { used == headers or used == reuse.no_reuse }
  claim if succeeds { with_caching called }

  // A plain range could join the parts of two versions, so one is only sent with If-Range.
  takes_range = request.header("if-range") is not none
  current = http.Version { tag: id, size: if takes_range { version.size } else { none } }
  condition = request.check_preconditions(current)
  (first, upto) = match condition {
    :full => (0, Int(version.size))
    :partial(from, to) => (from, to)
    :not_modified => return out.send(with_caching(condition.empty_response(current), headers))
    :precondition_failed | :unsatisfiable => {
      return out.send(with_caching(condition.empty_response(current), reuse.no_reuse))
    }
  }

  head = http.user_file_download(version.media_type, version.file, [])
    .header("etag", current.etag())
    .header("accept-ranges", "bytes")

  out.send_with(with_caching(head, headers), body => {
    if condition is :full {
      body.set_length(version.size)
    } else {
      body.set_range(Size(first), Size(upto), version.size)
    }

    for number in first / chunk_bytes..upto.ceil_div(chunk_bytes) {
      chunk = database.read(request, state => state.chunks.get((id, number)))
        else panic("a chunk is never removed")
      if not may_go_on() {
        fail error.new(410, "this version is no longer sent", code: "withdrawn")
      }

      offset = number * chunk_bytes
      body.add(chunk.bytes[max(first - offset, 0)..min(upto - offset, chunk.bytes.size)])
    }
  })
}

fn with_caching(take response: http.Response, headers: CacheHeaders) -> http.Response {
  response.header("cache-control", headers.everyone).header("cdn-cache-control", headers.cdn)
}
