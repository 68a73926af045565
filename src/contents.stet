// Keeps the bytes of each version, and sends them.
//
// They're rows of a table on disk, because server/attachments can't send a file with caching
// headers of ours.
import error
import server/http { Request }
import ./reuse { CacheHeaders }
import ./state { Chunk, database, State, Version }

// Stored rows are found by this size, so changing it takes a migration.
const chunk_bytes = 64 << 10

pub fn add(edit state: State, version_id: Str, content: [u8]) {
  // Each byte is stored where `send` looks for it.
  claim every at in 0..content.size {
    state.chunks.row((version_id, at / chunk_bytes)) is some(chunk)
      and chunk.bytes.get(at % chunk_bytes) == content[at]
  }

  for number in 0..content.size.ceil_div(chunk_bytes) {
    bytes = copy content[number * chunk_bytes..].first_items(chunk_bytes)
    state.chunks.insert((version_id, number), Chunk { bytes })
  }
}

// After `not_begun`, the stream is unused, and can take another reply.
pub type Outcome = sent | not_begun

// Sends the version, or the 304 or the range that the request asks for, until `may_go_on` is false.
// A response that has begun by then is cut off.
pub fn send(
  request: Request,
  edit out: http.Stream,
  id: Str,
  version: Version,
  headers: CacheHeaders,
  may_go_on: fn() -> Bool,
) -> Outcome {
  // Every way out, including a 304, sets those headers or ones that allow no reuse.
  claim before with_caching(_, used) { used == headers or used == reuse.no_reuse }
  claim if succeeds and result is :sent { with_caching called }

  // No header or byte of this version is left to be mixed with another's.
  claim if succeeds and result is :not_begun {
    http.Stream.send never called and http.Stream.send_with never called
  }

  // A plain range could join the parts of two versions, so one is only sent with If-Range.
  takes_range = request.header("if-range") is not none
  current = http.Version { tag: id, size: if takes_range { version.size } else { none } }
  condition = request.check_preconditions(current)
  (first, upto) = match condition {
    :full => (0, Int(version.size))
    :partial(from, to) => (from, to)
    :not_modified | :precondition_failed | :unsatisfiable => {
      if not may_go_on() { return :not_begun }
      caching = if condition is :not_modified { headers } else { reuse.no_reuse }
      out.send(with_caching(condition.empty_response(current), caching))
      return :sent
    }
  }

  var piece = read_piece(request, id, first, upto)
  if not may_go_on() { return :not_begun }

  head = http.user_file_download(version.media_type, version.file, [])
    .header("etag", current.etag())
    .header("accept-ranges", "bytes")

  out.send_with(with_caching(head, headers), body => {
    if condition is :full {
      body.set_length(version.size)
    } else {
      body.set_range(Size(first), Size(upto), version.size)
    }

    body.add(piece)
    while first + body.size_so_far < upto {
      piece = read_piece(request, id, first + body.size_so_far, upto)

      // The response has begun, so the client never sees this status.
      if not may_go_on() { fail error.conflict("this version is no longer sent") }
      body.add(piece)
    }
  })

  :sent
}

// The version's next bytes, up to the end of a chunk or else `upto`. `send_with` holds a response
// back until it has 64 KiB, so only the last piece is smaller than that.
fn read_piece(request: Request, id: Str, first: Int, upto: Int) -> List<u8> {
  number = first / chunk_bytes
  var piece = read_chunk(request, id, number)
  piece.remove_range(0, first % chunk_bytes)
  if piece.size < min(chunk_bytes, upto - first) {
    piece.append(read_chunk(request, id, number + 1))
  }

  piece.truncate(upto - first)
  piece
}

fn read_chunk(request: Request, id: Str, number: Int) -> List<u8> {
  chunk = database.read(request, state => state.chunks.get((id, number)))
    else panic("a chunk is never removed")
  chunk.bytes
}

fn with_caching(take response: http.Response, headers: CacheHeaders) -> http.Response {
  response.header("cache-control", headers.everyone).header("cdn-cache-control", headers.cdn)
}
