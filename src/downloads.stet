// The public route, which sends the current version of a file and promises a period of reuse.
//
// offers.stet chooses the version and saves the promise, reuse.stet turns that into headers, and
// contents.stet sends the bytes. This checks all along that the version may still be sent.
import error
import sha256
import server/http { Anyone, NoLimit, Request }
import server/verbs { Verbs }
import ./circulation { Holder }
import ./contents
import ./offers { Offer }
import ./reuse
import ./serving
import ./state { database, download_path, Name, State }

pub fn add_routes(edit router: http.Router<Text>) {
  // A cache's key isn't a sign-in, since a response to a signed-in caller can't be shared.
  router.with(http.Options { readable_request_headers: ["x-cache-key"] }, group => {
    group.write_stream("GET HEAD /files/:form/:file", send_file)
  })
}

// There's no rate limit, since one cache may ask for a whole country, and asking more often doesn't
// store more.
fn send_file(_: Anyone<NoLimit>, edit out: http.Stream, form: Name, file: Name, request: Request) {
  // Nothing is sent but the offered version, with the headers for its grant.
  claim before contents.send(_, _, id, version, sent_headers, _) {
    any offers.offer_after_catching_up(offered_form, offered_file, _) returned offered {
      (offered_form, offered_file, offered.id) == (form, file, id)
        and identical(offered.version, version)
        and any reuse.headers_for(grant, _) returned made {
          grant == offered.grant and made == sent_headers
        }
    }
  }

  // No reply begins unchecked, even one with no body.
  claim before contents.with_caching(_, _) { last may_finish returned true }

  // A download that was stopped isn't left without a reply.
  claim if succeeds { last contents.send returned :sent }

  // It only goes round again if the version was replaced before any of the reply was sent. A cache
  // is then answered as if it had just asked.
  loop {
    // The request's conditions are only looked at afterward, so a 304 makes the same promise as
    // a 200.
    offer = offers.offer_after_catching_up(form, file, holder_of(request, form, file))
    headers = reuse.headers_for(offer.grant, Clock.now())
    outcome = contents.send(
      request,
      edit out,
      offer.id,
      offer.version,
      headers,
      () => may_finish(database.state(), form, offer, Clock.now()),
    )

    if outcome is :sent { return }
    if was_withdrawn(database.state(), form, offer) {
      fail error.new(410, "this version is no longer sent", code: "withdrawn")
    }
  }
}

// A slow download mustn't deliver a withdrawn file, or refill a cache that has been cleared.
fn may_finish(state: State, form: Str, offer: Offer, now: Moment) -> Bool {
  // A registered cache gets no more of a copy that it may keep, from its replacement's time on.
  claim if result and offer.grant?.holder is some(:cache(_)) {
    state.versions.row((form, offer.id)) is some(version)
      and not version.circulation.stage.has_ended()
      and every id: Text {
        if state.changes.row((form, id)) is some(change) and change.files.has(offer.version.file) {
          not change.is_due(now)
        }
      }
  }

  // An editor may clear a cache by hand as soon as the version has ended, and only says so later.
  // They go by the change's time, whether or not anyone has asked about the form since.
  life = state.versions.get((form, offer.id))?.circulation else panic("a version is never removed")
  may_be_cleared = offer.grant?.holder is some(:cache(_))
    and (life.stage.has_ended()
      or serving.due_replacement(state, form, offer.version.file, now) is not none)
  not was_withdrawn(state, form, offer) and not may_be_cleared
}

// Whether the file has been withdrawn since the offer was made. A withdrawal only marks the version
// that's then served, which may be a later one than the offer's.
fn was_withdrawn(state: State, form: Str, offer: Offer) -> Bool {
  state.times_withdrawn(form, offer.version.file) > offer.times_withdrawn
}

// Who would hold this download's promise, or none if it gets none.
fn holder_of(request: Request, form: Str, file: Str) -> Holder? {
  key = request.header("x-cache-key") else return :public
  (id, _) = database.state().caches.find(it => it.key_hash, sha256.sha256(key))
    else fail error.forbidden("no cache has that key", code: "unknown_cache_key")

  // Editors clear a file by its path, which would miss a copy that's kept under another address.
  if request.target() == download_path(form, file) { :cache(id) } else { none }
}
