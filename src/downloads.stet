// The public route, which sends the current version of a file and promises a period of reuse.
import error
import sha256
import server/http { Anyone, NoLimit, Request }
import server/rules
import server/saved_state
import server/verbs { Verbs }
import ./catch_up
import ./circulation { Circulation, Holder, Promise }
import ./contents
import ./reuse { Grant }
import ./serving
import ./state { database, max_caches, Name, State, Version }

pub fn add_routes(edit router: http.Router<Text>) {
  // A cache's key isn't a sign-in, since a response to a signed-in caller can't be shared.
  router.with(http.Options { readable_request_headers: ["x-cache-key"] }, group => {
    group.write_stream("GET HEAD /files/:form/:file", send_file)
  })
}

// There's no rate limit, since one cache may ask for a whole country, and asking more often doesn't
// store more.
fn send_file(_: Anyone<NoLimit>, edit out: http.Stream, form: Name, file: Name, request: Request) {
  // Nothing is sent but the offered version, with the headers for its grant.
  claim before contents.send(_, _, id, version, sent_headers, _) {
    any save_offer(offered_form, offered_file, _) returned offered {
      (offered_form, offered_file, offered.id) == (form, file, id)
        and identical(offered.version, version)
        and any reuse.headers_for(grant, _) returned made {
          grant == offered.grant and made == sent_headers
        }
    }
  }

  // No reply begins unchecked, even one with no body.
  claim before contents.with_caching(_, _) { last may_finish returned true }

  // A download that was stopped isn't left without a reply.
  claim if succeeds { last contents.send returned true }

  // It only goes round again if the version was replaced before any of the reply was sent. A cache
  // is then answered as if it had just asked.
  loop {
    // The request's conditions are only looked at afterward, so a 304 makes the same promise as
    // a 200.
    offer = save_offer(form, file, holder_of(request, form, file))
    headers = reuse.headers_for(offer.grant, Clock.now())
    was_sent = contents.send(
      request,
      edit out,
      offer.id,
      offer.version,
      headers,
      () => may_finish(database.state(), form, offer, Clock.now()),
    )

    if was_sent { return }
    if was_withdrawn(database.state(), form, offer) {
      fail error.new(410, "this version is no longer sent", code: "withdrawn")
    }
  }
}

// A slow download mustn't deliver a withdrawn file, or refill a cache that has been cleared.
fn may_finish(state: State, form: Str, offer: Offer, now: Moment) -> Bool {
  // A registered cache gets no more of a copy that it may keep, from its replacement's time on.
  claim if result and offer.grant?.holder is some(:cache(_)) {
    state.versions.row((form, offer.id)) is some(version)
      and not version.circulation.stage.has_ended()
      and every id: Text {
        if state.changes.row((form, id)) is some(change)
            and change.is_pending
            and change.files.has(offer.version.file) {
          now < change.at
        }
      }
  }

  // An editor may clear a cache by hand as soon as the version has ended, and only says so later.
  // They go by the change's time, whether or not anyone has asked about the form since.
  life = state.versions.get((form, offer.id))?.circulation else panic("a version is never removed")
  may_be_cleared = offer.grant?.holder is some(:cache(_))
    and (life.stage.has_ended()
      or serving.due_replacement(state, form, offer.version.file, now) is not none)
  not was_withdrawn(state, form, offer) and not may_be_cleared
}

// Whether the file has been withdrawn since the offer was made. A withdrawal only marks the version
// that's then served, which may be a later one than the offer's.
fn was_withdrawn(state: State, form: Str, offer: Offer) -> Bool {
  state.times_withdrawn(form, offer.version.file) > offer.times_withdrawn
}

// Who would hold this download's promise, or none if it gets none.
fn holder_of(request: Request, form: Str, file: Str) -> Holder? {
  key = request.header("x-cache-key") else return :public
  (id, _) = database.state().caches.find(it => it.key_hash, sha256.sha256(key))
    else fail error.forbidden("no cache has that key", code: "unknown_cache_key")

  // Editors clear a file by its path, which would miss a copy that's kept under another address.
  if request.target() == path_of(form, file) { :cache(id) } else { none }
}

pub fn path_of(form: Str, file: Str) -> Text { "/files/{form}/{file}" }

// What to send, and how often its file had been withdrawn by then. Without a grant, nobody may keep
// it. There's none while any of the form's changes is due and unsaved, and `due_since` is then the
// earliest one's time.
data Offer {
  id: Text,
  version: Version,
  times_withdrawn: Int,
  due_since: Moment?,
  grant: Grant? = none,
}

fn save_offer(form: Str, file: Name, holder: Holder?) -> Offer {
  claim if succeeds {
    any try_offer(offered_form, offered_file, _) returned made {
      (offered_form, offered_file) == (form, file) and identical(made, result)
    }
  }

  catch_up.wait_for_store_clock(form)

  // It only goes round again for a change that has fallen due since the last try.
  var tried: Moment? = none
  loop {
    offer = try_offer(form, file, holder)
    since = offer.due_since else return offer
    if tried == since { return offer }
    catch_up.try_saving(form, since)
    tried = since
  }
}

fn try_offer(form: Str, file: Name, holder: Holder?) -> Offer {
  claim if succeeds {
    any make_offer(_, offered_form, offered_file, _, _) returned made {
      (offered_form, offered_file) == (form, file) and identical(made, result)
    }
  }

  // There's only a grant if its transaction was saved.
  claim if succeeds and result.grant is not none {
    any saved_state.Database<State>.change<Offer>(_, _, _) returned saved {
      identical(saved, result)
    }
  }

  // Even an offer with no grant is made in a transaction, which sees a cancellation that's still
  // being saved.
  database.change(rules.no_caller(), (state, tx) => {
    make_offer(edit state, form, file, holder, tx.now)
  }) catch error.Error { status: 503 | 507, .. } {
    // The store is full or busy. People still need their forms, so send one that nobody may keep.
    var unsaved = copy database.state().value

    // allow(lost-edit): with no holder, it makes none.
    make_offer(edit unsaved, form, file, none, Clock.now())
  }
}

fn make_offer(edit state: State, form: Str, file: Name, holder: Holder?, now: Moment) -> Offer {
  // Anyone may ask for this again and again, and every form's saves wait for it. So however large
  // the form's changes are, it edits no more than the offered version's row.
  claim identical(state, State { ..old state, versions: state.versions })
  claim if succeeds {
    state.versions.differs_only_at(old state.versions, (form, result.id))
  }

  claim if fails { identical(state, old state) }

  // It offers the version that's to be served, whether or not the changes that are due are saved.
  claim if succeeds {
    serving.is_to_be_served(old state, form, file, result.id, now)
      and state.versions.row((form, result.id)) is some(saved)
      and result.version.is_same_upload(saved)
  }

  // Once they are, there's a grant, which is for that version.
  claim if succeeds {
    (result.due_since is none) == state.is_up_to_date(form, now)
      and result.grant?.holder == if result.due_since is none { holder } else { none }
      and (result.grant is none
        or (result.grant is some(grant)
          and state.versions.row((form, result.id)) is some(saved)
          and saved.circulation.stage is :current
          and saved.circulation.has_promised(grant.holder, grant.until)))
  }

  claim every change_id: Text {
    if succeeds
        and result.grant is some(grant)
        and state.changes.row((form, change_id)) is some(change)
        and change.is_pending {
      grant.until <= change.at
    }
  }

  // A file that's being served, or is due to be, is never refused.
  claim if fails and state.forms.row(form) is not none {
    not state.serves(form, file) and not serving.is_replacement_due(state, form, file, now)
  }

  (id, version) =
    serving.version_to_serve(state, form, file, now) else fail why_missing(state, form, file)
  due_since = state.due_changes(form, now).map(((_, at)) => at).min()
  var offer = Offer { id, version, times_withdrawn: state.times_withdrawn(form, file), due_since }
  if due_since is none and holder is some(promised) {
    offer.grant = promise(edit state, form, offer.id, promised, now)
  }

  offer
}

fn why_missing(state: State, form: Str, file: Str) -> error.Error {
  if state.times_withdrawn(form, file) > 0 {
    error.new(410, "this file has been withdrawn", code: "withdrawn")
  } else {
    error.not_found("there's no such file")
  }
}

fn promise(edit state: State, form: Str, id: Str, holder: Holder, now: Moment) -> Grant {
  claim if succeeds {
    state.versions.row((form, id)) is some(saved)
      and saved.circulation.has_promised(result.holder, result.until)
  }

  claim if succeeds { result.holder == holder }

  // It makes no other new promise.
  claim if succeeds
      and state.versions.row((form, id)) is some(saved)
      and (old state).versions.row((form, id)) is some(earlier) {
    every other, kept in saved.circulation.promises {
      earlier.circulation.has_promised(other, kept.until)
        or (other is :removed_caches
          and state.was_promised_to_removed(earlier.circulation, kept.until))
        or (other == holder and kept.until == result.until)
    }
  }

  // `State.rules` only sees a promise that's longer than the saved one. This covers the others too.
  claim every change_id: Text {
    if succeeds and state.changes.row((form, change_id)) is some(change) and change.is_pending {
      result.until <= change.at
    }
  }

  reuse_seconds = state.form(form).reuse_seconds
  until = reuse.promised_until(now, reuse_seconds, state.pending_changes(form))
  var version = state.version(form, id)
  if not version.circulation.has_promised(holder, until) {
    merge_removed_caches(edit version.circulation, state)
    version.circulation.promise(holder, until)
    state.versions.put((form, id), version)
  }

  Grant { holder, until, reuse_seconds }
}

// Otherwise a version's row would grow with every cache that has come and gone, and `max_caches`
// wouldn't bound it. Removing a cache doesn't do this, as that could take too large a save.
fn merge_removed_caches(edit life: Circulation, state: State) {
  claim only_merged(life, old life, state)

  if life.promises.size <= max_caches + 1 { return }  // The public has one too.
  for holder in life.promises.keys() {
    invariant only_merged(life, old life, state)

    if holder is :cache(id) and state.is_removed(holder) { life.merge_removed(id) }
  }
}

// Every promise is as it was, except that `removed_caches` may have taken over a removed cache's.
spec fn only_merged(after: Circulation, before: Circulation, state: State) -> Bool {
  after.stage == before.stage
    and (every holder: Holder {
      holder is :removed_caches
        or after.promises.get(holder) == before.promises.get(holder)
        or (state.is_removed(holder)
          and after.promises.get(holder) is none
          and before.promises.get(holder) is some(promise)
          and after.has_promised(:removed_caches, promise.until))
    })
    and (after.promises.get(:removed_caches) == before.promises.get(:removed_caches)
      or (after.promises.get(:removed_caches) is some(merged)
        and not before.has_promised(:removed_caches, merged.until)
        and any holder, promise in before.promises {
          state.is_removed(holder) and merged == Promise { until: promise.until }
        }))
}
