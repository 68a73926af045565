// Deciding what a download is sent, and saving its promise first. Each step calls the next:
// - `offer_after_catching_up` gets the form's due changes saved, since nothing is promised until
//   then.
// - `offer_even_if_unsaved` runs the transaction, and does without a promise if that's refused.
// - `offer_in_state` chooses the version and makes the promise. It doesn't wait or try again.
import error
import server/rules
import server/saved_state
import ./catch_up
import ./circulation { Holder }
import ./promises
import ./reuse { Grant }
import ./serving
import ./state { database, Name, State, Version }

// What to send, and how often its file had been withdrawn by then. Without a grant, nobody may keep
// it. There's none while any of the form's changes is due and unsaved, and `due_since` is then the
// earliest one's time.
pub data Offer {
  id: Text,
  version: Version,
  times_withdrawn: Int,
  due_since: Moment?,
  grant: Grant? = none,
}

// If a change is due and unsaved, this has it saved and asks again, to get an offer with a grant.
pub fn offer_after_catching_up(form: Str, file: Name, holder: Holder?) -> Offer {
  claim if succeeds {
    any offer_even_if_unsaved(offered_form, offered_file, _) returned made {
      (offered_form, offered_file) == (form, file) and identical(made, result)
    }
  }

  catch_up.wait_for_store_clock(form)

  // It only goes round again for a change that has fallen due since the last try.
  var tried: Moment? = none
  loop {
    offer = offer_even_if_unsaved(form, file, holder)
    since = offer.due_since else return offer
    if tried == since { return offer }
    catch_up.try_saving(form, since)
    tried = since
  }
}

// If the store is full or busy, people still need their forms, so this offers one with no grant.
fn offer_even_if_unsaved(form: Str, file: Name, holder: Holder?) -> Offer {
  claim if succeeds {
    any offer_in_state(_, offered_form, offered_file, _, _) returned made {
      (offered_form, offered_file) == (form, file) and identical(made, result)
    }
  }

  // There's only a grant if its transaction was saved.
  claim if succeeds and result.grant is not none {
    any saved_state.Database<State>.change<Offer>(_, _, _) returned saved {
      identical(saved, result)
    }
  }

  // Even an offer with no grant is made in a transaction, which sees a cancellation that's still
  // being saved.
  database.change(rules.no_caller(), (state, tx) => {
    offer_in_state(edit state, form, file, holder, tx.now)
  }) catch error.Error { status: 503 | 507, .. } {
    var unsaved = copy database.state().value

    // allow(lost-edit): with no holder, it makes none.
    offer_in_state(edit unsaved, form, file, none, Clock.now())
  }
}

fn offer_in_state(edit state: State, form: Str, file: Name, holder: Holder?, now: Moment) -> Offer {
  // Anyone may ask for this again and again, and every form's saves wait for it. So however large
  // the form's changes are, it edits no more than the offered version's row.
  claim identical(state, State { ..old state, versions: state.versions })
  claim if succeeds {
    state.versions.differs_only_at(old state.versions, (form, result.id))
  }

  claim if fails { identical(state, old state) }

  // It offers the version that's to be served, whether or not the changes that are due are saved.
  claim if succeeds {
    serving.is_to_be_served(old state, form, file, result.id, now)
      and state.versions.row((form, result.id)) is some(saved)
      and result.version.is_same_upload(saved)
  }

  // Once they are, there's a grant, which is for that version.
  claim if succeeds {
    (result.due_since is none) == state.is_up_to_date(form, now)
      and result.grant?.holder == if result.due_since is none { holder } else { none }
      and (result.grant is none
        or (result.grant is some(grant)
          and state.versions.row((form, result.id)) is some(saved)
          and saved.circulation.stage is :current
          and saved.circulation.has_promised(grant.holder, grant.until)))
  }

  claim every change_id: Text {
    if succeeds
        and result.grant is some(grant)
        and state.changes.row((form, change_id)) is some(change)
        and change.is_pending {
      grant.until <= change.at
    }
  }

  // A file that's being served, or is due to be, is never refused.
  claim if fails and state.forms.row(form) is not none {
    not state.serves(form, file) and not serving.is_replacement_due(state, form, file, now)
  }

  (id, version) =
    serving.version_to_serve(state, form, file, now) else fail why_missing(state, form, file)
  due_since = state.due_changes(form, now).map(((_, at)) => at).min()
  var offer = Offer { id, version, times_withdrawn: state.times_withdrawn(form, file), due_since }
  if due_since is none and holder is some(promised) {
    offer.grant = promises.promise(edit state, form, offer.id, promised, now)
  }

  offer
}

fn why_missing(state: State, form: Str, file: Str) -> error.Error {
  if state.times_withdrawn(form, file) > 0 {
    error.new(410, "this file has been withdrawn", code: "withdrawn")
  } else {
    error.not_found("there's no such file")
  }
}
