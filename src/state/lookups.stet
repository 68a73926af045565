// Finding rows in the State, and the terms in which claims describe it.
part of state

pub fn State.form(self, name: Str) -> Form {
  @forms.get(name) else fail error.not_found("there's no such form")
}

pub fn State.version(self, form: Str, id: Str) -> Version {
  @versions.get((form, id)) else fail error.not_found("there's no such version")
}

pub fn State.change(self, form: Str, id: Str) -> Change {
  @changes.get((form, id)) else fail error.not_found("there's no such change")
}

pub fn State.cache(self, id: Str) -> Cache {
  @caches.get(id) else fail error.not_found("there's no such cache")
}

pub fn State.cache_id(self, name: Str) -> Text {
  claim succeeds == any id: Text { @is_cache_named(id, name) }
  claim if succeeds { @is_cache_named(result, name) }

  (id, _) = @caches.find(it => it.name, name) else fail error.not_found("there's no such cache")
  id
}

pub spec fn State.is_cache_named(self, id: Str, name: Str) -> Bool {
  @caches.row(id) is some(cache) and cache.name(id) == name
}

// Whether an editor can clear the holder, which can't be done once a cache has been removed.
pub fn State.is_registered(self, holder: Holder) -> Bool {
  claim result == (holder is :cache(id) and @caches.row(id) is not none)

  holder is :cache(id) and @caches.has(id)
}

pub fn State.is_removed(self, holder: Holder) -> Bool {
  claim result == (holder is :cache(id) and @caches.row(id) is none)

  holder is :cache(id) and not @caches.has(id)
}

pub fn State.was_promised_to_removed(self, life: Circulation, until: Moment) -> Bool {
  claim result == any holder, promise in life.promises {
    holder is :cache(id) and @caches.row(id) is none and promise.until == until
  }

  life.promises.any((holder, promise) => @is_removed(holder) and promise.until == until)
}

pub fn State.release(self, id: Str) -> Release {
  @releases.get(id) else fail error.not_found("there's no such release")
}

// The form and the id of each of the release's parts, by form name.
pub fn State.part_keys(self, release: Str) -> List<(Text, Text)> {
  claim every key: (Text, Text) { result.has(key) == @is_part_of(release, key) }

  @changes.all_with_key(it => it.release, release).keys()
}

pub fn State.parts_of(self, release: Str) -> List<Change> {
  @changes.all_with_key(it => it.release, release).values()
}

pub fn State.forms_in(self, release: Str) -> List<Text> {
  @part_keys(release).map(((form, _)) => form)
}

// Whether none of the release's parts has taken effect, or is due to.
pub fn State.is_release_pending(self, release: Str, now: Moment) -> Bool {
  @parts_of(release).all(part => part.is_pending and part.at > now)
}

// The version of this file that's being served, and its id.
pub fn State.current_version(self, form: Str, file: Str) -> (Text, Version)? {
  claim (result is not none) == @serves(form, file)

  ((_, id), version) = try @versions.find(it => it.current, (form, file))
  (id, version)
}

// How often a withdrawal has stopped this file from being served.
pub fn State.times_withdrawn(self, form: Str, file: Str) -> Int {
  @versions.count_by(it => it.withdrawn, (form, file))
}

pub fn State.pending_changes(self, form: Str) -> List<Change> {
  // The code and the rules both call this, so only this claim would notice one that it missed.
  claim every id: Text {
    if @changes.row((form, id)) is some(change) and change.is_pending { result.has(change) }
  }

  @changes.all_with_key(it => it.pending, form).values()
}

// The ids and times of the form's changes that are due, but not saved as having taken effect.
// Hundreds of downloads may ask at once, so no change is copied.
pub fn State.due_changes(self, form: Str, now: Moment) -> List<(Text, Moment)> {
  claim every id: Text {
    if @changes.row((form, id)) is some(change) and change.is_due(now) {
      result.has((id, change.at))
    }
  }

  claim every entry in result {
    @changes.row((form, entry.0)) is some(change) and change.is_due(now) and change.at == entry.1
  }

  var due = List<(Text, Moment)>()
  for row in @changes.all_with_key(it => it.pending, form) {
    invariant every id: Text {
      if @changes.row((form, id)) is some(change) and change.is_due(now) {
        due.has((id, change.at)) or _rest.rows_left().has((form, id))
      }
    }

    invariant every entry in due {
      @changes.row((form, entry.0)) is some(change) and change.is_due(now) and change.at == entry.1
    }

    at = row.read(change => change.at)
    if at <= now { due.push((row.key().1, at)) }
  }

  due
}

pub spec fn State.serves(self, form: Str, file: Str) -> Bool {
  any id: Text {
    @versions.row((form, id)) is some(version)
      and version.file == file
      and version.circulation.stage is :current
  }
}

pub spec fn State.promise_to(self, holder: Holder, version_key: (Text, Text)) -> Promise? {
  (try @versions.row(version_key)).circulation.promises.get(holder)
}

// None of the form's changes is due and yet to take effect.
pub spec fn State.is_up_to_date(self, form: Str, now: Moment) -> Bool {
  every id: Text {
    if @changes.row((form, id)) is some(change) { not change.is_due(now) }
  }
}

pub spec fn State.is_part_of(self, release: Str, key: (Text, Text)) -> Bool {
  @changes.row(key) is some(change) and change.release is some(id) and id == release
}

pub spec fn State.is_release_up_to_date(self, release: Str, now: Moment) -> Bool {
  every key: (Text, Text) {
    if @is_part_of(release, key) { @is_up_to_date(key.0, now) }
  }
}

// Every part is in a stored release, and has its time. Data from before releases has no parts.
pub spec fn State.has_one_time_per_release(self) -> Bool {
  every key: (Text, Text) {
    if @changes.row(key) is some(change) and change.release is some(id) {
      @releases.row(id)?.at == change.at
    }
  }
}

pub proof fn new_state_has_one_time_per_release() { claim State {}.has_one_time_per_release() }
