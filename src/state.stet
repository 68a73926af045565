// The stored data, and the rules that every change to it has to follow.
import error
import server/saved_state { Tx }
import server/store
import ./circulation { Circulation, Holder, Promise }
import ./spare_room as room

// The name of a form, a file or a cache. It needs no escaping, so it has one spelling in a path.
pub type Name = Text
  where is_name(it),
    "must be 1 to 100 of a-z, 0-9, '.', '_' and '-', and begin with a letter or a digit"

const name_bytes = ascii_set_where(byte => byte is 'a'..='z' | '0'..='9' | '.' | '_' | '-')

fn is_name(text: Str) -> Bool {
  1 <= text.size <= 100
    and text[0] is 'a'..='z' | '0'..='9'
    and text.bytes.all(byte => name_bytes.has(byte))
}

// HTTP's caches treat a year as the longest useful period.
pub type ReuseSeconds = Int where 0 <= it <= 31_536_000

// A version's row has a promise for each cache that has fetched it, and one request may have to
// rewrite and report on all of a form's versions. So what it needs goes by these two multiplied.
pub const max_caches = 100
pub const max_versions = 2000  // of one form

// One request may have to do the same for all of a release's old versions.
pub const max_release_forms = 500
pub const max_release_files = 1000

// A form is a group of files: the form itself and its instruction sheets. `reuse_seconds` is how
// long a copy of one may be reused while no change is near.
pub data Form { reuse_seconds: ReuseSeconds }

pub type MediaType = Text where it.size <= 255

// One upload of a form's file. `file` is the name that it's downloaded by.
pub data Version {
  file: Name,
  media_type: MediaType,
  size: Size,
  sha256: [u8; 32],
  circulation: Circulation = Circulation(),
}

pub fn Version.is_same_upload(self, other: Version) -> Bool {
  // A field that's added to Version has to be compared here too.
  claim result == identical(self, Version { ..other, circulation: @circulation })

  @file == other.file
    and @media_type == other.media_type
    and @size == other.size
    and @sha256 == other.sha256
}

// A piece of a version's content.
pub data Chunk { bytes: List<u8> }

// Each is by form and file.
pub data VersionIndexes {
  file: store.Index<(Text, Text)>,
  current: store.Index<(Text, Text)>,
  withdrawn: store.Index<(Text, Text)>,
}

pub VersionIndexes is store.Indexes<(Text, Text), Version> {
  fn add_keys(edit self, key: (Text, Text), version: Version) {
    @file.add((key.0, version.file))
    if version.circulation.stage is :current { @current.add_unique((key.0, version.file)) }
    if version.circulation.stage is :withdrawn { @withdrawn.add((key.0, version.file)) }
  }
}

// Words for other editors to read.
pub type Remark = Text where not it.is_blank() and it.size <= 2000, "must be 1 to 2000 bytes"

// From `at`, the form's `files` are served as `new_versions`, which are in the same order. As it
// takes effect, it notes the `old_versions` of those files that anyone may still be using. A
// withdrawal is a change that has a `withdrawal_reason` and no new versions. A change that has a
// `release` is one of its parts.
pub data Change {
  at: Moment,
  files: List<Name>,
  new_versions: List<Text>,
  old_versions: List<Text> = [],
  withdrawal_reason: Remark? = none,
  is_pending: Bool = true,
  release: Text? = none,
}

// Only claims use this. The code compares the times itself, so that one slip can't change both.
pub spec fn Change.is_due(self, now: Moment) -> Bool { @is_pending and @at <= now }

// The id of the version that this pending change will serve the file as.
pub fn Change.version_of(self, file: Name) -> Text? {
  claim (result is not none) == @files.has(file)
  claim if result is some(id) { @new_versions.has(id) }

  @new_versions[try @files.find(file)]
}

// Whether this is the `planned` change once it has taken effect.
pub fn Change.is_applied(self, planned: Change) -> Bool {
  self == Change { ..planned, old_versions: @old_versions, is_pending: false }
}

pub data ChangeIndexes {
  pending: store.Index<Text>,  // by form
  release: store.Index<Text>,
}

pub ChangeIndexes is store.Indexes<(Text, Text), Change> {
  fn add_keys(edit self, key: (Text, Text), change: Change) {
    if change.is_pending { @pending.add(key.0) }
    if change.release is some(id) { @release.add(id) }
  }
}

// Changes to several forms, all for one time. Its parts are the changes that name it.
pub data Release { at: Moment }

// A registered cache. It shows who it is by a secret key, or anyone could have their promise
// counted as cleared along with the cache's.
pub data Cache { how_to_clear: Remark, key_hash: [u8; 32], given_name: Name? = none }

// Before caches had ids, each was saved under its name, which is now its id as well.
pub fn Cache.name(self, id: Str) -> Text { @given_name else id }

pub data CacheIndexes { key_hash: store.Index<[u8; 32]>, name: store.Index<Text> }

pub CacheIndexes is store.Indexes<Text, Cache> {
  fn add_keys(edit self, id: Text, cache: Cache) {
    @key_hash.add_unique(cache.key_hash)
    @name.add_unique(cache.name(id))
  }
}

// These bytes only take up room. See spare_room.stet.
pub data Padding { bytes: List<u8> }

// A version's key is its form and its id, and so is a change's. A chunk's is its version's id and
// its number. A cache's is its id, which its promises are kept under, so that they can't pass to
// another cache with its name.
pub type State {
  pub forms: store.Table<Text, Form> = store.Table(),
  pub versions: store.Table<(Text, Text), Version, store.InMemory, VersionIndexes> = store.Table(),
  pub changes: store.Table<(Text, Text), Change, store.InMemory, ChangeIndexes> = store.Table(),
  pub chunks: store.Table<(Text, Int), Chunk, store.OnDisk> = store.Table(),
  pub caches: store.Table<Text, Cache, store.InMemory, CacheIndexes> = store.Table(),
  pub releases: store.Table<Text, Release> = store.Table(),
  pub spare_room: store.Table<Text, Padding> = store.Table(),  // by `spare_room.key_of`
  pub caches_ever_registered: Int = 0,
}

pub State is store.Tables

pub const database = saved_state.Database<State>.new()

pub fn State.form(self, name: Str) -> Form {
  @forms.get(name) else fail error.not_found("there's no such form")
}

pub fn State.version(self, form: Str, id: Str) -> Version {
  @versions.get((form, id)) else fail error.not_found("there's no such version")
}

pub fn State.change(self, form: Str, id: Str) -> Change {
  @changes.get((form, id)) else fail error.not_found("there's no such change")
}

pub fn State.cache(self, id: Str) -> Cache {
  @caches.get(id) else fail error.not_found("there's no such cache")
}

pub fn State.cache_id(self, name: Str) -> Text {
  claim succeeds == any id: Text { @is_cache_named(id, name) }
  claim if succeeds { @is_cache_named(result, name) }

  (id, _) = @caches.find(it => it.name, name) else fail error.not_found("there's no such cache")
  id
}

pub spec fn State.is_cache_named(self, id: Str, name: Str) -> Bool {
  @caches.row(id) is some(cache) and cache.name(id) == name
}

// Whether an editor can clear the holder, which can't be done once a cache has been removed.
pub fn State.is_registered(self, holder: Holder) -> Bool {
  claim result == (holder is :cache(id) and @caches.row(id) is not none)

  holder is :cache(id) and @caches.has(id)
}

pub fn State.is_removed(self, holder: Holder) -> Bool {
  claim result == (holder is :cache(id) and @caches.row(id) is none)

  holder is :cache(id) and not @caches.has(id)
}

pub fn State.was_promised_to_removed(self, life: Circulation, until: Moment) -> Bool {
  claim result == any holder, promise in life.promises {
    holder is :cache(id) and @caches.row(id) is none and promise.until == until
  }

  life.promises.any((holder, promise) => @is_removed(holder) and promise.until == until)
}

pub fn State.release(self, id: Str) -> Release {
  @releases.get(id) else fail error.not_found("there's no such release")
}

// The form and the id of each of the release's parts, by form name.
pub fn State.part_keys(self, release: Str) -> List<(Text, Text)> {
  claim every key: (Text, Text) { result.has(key) == @is_part_of(release, key) }

  @changes.all_with_key(it => it.release, release).keys()
}

pub fn State.parts_of(self, release: Str) -> List<Change> {
  @changes.all_with_key(it => it.release, release).values()
}

pub fn State.forms_in(self, release: Str) -> List<Text> {
  @part_keys(release).map(((form, _)) => form)
}

// Whether none of the release's parts has taken effect, or is due to.
pub fn State.is_release_pending(self, release: Str, now: Moment) -> Bool {
  @parts_of(release).all(part => part.is_pending and part.at > now)
}

// The version of this file that's being served, and its id.
pub fn State.current_version(self, form: Str, file: Str) -> (Text, Version)? {
  claim (result is not none) == @serves(form, file)

  ((_, id), version) = try @versions.find(it => it.current, (form, file))
  (id, version)
}

// How often a withdrawal has stopped this file from being served.
pub fn State.times_withdrawn(self, form: Str, file: Str) -> Int {
  @versions.count_by(it => it.withdrawn, (form, file))
}

pub fn State.pending_changes(self, form: Str) -> List<Change> {
  // The code and the rules both call this, so only this claim would notice one that it missed.
  claim every id: Text {
    if @changes.row((form, id)) is some(change) and change.is_pending { result.has(change) }
  }

  @changes.all_with_key(it => it.pending, form).values()
}

// The ids and times of the form's changes that are due, but not saved as having taken effect.
// Hundreds of downloads may ask at once, so no change is copied.
pub fn State.due_changes(self, form: Str, now: Moment) -> List<(Text, Moment)> {
  claim every id: Text {
    if @changes.row((form, id)) is some(change) and change.is_due(now) {
      result.has((id, change.at))
    }
  }

  claim every entry in result {
    @changes.row((form, entry.0)) is some(change) and change.is_due(now) and change.at == entry.1
  }

  var due = List<(Text, Moment)>()
  for row in @changes.all_with_key(it => it.pending, form) {
    invariant every id: Text {
      if @changes.row((form, id)) is some(change) and change.is_due(now) {
        due.has((id, change.at)) or _rest.rows_left().has((form, id))
      }
    }

    invariant every entry in due {
      @changes.row((form, entry.0)) is some(change) and change.is_due(now) and change.at == entry.1
    }

    at = row.read(change => change.at)
    if at <= now { due.push((row.key().1, at)) }
  }

  due
}

pub spec fn State.serves(self, form: Str, file: Str) -> Bool {
  any id: Text {
    @versions.row((form, id)) is some(version)
      and version.file == file
      and version.circulation.stage is :current
  }
}

pub spec fn State.promise_to(self, holder: Holder, version_key: (Text, Text)) -> Promise? {
  (try @versions.row(version_key)).circulation.promises.get(holder)
}

// None of the form's changes is due and yet to take effect.
pub spec fn State.is_up_to_date(self, form: Str, now: Moment) -> Bool {
  every id: Text {
    if @changes.row((form, id)) is some(change) { not change.is_due(now) }
  }
}

pub spec fn State.is_part_of(self, release: Str, key: (Text, Text)) -> Bool {
  @changes.row(key) is some(change) and change.release is some(id) and id == release
}

pub spec fn State.is_release_up_to_date(self, release: Str, now: Moment) -> Bool {
  every key: (Text, Text) {
    if @is_part_of(release, key) { @is_up_to_date(key.0, now) }
  }
}

// Every part is in a stored release, and has its time. Data from before releases has no parts.
pub spec fn State.has_one_time_per_release(self) -> Bool {
  every key: (Text, Text) {
    if @changes.row(key) is some(change) and change.release is some(id) {
      @releases.row(id)?.at == change.at
    }
  }
}

pub proof fn new_state_has_one_time_per_release() { claim State {}.has_one_time_per_release() }

pub State is saved_state.Stored {
  fn add_to_change(before: State, edit after: State, edit _tx: Tx) {
    room.keep_up(before, edit after)
  }

  fn rules(before: State, after: State, edit tx: Tx) {
    // A new table won't compile until it's listed here.
    State {
      forms,
      versions,
      changes,
      chunks,
      caches,
      releases,
      spare_room: _,
      caches_ever_registered: _,
    } = after

    // A version's id is its ETag, so a 304 is only true if the id always means the same bytes.
    as_uploaded = chunks.all_old_rows(before.chunks, _ => false)
      and versions.all_changes(before.versions, (_, old_row, new_row) => {
        earlier = old_row else return true
        later = new_row else return false
        later.is_same_upload(earlier)
      })

    kept_as_uploaded = tx.keeps_rule("a version stays as it was uploaded", as_uploaded)
    proved require kept_as_uploaded

    never_served_again = versions.all_changes(before.versions, (_, old_row, new_row) => {
      earlier = old_row else return true
      later = new_row else return false
      not earlier.circulation.stage.has_ended()
        or later.circulation.stage == earlier.circulation.stage
    })

    kept_never_served_again =
      tx.keeps_rule("a version that has ended is never served again", never_served_again)
    proved require kept_never_served_again

    // Going back to a draft would take it off the site with no change, and so with no report.
    never_unpublished = versions.all_changes(before.versions, (_, old_row, new_row) => {
      old_row?.circulation.stage != :current
        or (new_row is some(later) and later.circulation.stage.has_been_published())
    })

    kept_never_unpublished =
      tx.keeps_rule("a version that's served never becomes a draft again", never_unpublished)
    proved require kept_never_unpublished

    stop_at_changes = versions.all_changes(before.versions, ((form, _), old_row, new_row) => {
      later = new_row else return true
      later.circulation.promises.all((holder, promise) => {
        (old_row is some(earlier) and earlier.circulation.has_promised(holder, promise.until))
          or (holder is :removed_caches
            and old_row is some(earlier)
            and after.was_promised_to_removed(earlier.circulation, promise.until))
          or (later.circulation.stage is :current
            and after.pending_changes(form).all(change => promise.until <= change.at))
      })
    })

    kept_stop_at_changes = tx.keeps_rule(
      "a new promise is for a current version, and ends by the next change",
      stop_at_changes,
    )
    proved require kept_stop_at_changes

    never_forgotten = versions.all_changes(before.versions, (_, old_row, new_row) => {
      earlier = old_row else return true
      later = new_row else return false
      earlier.circulation.promises.all((holder, promise) => {
        later.circulation.has_promised(holder, promise.until)
          or (after.is_removed(holder)
            and later.circulation.has_promised(:removed_caches, promise.until))
      })
    })

    kept_never_forgotten =
      tx.keeps_rule("a promise is never forgotten or shortened", never_forgotten)
    proved require kept_never_forgotten

    // Its report is worked out from these fields each time that an editor asks for it.
    stays_in_effect = changes.all_old_rows(before.changes, change => change.is_pending)
    kept_stays_in_effect =
      tx.keeps_rule("a change that has taken effect is never edited or removed", stays_in_effect)
    proved require kept_stays_in_effect

    never_early = changes.all_changes(before.changes, (_, _, new_row) => {
      change = new_row else return true
      change.is_pending or change.at <= tx.now
    })

    kept_never_early = tx.keeps_rule("a change never takes effect before its time", never_early)
    proved require kept_never_early

    changed_together = changes.all_changes(before.changes, ((form, _), _, new_row) => {
      change = new_row else return true
      change.is_pending or change.new_versions.all(id => {
        versions.get((form, id)) is some(version) and version.circulation.stage.has_been_published()
      })
    })

    kept_changed_together = tx.keeps_rule(
      "a change that has taken effect has published all its versions",
      changed_together,
    )
    proved require kept_changed_together

    edited = edited_releases(before, after)
    at_one_time = edited.all(id => {
      after.parts_of(id).all(part => releases.get(id)?.at == part.at)
    })

    tx.guard_rule("a release's parts all have its time", at_one_time)
    if not tx.skips_proof {
      proved require if before.has_one_time_per_release() { after.has_one_time_per_release() }
    }

    // Or a part that's due could be put off, after another had taken effect.
    tx.guard_rule(
      "a release is fixed once any part is due",
      edited.all(id => before.is_release_pending(id, tx.now)),
    )

    tx.guard_rule(
      "a release has one part in each of its forms, and is within its limits",
      edited.all(id => not releases.has(id) or after.is_release_within_limits(id)),
    )

    // These are only proved. Checking them at each save would take a second search of the versions.
    if not tx.skips_proof {
      proved require only_changes_move_versions(before, after)
      proved require every key: (Text, Text) {
        if changes.row(key) is some(change)
            and not change.is_pending
            and before.changes.row(key) != change {
          accounts_for_old_versions(before, after, key.0, change)
        }
      }
    }

    none_served = changes.all_changes(before.changes, ((form, _), old_row, new_row) => {
      change = new_row else return true
      is_new_withdrawal =
        change.withdrawal_reason is not none and old_row?.withdrawal_reason is none
      not is_new_withdrawal
        or (not change.is_pending
          and change.files.all(file => after.current_version(form, file) is none))
    })

    kept_none_served =
      tx.keeps_rule("a withdrawal leaves none of its files being served", none_served)
    proved require kept_none_served

    rightly_cleared = versions.all_changes(before.versions, (_, old_row, new_row) => {
      later = new_row else return true
      later.circulation.promises.all((holder, promise) => {
        promise.cleared_at is none
          or (old_row is some(earlier) and earlier.circulation.promises.get(holder) == promise)
          or (holder is :cache(id)
            and caches.has(id)
            and later.circulation.stage.has_ended()
            and promise.cleared_at == tx.now)
      })
    })

    kept_rightly_cleared = tx.keeps_rule(
      "only a registered cache is cleared, of an ended version, and as of now",
      rightly_cleared,
    )
    proved require kept_rightly_cleared

    // A rule can't see which cache and change were named. For that, see
    // `clearings.record_clearing`.
    tx.guard_rule(
      "a clearing is of one cache, and of one change's or one release's old versions",
      after.is_one_clearing(cleared_between(before, after)),
    )

    // Data from when the limits were higher may be over them, and can still be edited.
    within_limits = caches.size() <= max(max_caches, before.caches.size())
      and versions.all_changes(before.versions, ((form, _), old_row, _) => {
        old_row is not none or versions.count_under(form) <= max_versions
      })

    kept_within_limits = tx.keeps_rule("no cache or version is added past its limit", within_limits)
    proved require kept_within_limits

    // Only editors can sign in. Anyone's download may apply a change that's due.
    is_editor = tx.user_id != ""
    only_follows_schedule = forms.all_changes(before.forms, (_, _, _) => false)
      and chunks.all_changes(before.chunks, (_, _, _) => false)
      and caches.all_changes(before.caches, (_, _, _) => false)
      and releases.all_changes(before.releases, (_, _, _) => false)
      and versions.all_changes(before.versions, (_, old_row, new_row) => {
        old_row is some(earlier)
          and new_row is some(later)
          and earlier.circulation.stage is :scheduled | :current
          and later.circulation.promises.all((_, promise) => promise.cleared_at is none)
          and later.circulation.stage is :current | :replaced
      })
      and changes.all_changes(before.changes, (_, old_row, new_row) => {
        old_row is some(earlier)
          and new_row is some(later)
          and earlier.at <= tx.now
          and later.is_applied(earlier)
      })

    tx.guard_rule(
      "only editors publish, withdraw or clear anything",
      is_editor or only_follows_schedule,
    )
  }
}

// Of the versions that the change's files had `before`, none is still served, and the change has
// noted each that a cache may hold.
pub spec fn accounts_for_old_versions(
  before: State,
  after: State,
  form: Str,
  change: Change,
) -> Bool {
  every id: Text {
    if before.versions.row((form, id)) is some(earlier) and change.files.has(earlier.file) {
      (earlier.circulation.stage is not :current
          or (after.versions.row((form, id)) is some(later)
            and later.circulation.stage.has_ended()))
        and (change.old_versions.has(id) or not earlier.circulation.may_be_held_after(change.at))
    }
  }
}

// A version only starts or stops being served through a change that takes effect at the same time.
// So a form can't go ahead of the sheets that are scheduled with it.
pub spec fn only_changes_move_versions(before: State, after: State) -> Bool {
  every key: (Text, Text) {
    if after.versions.row(key) is some(later)
        and later.circulation.stage.has_been_published()
        and before.versions.row(key)?.circulation.stage != later.circulation.stage {
      any id: Text {
        after.changes.row((key.0, id)) is some(change)
          and not change.is_pending
          and before.changes.row((key.0, id))?.is_pending != false
          and if later.circulation.stage is :current {
            change.new_versions.has(key.1)
          } else {
            change.files.has(later.file)
          }
      }
    }
  }
}

// The releases that have been added, edited or removed, or have had that done to a part. A part's
// taking effect doesn't count, so that a download never has to read the other forms' parts.
fn edited_releases(before: State, after: State) -> Set<Text> {
  var ids = Set<Text>()
  _ = after.releases.all_changes(before.releases, (id, _, _) => {
    ids.add(id)
    true
  })

  _ = after.changes.all_changes(before.changes, (_, old_row, new_row) => {
    if old_row is some(earlier) and new_row is some(later) and later.is_applied(earlier) {
      return true
    }

    if old_row?.release is some(id) { ids.add(id) }
    if new_row?.release is some(id) { ids.add(id) }
    true
  })

  ids
}

fn State.is_release_within_limits(self, id: Str) -> Bool {
  forms = @forms_in(id)
  1 <= forms.size <= max_release_forms
    and Set.of(forms).size == forms.size
    and @parts_of(id).sum(part => part.files.size) <= max_release_files
}

data ClearedPromise { form: Text, version_id: Text, holder: Holder }

fn cleared_between(before: State, after: State) -> List<ClearedPromise> {
  var cleared = List<ClearedPromise>()
  _ = after.versions.all_changes(before.versions, ((form, version_id), old_row, new_row) => {
    later = new_row else return true
    for holder, promise in later.circulation.promises {
      if promise.cleared_at is not none and old_row?.circulation.promises.get(holder) != promise {
        cleared.push(ClearedPromise { form, version_id, holder })
      }
    }

    true
  })

  cleared
}

fn State.is_one_clearing(self, cleared: [ClearedPromise]) -> Bool {
  first = cleared.first() else return true
  if cleared.any(other => other.holder != first.holder) { return false }

  var ids_by_form = Map<Text, Set<Text>>()
  for promise in cleared {
    ids_by_form.get_or_insert(promise.form, Set()).add(promise.version_id)
  }

  for row in @changes.all().under(first.form).reversed() {
    change = row.value()
    if not change.has_ended_all(ids_by_form[first.form]) { continue }
    if ids_by_form.size == 1 { return true }

    part_ids = Map.of_pairs(@part_keys(change.release else continue))
    if ids_by_form.all((form, ids) => {
      part_ids.get(form) is some(id)
        and @changes.get((form, id)) is some(part)
        and part.has_ended_all(ids)
    }) {
      return true
    }
  }

  false
}

fn Change.has_ended_all(self, version_ids: Set<Text>) -> Bool {
  not @is_pending and Set.of(@old_versions).has_all(version_ids)
}
