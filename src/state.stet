// The stored data. Its types are here, the ways to find a row are in state/lookups.stet, and the
// rules that every save has to follow are in state/rules.stet.
part state/lookups, state/rules

import error
import server/saved_state { Tx }
import server/store
import ./circulation { Circulation, Holder, Promise }
import ./edited_rows
import ./spare_room as room

// The name of a form, a file or a cache. It needs no escaping, so it has one spelling in a path.
pub type Name = Text
  where is_name(it),
    "must be 1 to 100 of a-z, 0-9, '.', '_' and '-', and begin with a letter or a digit"

const name_bytes = ascii_set_where(byte => byte is 'a'..='z' | '0'..='9' | '.' | '_' | '-')

fn is_name(text: Str) -> Bool {
  1 <= text.size <= 100
    and text[0] is 'a'..='z' | '0'..='9'
    and text.bytes.all(byte => name_bytes.has(byte))
}

// Where anyone downloads the file, and so the path that a cache is cleared of.
pub fn download_path(form: Str, file: Str) -> Text { "/files/{form}/{file}" }

// HTTP's caches treat a year as the longest useful period.
pub type ReuseSeconds = Int where 0 <= it <= 31_536_000

// A version's row has a promise for each cache that has fetched it, and one request may have to
// rewrite and report on all of a form's versions. So what it needs goes by these two multiplied.
pub const max_caches = 100
pub const max_versions = 2000  // of one form

// One request may have to do the same for all of a release's old versions.
pub const max_release_forms = 500
pub const max_release_files = 1000

// A form is a group of files: the form itself and its instruction sheets. `reuse_seconds` is how
// long a copy of one may be reused while no change is near.
pub data Form { reuse_seconds: ReuseSeconds }

pub type MediaType = Text where it.size <= 255

// One upload of a form's file. `file` is the name that it's downloaded by.
pub data Version {
  file: Name,
  media_type: MediaType,
  size: Size,
  sha256: [u8; 32],
  circulation: Circulation = Circulation(),
}

pub fn Version.is_same_upload(self, other: Version) -> Bool {
  // A field that's added to Version has to be compared here too.
  claim result == identical(self, Version { ..other, circulation: @circulation })

  @file == other.file
    and @media_type == other.media_type
    and @size == other.size
    and @sha256 == other.sha256
}

// A piece of a version's content.
pub data Chunk { bytes: List<u8> }

// Each is by form and file.
pub data VersionIndexes {
  file: store.Index<(Text, Text)>,
  current: store.Index<(Text, Text)>,
  withdrawn: store.Index<(Text, Text)>,
}

pub VersionIndexes is store.Indexes<(Text, Text), Version> {
  fn add_keys(edit self, key: (Text, Text), version: Version) {
    @file.add((key.0, version.file))
    if version.circulation.stage is :current { @current.add_unique((key.0, version.file)) }
    if version.circulation.stage is :withdrawn { @withdrawn.add((key.0, version.file)) }
  }
}

// Words for other editors to read.
pub type Remark = Text where not it.is_blank() and it.size <= 2000, "must be 1 to 2000 bytes"

// From `at`, the form's `files` are served as `new_versions`, which are in the same order. As it
// takes effect, it notes the `old_versions` of those files that anyone may still be using. A
// withdrawal is a change that has a `withdrawal_reason` and no new versions. A change that has a
// `release` is one of its parts.
pub data Change {
  at: Moment,
  files: List<Name>,
  new_versions: List<Text>,
  old_versions: List<Text> = [],
  withdrawal_reason: Remark? = none,
  is_pending: Bool = true,
  release: Text? = none,
}

// Only claims use this. The code compares the times itself, so that one slip can't change both.
pub spec fn Change.is_due(self, now: Moment) -> Bool { @is_pending and @at <= now }

// The id of the version that this pending change will serve the file as.
pub fn Change.version_of(self, file: Name) -> Text? {
  claim (result is not none) == @files.has(file)
  claim if result is some(id) { @new_versions.has(id) }

  @new_versions[try @files.find(file)]
}

// Whether this is the `planned` change once it has taken effect.
pub fn Change.is_applied(self, planned: Change) -> Bool {
  self == Change { ..planned, old_versions: @old_versions, is_pending: false }
}

pub data ChangeIndexes {
  pending: store.Index<Text>,  // by form
  release: store.Index<Text>,
}

pub ChangeIndexes is store.Indexes<(Text, Text), Change> {
  fn add_keys(edit self, key: (Text, Text), change: Change) {
    if change.is_pending { @pending.add(key.0) }
    if change.release is some(id) { @release.add(id) }
  }
}

// Changes to several forms, all for one time. Its parts are the changes that name it.
pub data Release { at: Moment }

// A registered cache. It shows who it is by a secret key, or anyone could have their promise
// counted as cleared along with the cache's.
pub data Cache { how_to_clear: Remark, key_hash: [u8; 32], given_name: Name? = none }

// Before caches had ids, each was saved under its name, which is now its id as well.
pub fn Cache.name(self, id: Str) -> Text { @given_name else id }

pub data CacheIndexes { key_hash: store.Index<[u8; 32]>, name: store.Index<Text> }

pub CacheIndexes is store.Indexes<Text, Cache> {
  fn add_keys(edit self, id: Text, cache: Cache) {
    @key_hash.add_unique(cache.key_hash)
    @name.add_unique(cache.name(id))
  }
}

// These bytes only take up room. See spare_room.stet.
pub data Padding { bytes: List<u8> }

// A version's key is its form and its id, and so is a change's. A chunk's is its version's id and
// its number. A cache's is its id, which its promises are kept under, so that they can't pass to
// another cache with its name.
pub type State {
  pub forms: store.Table<Text, Form> = store.Table(),
  pub versions: store.Table<(Text, Text), Version, store.InMemory, VersionIndexes> = store.Table(),
  pub changes: store.Table<(Text, Text), Change, store.InMemory, ChangeIndexes> = store.Table(),
  pub chunks: store.Table<(Text, Int), Chunk, store.OnDisk> = store.Table(),
  pub caches: store.Table<Text, Cache, store.InMemory, CacheIndexes> = store.Table(),
  pub releases: store.Table<Text, Release> = store.Table(),
  pub spare_room: store.Table<Text, Padding> = store.Table(),  // by `spare_room.key_of`
  pub caches_ever_registered: Int = 0,
}

pub State is store.Tables

pub const database = saved_state.Database<State>.new()
