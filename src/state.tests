// These tests break each rule in `State.rules` on purpose. The routes never do, so nothing else
// would notice if a rule were weakened or removed.
import ./circulation { Holder, Promise, Stage }

fn at(seconds: Int) -> Moment { Moment.epoch() + 1s * seconds }

// A draft with no content, for any test that builds a State by hand.
pub fn blank_version(file: Name = "form.pdf") -> Version {
  Version { file, media_type: "", size: 0, sha256: [0; 32] }
}

// A version that has been through these stages, and has promised `until` to each holder.
fn version_after(
  stages: [Stage],
  until: Int = 50,
  holders: [Holder] = [:public, :cache("edge")],
) -> Version {
  var life = Circulation()
  for stage in stages {
    life.move_to(stage)
    if stage is :current {
      for holder in holders { life.promise(holder, at(until)) }
    }
  }

  Version { ..blank_version(), circulation: life }
}

const served: List<Stage> = [:scheduled, :current]
const ended: List<Stage> = [:scheduled, :current, :replaced]
const key: (Text, Text) = ("w4", "1")

// The rule that's broken if `user_id` makes this edit at second 10.
fn rule_broken_in(before: State, user_id: Str, make_edit: fn(edit State)) -> Text {
  var after = copy before, tx = saved_state.fake_tx(user_id, at(10))
  make_edit(edit after)
  saved_state.run_rules(before, after, edit tx)
  if tx.broken_rule is some(broken) { "{broken.text()}" } else { "none" }
}

// The same, for a form that has this version and a change that's due at second 100.
fn broken_rule(user_id: Str, take version: Version, make_edit: fn(edit State)) -> Text {
  var before = State {}
  before.versions.put(key, version)
  before.chunks.put(("1", 0), Chunk { bytes: [1] })
  before.changes.put(key, Change { at: at(100), files: ["form.pdf"], new_versions: ["2"] })
  rule_broken_in(before, user_id, make_edit)
}

fn rule_against(user_id: Str, take earlier: Version, later: Version) -> Text {
  broken_rule(user_id, earlier, state => state.versions.put(key, later))
}

test "a version stays as it was uploaded" {
  uploaded = version_after(served)
  for later in [
    Version { ..uploaded, file: "sheet.pdf" },
    Version { ..uploaded, media_type: "text/plain" },
    Version { ..uploaded, size: 1 },
    Version { ..uploaded, sha256: [1; 32] },
  ] {
    expect rule_against("ann", uploaded, later).contains("as it was uploaded")
  }

  for (id, rule) in [("1", "a version stays as it was uploaded"), ("2", "none")] {
    broken = broken_rule("ann", uploaded, state => state.chunks.put((id, 0), Chunk { bytes: [2] }))
    expect broken.contains(rule)
  }

  expect broken_rule("ann", uploaded, state => state.chunks.remove(("1", 0))).contains("uploaded")
}

test "a version that has ended is never served again" {
  expect rule_against("ann", version_after(ended), version_after(served)).contains("served again")
  expect broken_rule("ann", version_after([]), state => state.versions.remove(key)) != "none"
}

test "a version that's served never becomes a draft again" {
  for later in [version_after([]), version_after([:scheduled])] {
    expect rule_against("ann", version_after(served, 50, []), later).contains("draft again")
  }
}

test "a new promise is for a current version, and ends by the next change" {
  expect rule_against("", version_after(served), version_after(served, 100)) == "none"
  expect rule_against("", version_after(served), version_after(served, 101)).contains("next change")
  expect rule_against("ann", version_after(ended), version_after(ended, 60)).contains("next change")
}

test "a promise is never forgotten or shortened" {
  for later in [version_after(served, 49), version_after(served, 50, [:public])] {
    expect rule_against("ann", version_after(served), later).contains("forgotten")
  }
}

test "only a removed cache's promise is merged, and it keeps its end" {
  (holder, until, rule) = each<(Holder, Int, Text)>(
    (:cache("stranger"), 50, "none"),
    (:cache("stranger"), 49, "a new promise"),
    (:cache("stranger"), 51, "a new promise"),
    (:cache("east"), 50, "a new promise"),
    (:public, 50, "a new promise"),
  )

  var before = state_to_clear()
  before.versions.put(key, version_after(ended, 50, [holder]))
  merged = version_after(ended, until, [:removed_caches])
  expect rule_broken_in(before, "ann", state => state.versions.put(key, merged)).starts_with(rule)

  // While it's served, the merged promise would pass as a new one.
  before.versions.put(key, version_after(served, 50, [holder]))
  later = version_after(served, until, [:removed_caches])
  broken = rule_broken_in(before, "", state => state.versions.put(key, later))
  expect broken.contains("forgotten") == (holder != :cache("stranger") or until < 50)
}

test "a change that has taken effect is never edited or removed" {
  applied = Change {
    at: at(5),
    files: ["form.pdf"],
    new_versions: [],
    old_versions: ["1"],
    is_pending: false,
  }

  var before = State {}
  before.versions.put(key, version_after(ended))
  before.changes.put(key, applied)
  for later in [
    Change { ..applied, at: at(4) },
    Change { ..applied, files: [] },
    Change { ..applied, old_versions: [] },
    Change { ..applied, is_pending: true },
  ] {
    expect rule_broken_in(before, "ann", state => state.changes.put(key, later))
      .contains("never edited")
  }

  expect rule_broken_in(before, "ann", state => state.changes.remove(key)).contains("never edited")
}

test "a change never takes effect before its time" {
  for (second, rule) in [(10, "none"), (11, "a change never takes effect before")] {
    applied = Change { at: at(second), files: [], new_versions: [], is_pending: false }
    expect broken_rule("ann", version_after([]), state => state.changes.put(key, applied))
      .starts_with(rule)
  }
}

test "a change that has taken effect has published all its versions" {
  broken = broken_rule("ann", version_after(served), state => {
    state.versions.put(("w4", "2"), version_after([:scheduled]))
    _ = state.changes.update(key, change => change = Change {
      ..change,
      at: at(10),
      is_pending: false,
    })
  })

  expect broken.contains("all its versions")
}

test "a withdrawal leaves none of its files being served" {
  withdrawal = Change {
    at: at(10),
    files: ["sheet.pdf", "form.pdf"],
    new_versions: [],
    old_versions: ["1"],
    withdrawal_reason: "A misprint",
    is_pending: false,
  }

  for (stages, rule) in [(served + [:withdrawn], "none"), (served, "a withdrawal leaves")] {
    broken = broken_rule("ann", version_after(served), state => {
      state.versions.put(key, version_after(stages))
      state.changes.put(("w4", "2"), withdrawal)
    })

    expect broken.starts_with(rule)
  }

  postponed = Change { ..withdrawal, is_pending: true }
  expect broken_rule("ann", version_after(ended), state => state.changes.put(key, postponed))
    .starts_with("a withdrawal leaves")
}

// The form's versions "1" and "2" have ended, and each is the old version of a different change.
// "3" is being served. Each has promised second 50 to the public and to three caches, of which
// "stranger" isn't registered.
fn state_to_clear() -> State {
  var state = State {}
  holders: List<Holder> = [:public, :cache("east"), :cache("west"), :cache("stranger")]
  for (id, stages) in [("1", ended), ("2", ended), ("3", served)] {
    state.versions.put(("w4", id), version_after(stages, 50, holders))
  }

  for id in ["1", "2"] {
    change = Change {
      at: at(5),
      files: [],
      new_versions: [],
      old_versions: [id],
      is_pending: false,
    }

    state.changes.put(("w4", id), change)
  }

  for i, name in ["east", "west"] {
    state.caches.put(name, Cache { how_to_clear: "Ask", key_hash: [u8(i); 32] })
  }

  state
}

// The rule that's broken by clearing each holder of its version, as of this second.
fn rule_against_clearing(user_id: Str, cleared: [(Text, Holder)], second: Int = 10) -> Text {
  rule_broken_in(state_to_clear(), user_id, state => {
    for (id, holder) in cleared {
      _ = state.versions.update(("w4", id), version => {
        version.circulation = circulation.forged(version.circulation, holder, at(second))
      })
    }
  })
}

test "only a registered cache is cleared, of an ended version, and as of now" {
  expect rule_against_clearing("ann", [("1", :cache("east"))]) == "none"
  (id, holder, second) = each<(Text, Holder, Int)>(
    ("1", :public, 10),
    ("1", :cache("stranger"), 10),
    ("3", :cache("east"), 10),
    ("1", :cache("east"), 9),
    ("1", :cache("east"), 11),
  )
  expect rule_against_clearing("ann", [(id, holder)], second).contains("only a registered cache")
}

test "a clearing is of one cache, and of one change's old versions" {
  other = each<(Text, Holder)>(("1", :cache("west")), ("2", :cache("east")))
  expect rule_against_clearing("ann", [other]) == "none"
  expect rule_against_clearing("ann", [("1", :cache("east")), other]).contains("one cache")
}

test "a clearing in several forms is of one release's old versions" {
  (release, old_id, rule) = each<(Text?, Text, Text)>(
    ("r", "1", "none"),
    ("r", "2", "a clearing is of one cache"),
    ("other", "1", "a clearing is of one cache"),
    (none, "1", "a clearing is of one cache"),
  )

  var before = state_to_clear()
  _ = before.changes.update(key, change => change.release = "r")
  before.versions.put(("w9", "1"), before.version("w4", "1"))
  before.changes.put(("w9", "1"), Change {
    ..before.change("w4", "1"),
    release,
    old_versions: [old_id],
  })

  expect rule_broken_in(before, "ann", state => {
    for form in ["w4", "w9"] {
      _ = state.versions.update((form, "1"), version => version.circulation.clear("east", at(10)))
    }
  }).starts_with(rule)
}

test "only an editor clears a promise" {
  expect rule_against_clearing("", [("1", :cache("east"))]).contains("only editors")
}

test "only an editor removes a cache" {
  for (user_id, rule) in [("ann", "none"), ("", "only editors")] {
    expect rule_broken_in(state_to_clear(), user_id, state => state.caches.remove("east"))
      .starts_with(rule)
  }
}

fn numbered_cache(number: Int) -> Cache {
  Cache { how_to_clear: "Ask", key_hash: [u8(number); 32] }
}

test "no cache is added past the limit, and one that's already over it can be edited" {
  (count, rule) = each((99, "none"), (100, "no cache or version"), (101, "no cache or version"))
  var before = State {}
  for i in 0..count { before.caches.put("c{i}", numbered_cache(i)) }
  for (name, broken) in [("new", rule), ("c0", "none")] {
    expect rule_broken_in(before, "ann", state => state.caches.put(name, numbered_cache(255)))
      .starts_with(broken)
  }
}

test "no version is added past its form's limit, and one that's already over it can be edited" {
  (count, rule) = each((1999, "none"), (2000, "no cache or version"), (2001, "no cache or version"))
  var before = State {}
  for i in 0..count { before.versions.put(("w4", "{i}"), version_after([])) }
  scheduled = version_after([:scheduled])
  for (form, id, broken) in [("w4", "new", rule), ("w4", "0", "none"), ("w9", "new", "none")] {
    expect rule_broken_in(before, "ann", state => state.versions.put((form, id), scheduled))
      .starts_with(broken)
  }
}

test "only editors publish or withdraw anything" {
  withdrawn = version_after([:scheduled, :current, :withdrawn])
  expect rule_against("", version_after(served), withdrawn).contains("only editors")
  expect rule_against("", version_after([]), version_after(served)).contains("only editors")

  edited = each(0..4)
  broken = broken_rule("", version_after(served), state => match edited {
    0 => state.forms.put("w4", Form { reuse_seconds: 1 })
    1 => state.changes.remove(key)
    2 => {
      state.releases.put("r", Release { at: at(100) })
      state.changes.put(("w9", "1"), part_at(100))
    }
    else => state.caches.put("edge", Cache { how_to_clear: "Ask", key_hash: [0; 32] })
  })

  expect broken.contains("only editors")
}

test "a download may apply a due change, but only as it was scheduled" {
  due = Change { at: at(5), files: ["form.pdf"], new_versions: [] }
  var before = State {}
  before.changes.put(key, due)
  applied = Change { ..due, is_pending: false }
  expect rule_broken_in(before, "", state => state.changes.put(key, applied)) == "none"
  for altered in [Change { ..applied, at: at(4) }, Change { ..applied, files: ["sheet.pdf"] }] {
    expect rule_broken_in(before, "", state => state.changes.put(key, altered))
      .contains("only editors")
  }
}

fn part_at(second: Int) -> Change {
  Change { at: at(second), files: ["form.pdf"], new_versions: [], release: "r" }
}

// The release "r" has a part in w4 and one in w9, which are due at this second.
fn state_with_release(second: Int) -> State {
  var state = State {}
  state.releases.put("r", Release { at: at(second) })
  for form in ["w4", "w9"] { state.changes.put((form, "1"), part_at(second)) }
  state
}

test "a release's parts all have its time" {
  edited = each(0..4)
  broken = rule_broken_in(state_with_release(100), "ann", state => match edited {
    0 => state.changes.put(key, part_at(101))
    1 => state.changes.put(("w2", "1"), part_at(101))
    2 => state.releases.put("r", Release { at: at(101) })
    else => state.releases.remove("r")
  })

  expect broken.contains("all have its time")
  expect rule_broken_in(state_with_release(100), "ann", state => {
    state.changes.put(("w2", "1"), part_at(100))
  }) == "none"
}

test "a release is fixed once any part is due" {
  var begun = state_with_release(100)  // The clock has been set back since.
  begun.changes.put(("w9", "1"), Change { ..part_at(100), is_pending: false })
  fixed = "a release is fixed"
  for (before, rule) in [
    (state_with_release(11), "none"),
    (state_with_release(10), fixed),
    (begun, fixed),
  ] {
    expect rule_broken_in(before, "ann", state => state.changes.remove(key)).starts_with(rule)
  }

  applied = Change { ..part_at(10), is_pending: false }
  expect rule_broken_in(state_with_release(10), "", state => state.changes.put(key, applied))
    == "none"
}

test "a release has one part in each of its forms, and is within its limits" {
  too_large = "a release has one part"
  (forms, files, rule) =
    each((500, 2, "none"), (501, 1, too_large), (7, 143, too_large), (0, 1, too_large))
  part = Change { ..part_at(100), files: List.filled(Size(files), "form.pdf") }
  expect rule_broken_in(State {}, "ann", state => {
    state.releases.put("r", Release { at: at(100) })
    for i in 0..forms { state.changes.put(("w{i}", "1"), part) }
  }).starts_with(rule)

  expect rule_broken_in(
    state_with_release(100),
    "ann",
    state => state.changes.put(("w4", "2"), part_at(100)),
  ).starts_with(too_large)
}
