import ./circulation { Stage }
import ./state { blank_version, Cache, Form }

test "a version keeps one promise for many removed caches, and loses none of their time" {
  var state = State {}
  var version = blank_version()
  for stage in [Stage.scheduled, :current] { version.circulation.move_to(stage) }
  state.forms.put("w4", Form { reuse_seconds: 0 })
  state.versions.put(("w4", "1"), version)
  state.caches.put("kept", Cache { how_to_clear: "Ask", key_hash: [0; 32] })
  others: List<Holder> = [:public, :cache("kept")]
  for holder in others { _ = promise(edit state, "w4", "1", holder, Moment.epoch()) }

  longest = each(0, 99, 250)
  for i in 0..300 {
    until = Moment.epoch() + if i == longest { 1h } else { 1s * i }
    _ = promise(edit state, "w4", "1", :cache("c{i}"), until)
    expect state.version("w4", "1").circulation.promises.size <= 102
  }

  life = state.version("w4", "1").circulation
  expect life.valid_until() == Moment.epoch() + 1h
  for holder in others { expect life.promises[holder].until == Moment.epoch() }
}
