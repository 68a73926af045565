fn at(ms: Int) -> Moment { Moment.epoch() + 1ms * ms }
fn change_at(ms: Int) -> Change { Change { at: at(ms), files: [], new_versions: [] } }

expect promised_until(at(500), 60, []) == at(61_000)
expect promised_until(at(0), 60, [change_at(90_000)]) == at(60_000)

expect promised_until(at(0), 60, [change_at(50_000), change_at(10_500), change_at(10_500)])
  == at(10_500)

test "a period is rounded down, and is never negative or over the form's own" {
  grant = Grant { holder: :public, until: at(61_000), reuse_seconds: 60 }
  seconds = [-9000, 500, 1001, 60_001, 61_000, 99_000].map(ms => grant.seconds_left(at(ms)))
  expect seconds == [60, 60, 59, 0, 0, 0]
}
