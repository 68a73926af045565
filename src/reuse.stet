// How long a copy may be reused, and how a response says so.
import ./circulation { Holder }
import ./state { Change, ReuseSeconds }

// The moment up to which a download at `now` is promised.
pub fn promised_until(now: Moment, reuse_seconds: ReuseSeconds, pending: [Change]) -> Moment {
  claim every change in pending { result <= change.at }

  // It's only cut short for a change.
  claim result >= now + 1s * reuse_seconds or any change in pending { result == change.at }
  claim result <= now + 1s * reuse_seconds + 1s

  // Rounding lets all the downloads in one second share a saved promise.
  var until = (now + 1s * reuse_seconds).round_up(1s)
  for change in pending { until = min(until, change.at) }
  until
}

// A promise that's been saved.
pub data Grant { holder: Holder, until: Moment, reuse_seconds: ReuseSeconds }

// The period to tell the downloader at `now`, which may be well after the promise was made if
// saving it was slow.
pub fn Grant.seconds_left(self, now: Moment) -> Int {
  claim 0 <= result <= @reuse_seconds
  claim result == 0 or now.micros() + result * 1_000_000 <= @until.micros()
  claim result == @reuse_seconds or now.micros() + (result + 1) * 1_000_000 > @until.micros()

  if now >= @until { return 0 }
  min((@until - now).seconds(), @reuse_seconds)
}

// The values of Cache-Control and CDN-Cache-Control. Both are always sent, because a cache keeps
// any header that a 304 leaves out, and would start its old period again.
pub data CacheHeaders { everyone: Text, cdn: Text }

pub const no_reuse: CacheHeaders = CacheHeaders { everyone: "no-store", cdn: "no-store" }

pub fn headers_for(grant: Grant?, now: Moment) -> CacheHeaders {
  given = grant else return no_reuse
  reusable = "public, max-age={given.seconds_left(now)}, must-revalidate"
  match given.holder {
    :public => CacheHeaders { everyone: reusable, cdn: reusable }
    // Clearing this cache wouldn't reach the browsers behind it, so they have to ask it each time.
    :cache(_) | :removed_caches => CacheHeaders { everyone: "no-cache", cdn: reusable }
  }
}
