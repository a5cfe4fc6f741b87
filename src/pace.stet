// Keeps submissions within the relay's limit.
//
// The relay counts a submission when it arrives, which can be at any time until its reply. So each
// one is counted here from when it ended, and no delay on the way can bunch them up at the relay.
import rate_limit { Window, WindowLimit, micros_of }

// Submissions per minute. The upper bound is rate_limit's.
pub type Limit = Int where 1 <= it <= 0x7fff_ffff

// The extra second allows for a relay that counts in whole seconds, or whose clock runs slow.
const period = 61s

pub type Pace {
  pub readonly limit: Limit,
  window: Window,
  pub readonly ends: ProofOnly<List<MonotonicTime>> = proof_only([]),
}
  claim @window.is_well_formed(window_limit(@limit))
  // The window forgets no submission within a minute.
  claim every now: Int {
    if now >= @window.last_seen_micros() {
      recent_count(@ends, now) <= @window.used_at(window_limit(@limit), now)
    }
  }
  // The latest time that it has seen is a submission's end.
  claim if @ends.is_empty() {
    @window.last_seen_micros() == micros_of(MonotonicTime.distant_past())
  } else {
    any end in @ends { micros_of(end) == @window.last_seen_micros() }
  }

fn window_limit(limit: Limit) -> WindowLimit { WindowLimit { n: limit, per: period, exact: 4096 } }

// How many of the submissions ended no more than a minute before `now`.
pub spec fn recent_count(ends: [MonotonicTime], now: Int) -> Int {
  ends.count(end => now - micros_of(end) <= 60_000_000)
}

pub fn Pace.new(limit: Limit) -> Pace {
  claim result.limit == limit

  Pace { limit, window: Window.new() }
}

// Returns how long the next submission has to wait, or none if it may start now.
pub fn Pace.delay(self, now: MonotonicTime) -> Duration? {
  claim if result is none and @ends.all(end => end <= now) {
    recent_count(@ends, micros_of(now)) < @limit
  }

  if @window.remaining(window_limit(@limit), now) > 0 { return none }
  @window.time_until_refill(window_limit(@limit), now)
}

// Counts a submission that `delay` allowed, and that has now ended.
pub fn Pace.count(edit self, end: MonotonicTime) {
  claim @ends == old @ends + [end] and @limit == old @limit

  spec before = @window
  if @window.try_take(window_limit(@limit), end) is :wait(_) {
    panic("a submission was made without room under the limit")
  }

  proof rate_limit.take_keeps_well_formed(before, @window, window_limit(@limit), end, 1)
  prove every now: Int {
    @window.has_counted_take(before, window_limit(@limit), micros_of(end), 1, now)
  } by {
    rate_limit.take_counts_once(before, @window, window_limit(@limit), end, 1, now)
  }

  @ends = proof_only(@ends + [end])
}
