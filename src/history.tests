import ./samples { alert }
import ./watch_log { Event }

// Returns how long a new run has to wait, if the log has these events from so many seconds ago.
fn first_delay(limit: Limit, events: [(Event, Int)]) -> Duration? {
  (date, now) = (Clock.now(), Clock.monotonic())
  var history = History.new()
  for (event, age) in events {
    history.add(Entry { at: date - 1s * age, event, message: alert(1, :safety) })
  }

  history.pace(limit, date, now).delay(now)
}

test "an earlier run's submission counts from its reply" {
  expect first_delay(1, [(:submitting, 70), (:acknowledged, 50)]) == 11s
  expect first_delay(1, [(:submitting, 70), (:deferred, 61)]) is none
  expect first_delay(2, [(:submitting, 9), (:rejected, 8), (:withdrawn, 8)]) is none
}

test "a submission whose run was killed counts from the next entry, or from now" {
  expect first_delay(1, [(:submitting, 20)]) == 61s
  expect first_delay(2, [(:submitting, 99), (:submitting, 20), (:acknowledged, 19)]) == 41s
}

test "a lower limit than before waits for the latest submissions" {
  expect first_delay(1, [(:submitting, 9), (:deferred, 9), (:submitting, 5), (:deferred, 5)]) == 56s
}

test "a clock that was set back holds up a run for no longer than one window" {
  expect first_delay(1, [(:submitting, -86_400), (:acknowledged, -86_400)]) == 61s
}
