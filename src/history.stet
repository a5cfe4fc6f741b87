// Picks up from earlier runs, by reading their log. The relay's limit and its answers outlast a
// run.
import ./outbox { Outbox }
import ./pace { Limit, Pace }
import ./watch_log { Entry }

pub type History {
  pub readonly outbox: Outbox,
  // For each submission, a time by which it had ended.
  ends: List<Moment> = [],
  is_submitting: Bool = false,
}

pub fn History.new() -> History { History { outbox: Outbox.new() } }

// Entries have to be added in the log's order.
pub fn History.add(edit self, entry: Entry) {
  claim every message, answer in @outbox.answers {
    if answer == :acknowledged {
      (old @outbox).answers.get(message) == :acknowledged
        or (entry.message == message and entry.event == :acknowledged)
    }
  }

  // Nothing is logged during a submission. So it had ended by the next entry, even if its run was
  // killed and that entry is a later run's.
  if @is_submitting { @ends.push(entry.at) }
  @is_submitting = entry.event == :submitting

  match entry.event {
    :acknowledged => _ = @outbox.settle(entry.message, :acknowledged)
    :rejected => _ = @outbox.settle(entry.message, :rejected)
    :submitting | :deferred | :withdrawn => {}
  }
}

// Returns a pace that has counted the latest submissions. `date` and `now` are the present, by the
// log's clock and by the pace's.
pub fn History.pace(self, limit: Limit, date: Moment, now: MonotonicTime) -> Pace {
  // If the clock has been set back, an end may seem to be in the future, and it counts as just now.
  var ends = @ends.map(end => now - max(date - end, 0s))
  if @is_submitting { ends.push(now) }
  ends.sort()

  var resumed = Pace.new(limit)
  for end in ends.last_items(limit) { resumed.count(end) }
  resumed
}
