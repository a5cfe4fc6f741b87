// Takes the operator's lines, and submits their messages one at a time. With several in flight, the
// network would decide the order in which they reached the relay.
import backoff
import system
import tasks
import ./history { History }
import ./input { Input, Line }
import ./message { Message }
import ./outbox { Answer, Filing, Outbox }
import ./pace { Limit, Pace }
import ./relay { Relay, Reply }
import ./watch_log { Entry, Event, WatchLog }

// The waits after a deferral are short, because a distress message may be waiting too.
const first_retry_delay = 1s
const max_retry_delay = 8s

pub unique type Station {
  outbox: Outbox,
  pace: Pace,
  log: WatchLog,
  paused_until: MonotonicTime = MonotonicTime.distant_past(),
  deferrals_in_a_row: Int = 0,
  // Whether any message was refused, rejected or withdrawn.
  pub readonly has_failures: Bool = false,
}

pub fn open(log_path: Path, limit: Limit) -> Station {
  log = watch_log.open(log_path)
  var past = History.new()
  log.each_entry(entry => past.add(entry))
  resumed = past.pace(limit, Clock.now(), Clock.monotonic())
  Station { outbox: past.outbox, pace: resumed, log }
}

// Returns when the input has ended, and every message has been answered or withdrawn. It fails if
// it's canceled, or if the log can't be written.
pub fn Station.run(edit self, edit operator: Input) {
  // A cancellation is only submitted after the relay has acknowledged its alert, in this run or an
  // earlier one.
  claim before Relay.submit(sent) {
    if sent.kind == :cancellation {
      (old @outbox).answers.get(sent.alert()) == :acknowledged
        or Relay.submit(sent.alert()) returned :ok(:acknowledged(_))
    }
  }

  // Each submission is the outbox's latest choice, and the pace has just allowed it, having counted
  // all the others.
  claim before Relay.submit(sent) { last Outbox.next returned some(chosen) and chosen == sent }
  claim before Relay.submit(_) {
    last Pace.delay returned none and Pace.count.calls.size == Relay.submit.calls.size
  }

  var patience = 0s
  loop {
    invariant every message: Message {
      if @outbox.answers.get(message) == :acknowledged {
        (old @outbox).answers.get(message) == :acknowledged
          or Relay.submit(message) returned :ok(:acknowledged(_))
      }
    }

    invariant Pace.count.calls.size == Relay.submit.calls.size

    // The choice is made afresh after every wait, so a late message can still go first.
    @take_lines(edit operator, patience)
    if tasks.is_canceled() { fail Canceled {} }

    if @outbox.next() is some(message) {
      delay = @delay(Clock.monotonic())
      if delay is none { @submit(message) }
      patience = delay else 0s
    } else {
      if operator.has_ended { break }
      patience = forever
    }
  }

  @withdraw_unmatched()
}

pub data Canceled {}

// The messages that have to be filed again if the run stops now.
pub fn Station.unfinished(self) -> List<Message> { @outbox.waiting.keys() }

// If the input breaks, the messages that have come so far are still submitted.
fn Station.take_lines(edit self, edit operator: Input, patience: Duration) {
  operator.wait(patience) catch _ {
    @has_failures = true
    Log.line("standard input can't be read, so no more messages will be taken")
  }

  while operator.next_line() is some(line) { @file(line) }
}

fn Station.file(edit self, line: Line) {
  if line.bytes.trim().is_empty() { return }
  filed = message.parse(line.bytes) catch fault {
    @has_failures = true
    Log.line("line {line.number}: refused: {system.unquoted_line(fault.reason)}")
    return
  }

  filing = @outbox.file(filed)
  Console.print("line {line.number}: {describe(filing)}")
  if filing is :already(:rejected) { @has_failures = true }
  if filing is :withdrawn { @withdraw(filed, alert_was_rejected) }
}

table describe(filing: Filing) -> Str {
  :queued                 => "queued"
  :held                   => "held until its alert is filed and acknowledged"
  :withdrawn              => "withdrawn"
  :already_waiting        => "already waiting"
  :already(:acknowledged) => "already acknowledged"
  :already(:rejected)     => "already rejected"
}

// Returns how long the next submission has to wait, or none if it may start now.
fn Station.delay(self, now: MonotonicTime) -> Duration? {
  if now < @paused_until { @paused_until - now } else { @pace.delay(now) }
}

fn Station.submit(edit self, message: Message) {
  // This is logged first, so that the next run counts it even if this one is killed.
  @report(:submitting, message)
  reply = match Relay.submit(message) {
    :ok(reply) => reply
    :timed_out | :canceled | :malformed => Reply.deferred("the call was interrupted", 0s)
  }

  @pace.count(Clock.monotonic())
  match reply {
    :acknowledged(receipt) => @settle(message, :acknowledged, receipt)
    :rejected(reason) => @settle(message, :rejected, reason)
    :deferred(why, pause) => @defer(message, why, pause)
  }
}

fn Station.settle(edit self, message: Message, answer: Answer, detail: Str) {
  @deferrals_in_a_row = 0

  // The log comes first, so a message whose answer can't be logged is still listed as unfinished.
  match answer {
    :acknowledged => @report(:acknowledged, message, detail)
    :rejected => {
      @has_failures = true
      @report(:rejected, message, detail)
    }
  }

  if @outbox.settle(message, answer) is some(cancellation) {
    @withdraw(cancellation, alert_was_rejected)
  }
}

// The pause holds back every message, or a less urgent one would overtake this one.
fn Station.defer(edit self, message: Message, why: Str, asked: Duration) {
  @deferrals_in_a_row += 1
  pause = max(asked, backoff.delay_after(@deferrals_in_a_row, first_retry_delay, max_retry_delay))
  @paused_until = Clock.monotonic() + pause
  @report(:deferred, message, "{why}; pausing for {pause}")
}

const alert_was_rejected = "its alert was rejected"

fn Station.withdraw(edit self, cancellation: Message, reason: Str) {
  @has_failures = true
  @report(:withdrawn, cancellation, reason)
}

// Once nothing can be submitted, all that's left are cancellations of alerts that never came.
fn Station.withdraw_unmatched(edit self) {
  for cancellation in @outbox.waiting.keys() {
    @withdraw(cancellation, "its alert is neither waiting nor acknowledged")
  }
}

// Writes an entry to the log, and shows it to the operator.
fn Station.report(edit self, event: Event, message: Message, detail: Str = "") {
  entry = Entry { at: Clock.now(), event, message, detail }
  as_cleanup(() => @log.write(entry))  // An answer is logged even if the run is being canceled.
  Console.print(entry.line())
}
