// The messages that wait for the relay, and the rules for which of them goes next.
import ./message { Message }

// The relay's final word on a message.
pub type Answer = acknowledged | rejected

// A message stays in `waiting`, in the order of filing, until it's answered or withdrawn. So one
// that has to be submitted again keeps its place.
pub type Outbox {
  pub readonly waiting: Set<Message> = Set(),
  pub readonly answers: Map<Message, Answer> = Map(),
}
  // Nothing is submitted again once it has been answered.
  claim every message in @waiting { not @answers.has(message) }
  // The cancellation of a rejected alert never waits.
  claim every message in @waiting { @answers.get(message.alert()) != :rejected }

pub fn Outbox.new() -> Outbox { Outbox {} }

// What became of a message when it was filed. A `held` cancellation waits for an alert that hasn't
// been filed yet.
pub type Filing = queued | held | withdrawn | already_waiting | already(Answer)

pub fn Outbox.file(edit self, message: Message) -> Filing {
  claim identical(@answers, old @answers)
  claim @waiting.has(message) == (result is :queued | :held | :already_waiting)
  claim if not @waiting.has(message) {
    @answers.has(message) or @answers.get(message.alert()) == :rejected
  }

  claim every other: Message {
    if other != message { @waiting.has(other) == (old @waiting).has(other) }
  }

  if @answers.get(message) is some(answer) { return :already(answer) }
  if @answers.get(message.alert()) == :rejected { return :withdrawn }
  if not @waiting.add(message) { return :already_waiting }
  if @knows(message.alert()) { :queued } else { :held }
}

fn Outbox.knows(self, message: Message) -> Bool { @waiting.has(message) or @answers.has(message) }

// Returns the message to submit now, or none if nothing may be submitted.
pub fn Outbox.next(self) -> Message? {
  claim if result is some(chosen) { @waiting.has(chosen) }

  // A cancellation never overtakes its alert.
  claim if result is some(chosen) and chosen.kind == :cancellation {
    @answers.get(Message { kind: :alert, record: chosen.record }) == :acknowledged
  }

  // Nothing is passed over for a less urgent message, apart from a cancellation of an unknown
  // alert.
  claim every other in @waiting {
    if @knows(other.alert()) { result is some(chosen) and not is_more_urgent(other, chosen) }
  }

  // Within a category, alerts go before cancellations, and the oldest of each goes first.
  claim every other in @waiting {
    if result is some(chosen) and other.record.category == chosen.record.category {
      (if other.kind == :alert { chosen.kind == :alert })
        and if other.kind == chosen.kind and @knows(other.alert()) {
          chosen.record.time <= other.record.time
        }
    }
  }

  var best: Message? = none
  for message in @waiting {
    invariant if best is some(leader) { @waiting.has(leader) and @is_ready(leader) }
    invariant every seen in @waiting {
      if not _rest.has(seen) and @is_ready(seen) {
        best is some(leader) and not goes_before(seen, leader)
      }
    }

    if not @is_ready(message) { continue }
    if best is some(leader) and not goes_before(message, leader) { continue }
    best = message
  }

  // If a cancellation isn't ready though its alert is known, that alert is waiting, and stands in
  // for it in the order.
  prove every other in @waiting {
    if @knows(other.alert()) and not @is_ready(other) { @waiting.has(other.alert()) }
  }

  best
}

// SPEC.md's order, written without the ranks that the code uses.
spec fn is_more_urgent(a: Message, b: Message) -> Bool {
  (a.record.category, b.record.category) is (:distress, :urgency | :safety) | (:urgency, :safety)
}

fn Outbox.is_ready(self, message: Message) -> Bool {
  message.kind == :alert or @answers.get(message.alert()) == :acknowledged
}

fn goes_before(a: Message, b: Message) -> Bool {
  if a.record.category != b.record.category {
    return a.record.category.rank < b.record.category.rank
  }

  if a.kind != b.kind { return a.kind == :alert }
  a.record.time < b.record.time
}

// Records the relay's answer. Returns the cancellation that this withdraws, if there is one.
pub fn Outbox.settle(edit self, message: Message, answer: Answer) -> Message? {
  claim @answers.get(message) == answer
  claim every other: Message {
    if other != message { @answers.get(other) == (old @answers).get(other) }
  }

  claim every other: Message {
    @waiting.has(other) == ((old @waiting).has(other) and other != message and result != other)
  }

  claim if result is some(withdrawn) {
    answer == :rejected and withdrawn.kind == :cancellation and withdrawn.alert() == message
  }

  cancellation = Message { kind: :cancellation, record: message.record }
  withdraws = message.kind == :alert and answer == :rejected and @waiting.has(cancellation)
  @waiting.retain(other => other != message and not (withdraws and other == cancellation))
  @answers[message] = answer
  if withdraws { cancellation } else { none }
}
