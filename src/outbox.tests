import ./message { Kind }
import ./record { Category }
import ./samples { alert, cancel }

// Files the messages, and returns the order in which a relay that acknowledges them all gets them.
fn submission_order(messages: [Message]) -> List<Message> {
  var outbox = Outbox.new(), order = List<Message>()
  for message in messages { _ = outbox.file(message) }
  while outbox.next() is some(message) {
    order.push(message)
    _ = outbox.settle(message, :acknowledged)
  }

  order
}

test "the most urgent goes first, and then the oldest" {
  order = [
    alert(1, :distress, 40),
    alert(2, :distress, 50),
    alert(3, :urgency, 9),
    alert(4, :safety),
  ]
  expect submission_order(order.reversed()) == order
}

test "messages of the same age go in the order of filing" {
  order = [alert(5, :safety), alert(1, :safety), alert(9, :safety), alert(3, :safety)]
  expect submission_order(order) == order
}

test "a cancellation follows the alerts of its category, even if it was filed first" {
  (false_alert, real, urgent) = (alert(1, :distress), alert(2, :distress, 30), alert(3, :urgency))
  expect submission_order([cancel(false_alert), urgent, real, false_alert])
    == [false_alert, real, cancel(false_alert), urgent]
}

test "a cancellation of an unknown alert holds nothing up" {
  expect submission_order([cancel(alert(1, :distress)), alert(2, :safety)]) == [alert(2, :safety)]
}

test "a rejection withdraws the cancellation, whether it was filed before or after" {
  var outbox = Outbox.new()
  false_alert = alert(1, :distress)
  expect outbox.file(cancel(false_alert)) == :held
  expect outbox.file(false_alert) == :queued
  expect outbox.settle(false_alert, :rejected) == cancel(false_alert)
  expect outbox.file(cancel(false_alert)) == :withdrawn
  expect outbox.waiting.is_empty()
}

test "a message that's filed twice is submitted once" {
  var outbox = Outbox.new()
  message = alert(1, :urgency)
  expect outbox.file(message) == :queued
  expect outbox.file(message) == :already_waiting
  expect outbox.settle(message, :acknowledged) is none
  expect outbox.file(message) == :already(:acknowledged)
  expect outbox.next() is none
}

// With so few values, generated steps often name the same record, or two of the same age.
type Small = u8 where it <= 1
type Step = file(Kind, Small, Category, Small) | answer(Answer)

test "the outbox agrees with a plain list" (steps: List<Step>) {
  var outbox = Outbox.new(), filed = List<Message>()
  var answered = List<Message>(), acknowledged = List<Message>()
  for step in steps {
    match step {
      :file(kind, n, category, minute) => {
        message = Message { ..alert(n, category, minute), kind }
        _ = outbox.file(message)
        filed.push(message)
      }
      :answer(answer) => if outbox.next() is some(message) {
        _ = outbox.settle(message, answer)
        answered.push(message)
        if answer == :acknowledged { acknowledged.push(message) }
      }
    }

    ready = filed.filter(message => {
      not answered.has(message)
        and (message.kind == :alert or acknowledged.any(done => done.record == message.record))
    })

    in_order = ready.sorted_by(m => (Int(m.record.category), Int(m.kind), m.record.time))
    expect outbox.next() == in_order.first()
  }
}
