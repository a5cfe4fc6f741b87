// These tests run a station, with the real HTTP client, against a scripted relay.
import client
import fake_net
import io
import system { FakeDisk, FakeStdin }
import test_peers { Step, response_steps, with_peers }
import ./message { Kind }
import ./record { Category }
import ./samples { alert, cancel }

with fake_net, Http = client.new_pool(quiet: true), Fs, Disk, FileInfo, FileControl = FakeDisk.new()
with Relay = relay.at("http://relay:80", 30s), Stdin = FakeStdin.new("")

// What the relay does with a request. Once its script runs out, it acknowledges at once.
type Move = acknowledge(after_seconds: Seconds) | reject | pause(Seconds) | break_down | hang_up
type Seconds = u8 where it <= 100

fn steps_of(move: Move) -> List<Step> {
  match move {
    :acknowledge(seconds) => response_steps(Int(seconds) * 1000, 201, `{"receipt":"R-1"}`)
    :reject => response_steps(0, 422, `{"reason":"unknown vessel"}`)
    :pause(seconds) => [
      test_peers.send(
        0,
        "HTTP/1.1 429 Busy\r\nretry-after: {seconds}\r\ncontent-length: 0\r\n\r\n",
      ),
    ]
    :break_down => response_steps(0, 500, "")
    :hang_up => [Step { action: :close }]
  }
}

// `seconds` has the time at which each request reached the relay.
data Watch { seconds: List<Int>, has_failures: Bool }

fn run_watch(messages: [Message], limit: Limit, script: [Move] = []) -> Watch {
  var arrivals = List<Int>()
  for message in messages { Stdin.input.extend("{message.line()}\n") }
  outcome = with_peers(
    24h,
    [test_peers.Server { port: 80 }],
    [],
    (event, received) => {
      if test_peers.read_http_message(edit received) is none { return [] }
      arrivals.push(event.at_ms)
      steps_of(script.get(arrivals.size - 1) else :acknowledge(0))
    },
    () => {
      var station = open("watch.log", limit), operator = input.live()
      station.run(edit operator)
      station.has_failures
    } catch _ {
      panic("the run failed")
    },
  )

  // These hold in every test.
  expect arrivals.size == Relay.submit.calls.size
  for at in limit..arrivals.size { expect arrivals[at] - arrivals[at - limit] > 60_000 }
  expect before Relay.submit(sent) {
    sent.kind == :alert or Relay.submit(message: sent.alert()) returned :ok(:acknowledged(_))
  }

  has_failures = outcome.result else panic("the run didn't end")
  Watch { seconds: arrivals.map(ms => ms / 1000), has_failures }
}

fn submitted() -> List<Message> { Relay.submit.calls.map(call => call.args.message) }

// The log's lines for one kind of event, without their times and the event's name.
fn logged(event: Event) -> List<Text> {
  io.read_text("watch.log")
    .lines()
    .filter_map(line => copy (try line.cut_text("Z {event.name} ").1))
}

test "a backlog goes out in order, as fast as the limit allows" {
  order = [
    alert(1, :distress),
    alert(2, :distress, 5),
    alert(3, :urgency),
    alert(4, :safety),
    alert(5, :safety, 1),
  ]
  expect run_watch(order.reversed(), 2)
    == Watch { seconds: [0, 0, 61, 61, 122], has_failures: false }
  expect submitted() == order
  expect logged(:acknowledged) == order.map(message => "{message.line()} | R-1")
}

test "a cancellation waits for a slow acknowledgment" {
  false_alert = alert(1, :distress)
  expect run_watch([cancel(false_alert), false_alert], 10, [:acknowledge(25)]).seconds == [0, 25]
  expect submitted() == [false_alert, cancel(false_alert)]
}

test "an alert with no answer is submitted again, ahead of its cancellation and all else" {
  (false_alert, newer) = (alert(1, :distress), alert(2, :distress, 1))
  script: [Move] = [:acknowledge(45), :hang_up, :break_down, :break_down, :break_down]
  expect run_watch([false_alert, cancel(false_alert), newer], 10, script)
    == Watch { seconds: [0, 31, 33, 37, 45, 53, 53, 53], has_failures: false }
  expect submitted() == List.filled(6, false_alert) + [newer, cancel(false_alert)]
}

test "the cancellation of a rejected alert is withdrawn" {
  (false_alert, other) = (alert(1, :distress), alert(2, :safety))
  expect run_watch([false_alert, cancel(false_alert), other], 10, [:reject]).has_failures
  expect submitted() == [false_alert, other]
  expect logged(:rejected) == ["{false_alert.line()} | unknown vessel"]
  expect logged(:withdrawn) == ["CANCEL {false_alert.line()} | its alert was rejected"]
}

test "the cancellation of an alert that never comes is withdrawn" {
  expect run_watch([cancel(alert(1, :distress))], 10) == Watch { seconds: [], has_failures: true }
  expect logged(:withdrawn)
    == ["CANCEL {alert(1, :distress).line()} | its alert is neither waiting nor acknowledged"]
}

test "nothing is submitted during a pause that the relay asks for" {
  (first, second) = (alert(1, :urgency), alert(2, :safety))
  expect run_watch([first, second], 10, [:pause(90)]).seconds == [0, 90, 90]
  expect submitted() == [first, first, second]
}

test "a resubmission counts against the limit" {
  expect run_watch([alert(1, :distress)], 1, [:break_down]).seconds == [0, 61]
}

fn file_later(delay: Duration, message: Message) { Stdin.after(delay, "{message.line()}\n") }

test "a distress message that comes during a wait takes the next turn" {
  (first, second, distress) = (alert(1, :safety), alert(2, :safety), alert(3, :distress, 59))
  file_later(60s, distress)
  expect run_watch([first, second], 1).seconds == [0, 61, 122]
  expect submitted() == [first, distress, second]
}

test "a distress message goes before the resubmission of a less urgent one" {
  (safety, distress) = (alert(1, :safety), alert(2, :distress))
  file_later(5s, distress)
  _ = run_watch([safety], 10, [each(Move.pause(20), :acknowledge(45))])
  expect submitted() == [safety, distress, safety]
}

test "lines that come in one burst are ordered together, even if they come in pieces" {
  (safety, distress) = (alert(1, :safety), alert(2, :distress))
  Stdin.after(20ms, distress.line()[..20])
  Stdin.after(40ms, "{distress.line()[20..]}\n")
  _ = run_watch([safety], 10)
  expect submitted() == [distress, safety]
}

test "input that never falls silent doesn't hold up a message" {
  for at in 1..200 { Stdin.after(20ms * at, "\n") }
  expect run_watch([alert(1, :distress)], 10).seconds == [1]
}

test "a cancellation can be filed while its alert is in flight, or long after" {
  (false_alert, seconds) = (alert(1, :distress), each(5, 3600))
  file_later(1s * seconds, cancel(false_alert))
  if each(true, false) {
    expect run_watch([false_alert], 10, [:acknowledge(20)]).seconds == [0, max(20, seconds)]
  } else {
    expect run_watch([false_alert], 10, [:reject]) == Watch { seconds: [0], has_failures: true }
    expect logged(:withdrawn) == ["CANCEL {false_alert.line()} | its alert was rejected"]
  }
}

test "if the input breaks, what has come is still submitted" {
  Stdin.read.answer_next(:ok(copy "{alert(1, :distress).line()}\n".bytes))
  Stdin.read.answer_next(:malformed)
  expect run_watch([], 10) == Watch { seconds: [0], has_failures: true }
}

type Small = u8 where it <= 1
data Filed { kind: Kind, n: Small, category: Category, minute: Small }
type Filings = List<Filed> where it.size <= 12
type Script = List<Move> where it.size <= 12
type SmallLimit = Int where 1 <= it <= 3

test "whatever the relay does, each message is dealt with once, in order" (
  filings: Filings,
  script: Script,
  limit: SmallLimit,
) {
  messages = filings.map(filed => Message {
    ..alert(filed.n, filed.category, filed.minute),
    kind: filed.kind,
  })

  _ = run_watch(messages, limit, script)

  expect submitted().map(message => Int(message.record.category)).is_sorted()
  endings = logged(:acknowledged) + logged(:rejected) + logged(:withdrawn)
  for message in messages {
    expect endings.count(line => line.starts_with(message.line())) == 1
  }

  expect logged(:acknowledged)
    == Relay.submit.calls
      .filter(call => call.result is some(:ok(:acknowledged(_))))
      .map(call => "{call.args.message.line()} | R-1")
}
