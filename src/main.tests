// These tests run the real main against a fake relay, on a simulated disk, network and clock.
import server/scenarios {
  CommandResult, FakeResponse, PeerRequest, Peers, peer_address, read_file, run_command,
}
import ./message { Message }
import ./samples { alert, cancel }

with scenarios

// Every test runs with this limit.
const limit = 2
const flags = "--limit {limit} --log watch.log"

// A relay that rejects the alerts of one vessel, and acknowledges all else.
shared type FakeRelay { received: List<Text> = [], arrivals: List<Moment> = [] }

const unknown_vessel = "232001239"

FakeRelay is Peers {
  fn respond(edit self, request: PeerRequest) -> FakeResponse {
    expect @arrivals.count(earlier => request.at - earlier <= 1m) < limit
    @arrivals.push(request.at)

    vessel = request.text_at("vessel")
    if request.route == ["POST", "cancellations"] {
      expect @received.has("alerts {vessel}") and vessel != unknown_vessel
    }

    @received.push("{request.route[1]} {vessel}")
    if vessel == unknown_vessel {
      return FakeResponse { status: 422, body: `{"reason":"unknown vessel"}` }
    }

    FakeResponse { status: 201, body: `{"receipt":"R-1"}` }
  }
}

with Peers = FakeRelay {}

fn lines(messages: [Message]) -> Text { messages.map(message => "{message.line()}\n").join("") }

// Runs a test's commands on a machine whose file `inbox` has this text.
fn with_inbox(inbox: Str, scene: fn()) {
  variables: [Str] = ["RELAY_URL={peer_address("relay")}"]
  scenarios.run(main, autostart: false, settings: variables, files: [("inbox", inbox)], scene)
}

// The log's lines, without their times.
fn log_entries() -> List<Text> {
  log = read_file("watch.log") else panic("there's no log")
  log.lines().map(line => copy (line.cut(' ').1 else line))
}

test "a file's messages are submitted in order, and their acknowledgments are logged" {
  (safety, distress) = (alert(1, :safety), alert(2, :distress))
  with_inbox(lines([safety, cancel(distress), distress]), () => {
    run = run_command("inbox {flags}")
    expect run.exit_code == 0 and run.stderr == ""
    expect run.stdout == """
      line 1: queued
      line 2: held until its alert is filed and acknowledged
      line 3: queued
      {read_file("watch.log") else ""}
      """
    expect Peers.received == ["alerts 232001232", "cancellations 232001232", "alerts 232001231"]
    expect log_entries() == [distress, cancel(distress), safety].flat_map(message => {
      ["submitting {message.line()}", "acknowledged {message.line()} | R-1"]
    })
  })
}

test "a malformed line is refused with its reason, and the rest are submitted" {
  mistyped = alert(1, :distress).line().replace("232", "282")
  input = "\u{feff}{alert(2, :safety).line()}\r\n\r\n{mistyped}\nMAYDAY\n{alert(3, :safety).line()}"
  with_inbox(input, () => {
    run = if each(true, false) { run_command("inbox {flags}") } else { run_command(flags, input) }
    expect run.exit_code == 1
    expect run.stderr == """
      line 3: refused: the check digit doesn't match the vessel number
      line 4: refused: expected five fields: vessel number, position, category, time and check digit

      """
    expect Peers.received == ["alerts 232001232", "alerts 232001233"]
  })
}

test "a rejected alert fails the run, and its cancellation isn't sent" {
  with_inbox(lines([alert(9, :distress), cancel(alert(9, :distress))]), () => {
    expect run_command("inbox {flags}").exit_code == 1
    expect Peers.received == ["alerts {unknown_vessel}"]
  })
}

test "nothing is submitted if the run can't start" {
  (arguments, complaint) = each(
    ("inbox --log watch.log", "--limit"),
    ("inbox --limit 0 --log watch.log", "--limit"),
    ("inbox {flags} --timeout 0s", "must be more than 0s"),
    ("RELAY_URL= inbox {flags}", "RELAY_URL"),
    ("missing {flags}", "no such file"),
    ("inbox --limit 2 --log missing/watch.log", "no such file"),
    ("inbox --limit 2 --log ./inbox", "the log can't be the input file"),
  )
  with_inbox(lines([alert(1, :distress)]), () => {
    run = run_command(arguments)
    expect run.exit_code == 2 and run.stderr.contains(complaint)
    expect Peers.received.is_empty()
  })
}
