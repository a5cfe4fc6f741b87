// These tests run the real main against a fake relay, on a simulated disk, network and clock.
import tasks
import unix
import server/scenarios {
  CommandResult, FakeResponse, PeerRequest, Peers, checkpoint, main_host, peer_address, read_file,
  run_command, set_peer, start_command, wait,
}
import ./message { Message }
import ./samples { alert, cancel }

with scenarios

// Every test runs with this limit.
const limit = 2
const flags = "--limit {limit} --log watch.log"

// A relay that rejects the alerts of one vessel, and acknowledges all else.
shared type FakeRelay { received: List<Text> = [] }

const unknown_vessel = "232001239"

FakeRelay is Peers {
  fn respond(edit self, request: PeerRequest) -> FakeResponse {
    vessel = request.text_at("vessel")
    if request.route == ["POST", "cancellations"] {
      expect @received.has("alerts {vessel}") and vessel != unknown_vessel
    }

    @received.push("{request.route[1]} {vessel}")
    if vessel == unknown_vessel {
      return FakeResponse { status: 422, body: `{"reason":"unknown vessel"}` }
    }

    FakeResponse { status: 201, body: `{"receipt":"R-1"}` }
  }
}

with Peers = FakeRelay {}

fn lines(messages: [Message]) -> Text { messages.map(message => "{message.line()}\n").join("") }

// Runs a test's commands on a machine whose file `inbox` has this text.
fn with_inbox(inbox: Str, scene: fn()) {
  variables: [Str] = ["RELAY_URL={peer_address("relay")}"]
  scenarios.run(main, autostart: false, settings: variables, files: [("inbox", inbox)], () => {
    since = checkpoint()
    scene()

    // The limit is on when calls arrive. The fake can't check that, since a fault can make it act
    // on a call long afterward.
    arrivals = since.outgoing_calls("POST").map(call => call.at).sorted()
    for at in limit..arrivals.size { expect arrivals[at] - arrivals[at - limit] > 60_000 }
  })
}

// The log's lines, without their times.
fn log_entries() -> List<Text> {
  log = read_file("watch.log") else panic("there's no log")
  log.lines().map(line => copy (line.cut(' ').1 else line))
}

test "a file's messages are submitted in order, and their acknowledgments are logged" {
  (safety, distress) = (alert(1, :safety), alert(2, :distress))
  with_inbox(lines([safety, cancel(distress), distress]), () => {
    run = run_command("inbox {flags}")
    expect run.exit_code == 0 and run.stderr == ""
    expect run.stdout == """
      line 1: queued
      line 2: held until its alert is filed and acknowledged
      line 3: queued
      {read_file("watch.log") else ""}
      """
    expect Peers.received == ["alerts 232001232", "cancellations 232001232", "alerts 232001231"]
    expect log_entries() == [distress, cancel(distress), safety].flat_map(message => {
      ["submitting {message.line()}", "acknowledged {message.line()} | R-1"]
    })
  })
}

test "a malformed line is refused with its reason, and the rest are submitted" {
  mistyped = alert(1, :distress).line().replace("232", "282")
  input = "\u{feff}{alert(2, :safety).line()}\r\n\r\n{mistyped}\nMAYDAY\n{alert(3, :safety).line()}"
  with_inbox(input, () => {
    run = if each(true, false) { run_command("inbox {flags}") } else { run_command(flags, input) }
    expect run.exit_code == 1
    expect run.stderr == """
      line 3: refused: the check digit doesn't match the vessel number
      line 4: refused: expected five fields: vessel number, position, category, time and check digit

      """
    expect Peers.received == ["alerts 232001232", "alerts 232001233"]
  })
}

test "a rejected alert fails the run, and its cancellation isn't sent" {
  with_inbox(lines([alert(9, :distress), cancel(alert(9, :distress))]), () => {
    expect run_command("inbox {flags}").exit_code == 1
    expect Peers.received == ["alerts {unknown_vessel}"]
  })
}

test "nothing is submitted if the run can't start" {
  (arguments, complaint) = each(
    ("inbox --log watch.log", "--limit"),
    ("inbox --limit 0 --log watch.log", "--limit"),
    ("inbox {flags} --timeout 0s", "must be more than 0s"),
    ("RELAY_URL= inbox {flags}", "RELAY_URL"),
    ("missing {flags}", "no such file"),
    ("inbox --limit 2 --log missing/watch.log", "no such file"),
    ("inbox --limit 2 --log ./inbox", "the log can't be the input file"),
  )
  with_inbox(lines([alert(1, :distress)]), () => {
    run = run_command(arguments)
    expect run.exit_code == 2 and run.stderr.contains(complaint)
    expect Peers.received.is_empty()
  })
}

test "a later run keeps to the same limit, and submits nothing twice" {
  with_inbox(lines([alert(1, :safety), alert(2, :safety)]), () => {
    expect run_command("inbox {flags}").exit_code == 0
    expect run_command("inbox {flags}")
      == CommandResult { stdout: "line 1: already acknowledged\nline 2: already acknowledged\n" }
    start = Clock.monotonic()
    expect run_command(flags, lines([alert(3, :distress)])).exit_code == 0
    expect Peers.received.size == 3 and 1m < Clock.monotonic() - start < 62s
  })
}

test "a later run can cancel an acknowledged alert, but not a rejected one" {
  with_inbox(lines([alert(1, :distress), alert(9, :distress)]), () => {
    _ = run_command("inbox {flags}")
    expect run_command(flags, lines([cancel(alert(1, :distress))])).exit_code == 0
    expect run_command(flags, lines([cancel(alert(9, :distress))])).exit_code == 1
    expect log_entries().last()
      == "withdrawn {cancel(alert(9, :distress)).line()} | its alert was rejected"
    expect run_command(flags, lines([alert(9, :distress)]))
      == CommandResult { exit_code: 1, stdout: "line 1: already rejected\n" }
    expect Peers.received == ["alerts 232001231", "alerts 232001239", "cancellations 232001231"]
  })
}

test "of runs that start at once, one gets the log and the others are refused" {
  with_inbox(lines([alert(1, :safety), alert(2, :safety), alert(3, :safety)]), () => {
    runs = simulate(only: [], () => tasks.map_index(3, _ => run_command("inbox {flags}")))
    expect runs.map(run => run.exit_code).sorted() == [0, 2, 2]
    expect runs.count(run => run.stderr.contains("another run is using the log")) == 2
    expect Peers.received.size == 3
  })
}

// Runs `first_run`, which adds faults, and then runs the command again. The fake relay checks the
// order of cancellations, and `with_inbox` checks the limit.
fn check_rerun(first_run: fn() -> CommandResult) {
  messages = [cancel(alert(1, :distress)), alert(2, :safety), alert(1, :distress)]
  with_inbox(lines(messages), () => {
    _ = first_run()
    expect run_command("inbox {flags}").exit_code == 0
    expect Peers.received.has("cancellations 232001231") and Peers.received.has("alerts 232001232")
    for message in messages {
      expect log_entries().has("acknowledged {message.line()} | R-1")
    }
  })
}

test "whatever fails, running again finishes the job" {
  check_rerun(() => simulate(() => run_command("inbox {flags}")))
}

test "a line that a failed sync left in the log doesn't lose acknowledgments at a power cut" {
  second_fault = each("crash(Disk.truncate_and_reopen, 1)", "error(Disk.size, 1, failed(other))")
  faults = "error(Disk.sync_yielding, {each(1..=7)}, failed(other)), {second_fault}, late_power_loss(after_failed_sync, 1)"
  check_rerun(() => simulate(replay: faults, () => run_command("inbox {flags}")))
}

test "a signal stops the run, and lists what's unfinished" {
  (signal, exit_code) = each((unix.SignalKind.int, 130), (:term, 143), (:hup, 129))
  with_inbox("", () => {
    process = start_command(flags)
    process.type_text(lines([alert(1, :safety), alert(2, :distress), alert(3, :urgency)]))
    wait(10s)
    process.signal(signal)
    expect process.wait_for_exit(1s) == exit_code
    expect process.stderr() == "coastal-relay: stopped\nunfinished: {alert(1, :safety).line()}\n"
  })
}

test "a submission that a signal cuts off is logged, and is unfinished" {
  message = alert(1, :distress)
  with_inbox(lines([message]), () => {
    set_peer("relay", :stall)
    process = start_command("inbox {flags}")
    wait(10s)
    process.signal(:int)
    expect process.wait_for_exit(1s) == 130
    expect process.stderr() == "coastal-relay: stopped\nunfinished: {message.line()}\n"
    expect log_entries().size == 2 and log_entries()[1].starts_with("deferred {message.line()} | ")
  })
}

test "an alert that was cut off has to be filed again before it can be canceled" {
  message = alert(1, :distress)
  with_inbox(lines([message]), () => {
    set_peer("relay", :stall)
    process = start_command("inbox {flags}")
    wait(10s)
    process.signal(:kill)
    _ = process.wait_for_exit(1s)
    set_peer("relay", :ok)

    alone = run_command(flags, lines([cancel(message)]))
    expect alone.exit_code == 1
    expect alone.stdout.ends_with("its alert is neither waiting nor acknowledged\n")
    expect run_command(flags, lines([cancel(message), message])).exit_code == 0
    expect Peers.received.last() == "cancellations 232001231"
  })
}

test "if the log can't be written, the run stops and lists what's unfinished" {
  message = alert(1, :distress)
  with_inbox(lines([message]), () => {
    // The disk fills either before the submission, or before its acknowledgment is logged.
    submissions = each(0, 1)
    main_host().edit_disk(disk => disk.max_file_size = 10 + 100 * submissions)
    run = run_command("inbox {flags}")
    expect run.exit_code == 3 and run.stderr.contains("the log can't be written")
    expect run.stderr.ends_with("\nunfinished: {message.line()}\n")
    expect Peers.received.size == submissions
  })
}
