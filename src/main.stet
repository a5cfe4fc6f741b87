// coastal-relay [FILE] --limit N --log LOG [--timeout TIME]
//
// RELAY_URL says where the relay is.
import cli
import client
import error
import io
import settings
import sockets
import system
import ./input
import ./pace
import ./relay { HttpRelay, Relay }
import ./station { Station }

// Checks the messages in FILE or on standard input, and submits them to the relay at RELAY_URL.
data Options {
  file: cli.File?,
  limit: pace.Limit,       // how many submissions the relay takes in a minute
  log: cli.File,           // the watch officer's log
  timeout: Timeout = 30s,  // how long to wait for each reply
}

type Timeout = Duration where it > 0s, "must be more than 0s"

Options is cli.Cli { file as "FILE", log as "--log LOG" }

table Outcome      | exit_code: u8 {
  all_acknowledged | 0
  some_failed      | 1
  not_started      | 2
  stopped          | 3
}

fn configured_relay(timeout: Duration) -> HttpRelay {
  url = settings.url("RELAY_URL") else fail error.other("RELAY_URL isn't set")
  relay.at(url, timeout)
}

fn open_station(options: Options) -> Station {
  if options.file is some(file) and io.is_same_file(file.path(), options.log.path()) {
    fail error.other("the log can't be the input file")
  }

  station.open(options.log.path(), options.limit) catch io.Error { reason: :busy, .. } {
    fail error.other("another run is using the log")
  }
}

fn run(options: Options) -> Outcome {
  provider = configured_relay(options.timeout)
  var operator = if options.file is some(file) {
    input.whole(io.reader(file.path()).read_all())
  } else {
    input.live()
  }

  var watch = open_station(options)

  // The station reports each failed call itself.
  with Http = client.new_pool(quiet: true), Relay = provider {
    watch.run(edit operator) catch e {
      match e {
        station.Canceled(_) => Log.line("coastal-relay: stopped")
        io.Error(cause) =>
          Log.line("coastal-relay: stopped, since the log can't be written: {cause}")
      }

      for message in watch.unfinished() {
        Log.line("unfinished: {system.unquoted_line(message.line())}")
      }

      return :stopped
    }
  }

  if watch.has_failures { :some_failed } else { :all_acknowledged }
}

fn main() -> u8 {
  options = cli.read<Options>("coastal-relay") catch e { return cli.report(e) }
  (outcome, received) = sockets.until_signal([:int, :term, :hup], 5s, () => run(options)) catch e {
    return io.report(Outcome.not_started.exit_code, "coastal-relay: {e}")
  }

  if received is some(signal) { Signals.exit_with_signal(signal) }
  outcome.exit_code
}
