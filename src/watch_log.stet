// The watch officer's log, which has a line for each submission and for what came of it:
//
//     2027-01-07T07:31:00.120Z acknowledged 232001230 50.1,-1.5 DISTRESS 2027-01-07T07:30:00Z 1 | R-17
import io
import printf
import time
import ./message { Message }

pub type Event = submitting | acknowledged | rejected | deferred | withdrawn

// `detail` is the relay's receipt, or a reason.
pub data Entry { at: Moment, event: Event, message: Message, detail: Text = "" }

// The detail may come from the relay, so it mustn't be able to start a line of its own.
pub fn Entry.line(self) -> Text {
  fields = "{time.format_ms(@at)} {@event.name} {@message.line()}"
  if @detail.is_empty() { fields } else { "{fields} | {printf.replace_control_chars(@detail)}" }
}

// An open log is locked, since two runs at once couldn't keep to one order or one limit.
pub unique type WatchLog { appender: io.Appender }

// Fails with `busy` if another run has the log.
pub fn open(path: Path) -> WatchLog {
  var appender = io.open_appender(path, wait: 0s)

  // A crash may have left part of a line.
  if appender.size > 0 and appender.file.read_exact(appender.size - 1, 1) != "\n".bytes {
    appender.add("\n")
  }

  WatchLog { appender }
}

// The entry is on the disk when this returns.
pub fn WatchLog.write(edit self, entry: Entry) {
  @appender.add("{entry.line()}\n")
  @appender.sync()
}
