// The watch officer's log, which has a line for each submission and for what came of it:
//
//     2027-01-07T07:31:00.120Z acknowledged 232001230 50.1,-1.5 DISTRESS 2027-01-07T07:30:00Z 1 | R-17
import io
import printf
import time
import ./message { Message }

pub type Event = submitting | acknowledged | rejected | deferred | withdrawn

// `detail` is the relay's receipt, or a reason.
pub data Entry { at: Moment, event: Event, message: Message, detail: Text = "" }

// The detail may come from the relay, so it mustn't be able to start a line of its own.
pub fn Entry.line(self) -> Text {
  fields = "{time.format_ms(@at)} {@event.name} {@message.line()}"
  if @detail.is_empty() { fields } else { "{fields} | {printf.replace_control_chars(@detail)}" }
}

// Returns none if the line isn't an entry.
fn parse_entry(line: [u8]) -> Entry? {
  (fields, detail) = (try line.utf8()).cut_text(" | ")
  (stamp, some(rest)) = fields.cut(' ') else return none
  (event, some(filed)) = rest.cut(' ') else return none
  Entry {
    at: try time.parse(stamp),
    event: try Event.from_name(event),
    message: message.parse(filed) catch _ { return none },
    detail: detail else "",
  }
}

// An open log is locked, since two runs at once couldn't keep to one order or one limit.
pub unique type WatchLog { appender: io.Appender }

// Fails with `busy` if another run has the log.
pub fn open(path: Path) -> WatchLog {
  found = io.open_appender(path, wait: 0s)

  // After an earlier run's sync has failed, the log may read back whole and yet not be on the disk.
  // Nothing shows that, and syncing again doesn't mend it, so each run starts from a new copy.
  if found.size > 0 {
    io.save_with(path, add => {
      found.file.read_with(piece => add(piece))

      // A crash may have left part of a line.
      if found.file.read_exact(found.size - 1, 1) != "\n".bytes { add("\n") }
    })

    return WatchLog { appender: io.open_appender(path, wait: 0s) }
  }

  WatchLog { appender: found }
}

// The entry is on the disk when this returns.
pub fn WatchLog.write(edit self, entry: Entry) {
  @appender.add("{entry.line()}\n")
  @appender.sync()
}

// Passes on each entry, oldest first. A damaged line is reported and passed over, since it mustn't
// keep a distress message from going out.
pub fn WatchLog.each_entry(self, visit: fn(Entry)) {
  var line_number = 0
  @appender.file.each_line(line => {
    line_number += 1
    if parse_entry(line) is some(entry) {
      visit(entry)
    } else {
      Log.line("line {line_number} of the log is damaged, and was ignored")
    }
  })
}
