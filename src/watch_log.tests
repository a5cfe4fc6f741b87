import system { FakeDisk }
import ./samples { alert, cancel }

with Fs, Disk, FileInfo, FileControl = FakeDisk.new()

fn acknowledgment(receipt: Str) -> Entry {
  Entry { at: Moment.epoch(), event: :acknowledged, message: alert(0, :distress), detail: receipt }
}

const fields =
  "1970-01-01T00:00:00.000Z acknowledged 232001230 50.1,-1.5 DISTRESS 2027-03-01T07:00:00Z 1"

test "an entry starts on a new line, after whatever the log had" {
  (had, kept) = each(("", ""), ("whole\n", "whole\n"), ("tor", "tor\n"))
  io.save("watch.log", had)
  var log = open("watch.log")
  log.write(acknowledgment("R-17"))
  expect io.read_text("watch.log") == "{kept}{fields} | R-17\n"
}

test "a receipt can't forge a line or control the terminal" {
  line = acknowledgment("R-17\r\n{fields}\u{1b}[2J").line()
  expect line.bytes.all(byte => byte >= ' ')
}

test "a log that's in use can't be opened" {
  _first = open("watch.log")
  expect open("watch.log") fails io.Error { reason: :busy, .. }
}

test "entries are read back, and a damaged line is passed over" (
  event: Event,
  is_cancellation: Bool,
) {
  message = if is_cancellation { cancel(alert(1, :safety)) } else { alert(1, :safety) }
  entry = Entry { at: Moment.from_ms(1234), event, message, detail: each("", "R-1", "a | b") }
  io.save("watch.log", "{fields[..fields.size - 1]}\n")
  var log = open("watch.log"), entries = List<Entry>()
  log.write(entry)
  log.each_entry(found => entries.push(found))
  expect entries == [entry]
}
