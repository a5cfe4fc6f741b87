// The operator's lines, from a file that has been read whole, or from standard input as they come.
import streams { LineReader }
import system
import tasks

// Lines that are pasted or piped in together are taken together, so that the most urgent of them
// goes first. Such a burst ends at a short silence, or after a second if there's none.
const silence = 50ms
const longest_burst = 1s

const chunk_bytes = 1 << 16

pub unique type Input { unsplit: List<u8>, lines: LineReader, pub readonly has_ended: Bool }

pub fn whole(take contents: List<u8>) -> Input {
  Input { unsplit: contents, lines: LineReader.new(system.no_limit), has_ended: true }
}

pub fn live() -> Input {
  Input { unsplit: [], lines: LineReader.new(system.no_limit), has_ended: false }
}

// Standard input couldn't be read, and counts as ended.
pub data Unreadable {}

// Waits for up to `patience`, or until more input has come. It returns at once if it's canceled.
pub fn Input.wait(edit self, patience: Duration) {
  if @has_ended {
    _ = tasks.sleep(patience)
    return
  }

  // A read needs a moment even to take what has already come.
  if not @read_chunk(max(patience, 1ms)) { return }
  burst_end = Clock.monotonic() + longest_burst
  while Clock.monotonic() < burst_end and @read_chunk(silence) {}
}

// Returns whether anything came.
fn Input.read_chunk(edit self, patience: Duration) -> Bool {
  match tasks.limit_waits(patience, () => Stdin.read(chunk_bytes)) {
    :ok(chunk) => {
      @unsplit.extend(chunk)
      return true
    }
    :timed_out | :canceled => {}
    :closed => @has_ended = true
    :failed(_) | :malformed => {
      @has_ended = true
      fail Unreadable {}
    }
  }

  false
}

pub data Line { number: Int, bytes: List<u8> }

// Returns the next line, if all of it has come.
pub fn Input.next_line(edit self) -> Line? {
  has_line = @lines.next_from_buffer(edit @unsplit, @has_ended) catch _ {
    panic("lines have no length limit")
  }

  if not has_line { return none }

  // Some editors begin a file with a byte-order mark.
  line = @lines.line()
  Line { number: @lines.number, bytes: line.strip_prefix("\u{feff}") else line }
}
