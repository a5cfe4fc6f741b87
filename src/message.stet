// What an operator files: a record, which is an alert, or CANCEL and then the record of a false
// one.
import ./record { Malformed, Record }

pub type Kind = alert | cancellation

// Two messages with the same fields are the same message.
pub data Message { kind: Kind, record: Record }

const cancel_word = "CANCEL"

pub fn parse(line: [u8]) -> Message {
  text = line.utf8() else fail Malformed.not_utf8
  words = text.words().list()
  if words.first() is some(first) and first.equals_no_case_ascii(cancel_word) {
    return Message { kind: :cancellation, record: record.parse(words[1..]) }
  }

  Message { kind: :alert, record: record.parse(words) }
}

// The alert that this message cancels, or the message itself if it's an alert.
pub fn Message.alert(self) -> Message { Message { kind: :alert, record: @record } }

pub fn Message.line(self) -> Text {
  match @kind {
    :alert => @record.line()
    :cancellation => "{cancel_word} {@record.line()}"
  }
}
