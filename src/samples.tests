// Messages for the other tests.
import ./check_digit
import ./message { Message }
import ./record { Category }

// An alert from the vessel 23200123N, whose time is that many minutes past seven.
pub fn alert(n: check_digit.Digit, category: Category, minute: Int = 0) -> Message {
  digit = check_digit.compute([2, 3, 2, 0, 0, 1, 2, 3, n])
  line = "23200123{n} 50.1,-1.5 {category.name} 2027-03-01T07:{minute.zero_pad(2)}:00Z {digit}"
  message.parse(line) catch fault { panic("{fault.reason}") }
}

pub fn cancel(false_alert: Message) -> Message { Message { ..false_alert, kind: :cancellation } }
