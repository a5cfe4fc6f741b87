import time
import ./check_digit { VesselNumber }
import ./record { Category, Latitude, Longitude }

const sample = "232001230 50.1234,-1.5 DISTRESS 2027-01-07T07:30:00Z 1"

test "a record's fields are read" {
  message = parse(sample)
  expect message.kind == :alert
  expect message.record.vessel == [2, 3, 2, 0, 0, 1, 2, 3, 0]
  expect message.record.latitude == 50.1234 and message.record.longitude == -1.5
  expect message.record.category == :distress
  expect message.record.time == Moment.from_seconds(1_799_307_000)
  expect message.line() == sample
}

test "a cancellation repeats its alert's record" {
  expect parse("CANCEL {sample}") == Message { kind: :cancellation, record: parse(sample).record }
  expect parse("cancel {sample}").line() == "CANCEL {sample}"
}

test "another spelling is the same message" {
  expect parse(" 232001230\t+50.123400,-01.50  distress 2027-01-07T08:30:00+01:00 1 ")
    == parse(sample)
}

// Returns what's wrong with the sample once a part of it is replaced.
fn fault_after(part: Str, replacement: Str) -> Malformed? {
  _ = parse(sample.replace(part, replacement)) catch fault { return fault }
  none
}

test fault_after {
  sample, ""                => :field_count
  sample, "CANCEL"          => :field_count
  "Z 1", "Z"                => :field_count
  "Z 1", "Z 1 1"            => :field_count
  "232001230", "23200123"   => :vessel
  "232001230", "0232001230" => :vessel
  "232001230", "23200123O"  => :vessel
  "232001230", "+32001230"  => :vessel
  ",", "/"                  => :position
  "-1.5", ""                => :position
  "-1.5", "1,5"             => :position
  "-1.5", "1E2"             => :position
  "50.1234", "50.1234567"   => :position
  "50.1234", "90"           => none
  "50.1234", "-90"          => none
  "50.1234", "90.000001"    => :latitude
  "50.1234", "-90.000001"   => :latitude
  "-1.5", "180"             => none
  "-1.5", "-180"            => none
  "-1.5", "180.000001"      => :longitude
  "-1.5", "-180.000001"     => :longitude
  "DISTRESS", "ROUTINE"     => :category
  "01-07", "02-30"          => :time
  "00Z", "00"               => :time
  "Z 1", "Z x"              => :check_digit
  "Z 1", "Z 11"             => :check_digit
  "Z 1", "Z 2"              => :wrong_check_digit
}

expect parse([0xff]) fails Malformed.not_utf8

test "a line with one wrong digit in its vessel number is refused" {
  at = each(0..9)
  var line = copy sample.bytes
  line[at] = '0' + (line[at] - '0' + u8(each(1..=9))) % 10
  expect parse(line) fails Malformed.wrong_check_digit
}

// Microseconds since 1970, in the years 0 to 9999.
type Micros = Int where -62_167_219_200_000_000 <= it < 253_402_300_800_000_000

test "a message's line reads back as the same message" (
  kind: Kind,
  vessel: VesselNumber,
  latitude: Latitude,
  longitude: Longitude,
  category: Category,
  micros: Micros,
) {
  number = vessel.map(digit => "{digit}").join("")
  moment = time.format(Moment.epoch() + 1us * micros)
  line = "{number} {latitude},{longitude} {category.name} {moment} {check_digit.compute(vessel)}"
  message = Message { ..parse(line), kind }
  expect message.record.vessel == vessel and message.record.category == category
  expect message.record.latitude == latitude and message.record.longitude == longitude
  expect parse(message.line()) == message
}
