// The station's record format. A record is one line with five fields:
//
//     232001230 50.1234,-1.5 DISTRESS 2027-01-07T07:30:00Z 1
import time
import ./check_digit { Digit, VesselNumber }

// A lower rank is more urgent.
pub table Category | rank: Int | word: Str {
  distress         | 0         | "DISTRESS"
  urgency          | 1         | "URGENCY"
  safety           | 2         | "SAFETY"
}

// North and east are positive.
pub type Degrees = Decimal(6)
pub type Latitude = Degrees where -90 <= it <= 90
pub type Longitude = Degrees where -180 <= it <= 180

pub type Record {
  pub readonly vessel: VesselNumber,
  pub readonly latitude: Latitude,
  pub readonly longitude: Longitude,
  pub readonly category: Category,
  pub readonly time: Moment,
  pub readonly check_digit: Digit,
}
  claim check_digit.accepts(@vessel, @check_digit)

// The reason for a wrong check digit doesn't give the right one. The slip is more likely to be in
// the vessel number, and copying the digit would hide it.
pub table Malformed | reason: Str {
  not_utf8          | "the line isn't UTF-8"
  field_count       | "expected five fields: vessel number, position, category, time and check digit"
  vessel            | "the vessel number must be nine digits"
  position          | "the position must be LATITUDE,LONGITUDE in degrees, with up to six decimals"
  latitude          | "the latitude must be from -90 to 90"
  longitude         | "the longitude must be from -180 to 180"
  category          | "the category must be DISTRESS, URGENCY or SAFETY"
  time              | "the time must be a real one, written like 2027-01-07T07:30:00Z"
  check_digit       | "the check digit must be one digit"
  wrong_check_digit | "the check digit doesn't match the vessel number"
}

pub fn parse(fields: [Str]) -> Record {
  [vessel_field, position_field, category_field, time_field, digit_field] =
    fields else fail Malformed.field_count

  vessel = parse_vessel(vessel_field) else fail Malformed.vessel
  (latitude, longitude) = parse_position(position_field)
  category = Category.from_name(category_field.lower_ascii()) else fail Malformed.category
  moment = time.parse(time_field) else fail Malformed.time
  [character] = digit_field.bytes else fail Malformed.check_digit
  stored = parse_digit(character) else fail Malformed.check_digit
  if not check_digit.accepts(vessel, stored) { fail Malformed.wrong_check_digit }

  Record { vessel, latitude, longitude, category, time: moment, check_digit: stored }
}

fn parse_digit(character: u8) -> Digit? {
  if character is '0'..='9' { character - '0' } else { none }
}

fn parse_vessel(field: Str) -> VesselNumber? {
  var vessel: VesselNumber = [0; 9]
  if field.size != vessel.size { return none }
  for at, character in field.bytes { vessel[at] = try parse_digit(character) }
  vessel
}

fn parse_position(field: Str) -> (Latitude, Longitude) {
  (north, some(east)) = field.cut(',') else fail Malformed.position
  latitude = Latitude.of(parse_degrees(north)) else fail Malformed.latitude
  longitude = Longitude.of(parse_degrees(east)) else fail Malformed.longitude
  (latitude, longitude)
}

fn parse_degrees(text: Str) -> Degrees {
  // `read` would take the E of "1E2" for an exponent, where an operator would mean east.
  if text.bytes.any(character => character.is_letter()) { fail Malformed.position }
  Degrees.read(text) else fail Malformed.position
}

pub fn Record.vessel_text(self) -> Text { @vessel.map(digit => "{digit}").join("") }

pub fn Record.time_text(self) -> Text { time.format(@time).replace(".000Z", "Z") }

// Equal records have the same line, however they were spelled when they were filed.
pub fn Record.line(self) -> Text {
  position =
    "{@latitude.text().without_trailing_zeros()},{@longitude.text().without_trailing_zeros()}"
  "{@vessel_text()} {position} {@category.word} {@time_text()} {@check_digit}"
}
