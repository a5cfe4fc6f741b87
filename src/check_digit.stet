// Vessel numbers, and the check digit that guards them against typing mistakes.

pub type Digit = u8 where it <= 9

// The nine digits of a vessel's MMSI, any of which may be 0.
pub type VesselNumber = [Digit; 9]

// Luhn's formula: double every other digit, starting from the last, and add up all the digits that
// result. The check digit brings that sum to a multiple of ten.
pub fn compute(vessel: VesselNumber) -> Digit {
  claim (luhn_sum(vessel) + result) % 10 == 0

  var sum = 0
  for at, digit in vessel {
    sum += if at % 2 == 1 { digit } else if digit < 5 { digit * 2 } else { digit * 2 - 9 }
  }

  Digit((10 - sum % 10) % 10)
}

pub fn accepts(vessel: VesselNumber, stored: Digit) -> Bool {
  claim result == (compute(vessel) == stored)
  claim result == ((luhn_sum(vessel) + stored) % 10 == 0)

  compute(vessel) == stored
}

spec fn luhn_term(at: Int, digit: Int) -> Int {
  if at % 2 == 1 { digit } else { digit * 2 / 10 + digit * 2 % 10 }
}

spec fn luhn_sum(vessel: VesselNumber) -> Int {
  range_list(0, 9).sum(at => luhn_term(at, vessel[at]))
}

// If one digit of an accepted vessel number is changed, the result is rejected.
pub proof fn one_wrong_digit_is_rejected(
  vessel: VesselNumber,
  mistyped: VesselNumber,
  wrong_at: Int,
  stored: Digit,
) {
  require 0 <= wrong_at < 9, accepts(vessel, stored)
  require every at in 0..9 { (mistyped[at] != vessel[at]) == (at == wrong_at) }

  claim not accepts(mistyped, stored)

  // The sum changes by as much as one term does, and that's never a multiple of ten.
  change = luhn_term(wrong_at, mistyped[wrong_at]) - luhn_term(wrong_at, vessel[wrong_at])
  prove luhn_sum(mistyped) == luhn_sum(vessel) + change by { cases wrong_at }
  prove change != 0 and -9 <= change <= 9
}
