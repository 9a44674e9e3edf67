// Numbers with missing digits, written as in "19?5".

pub const unknown: u8 = '?'

// One character for each place of a number. Each is a digit, or ? if it isn't known.
pub type Digits = Text where it.size <= 4 and it.bytes.all(c => c == unknown or c.is_digit())

// Whether the number could be written this way, with zeros in front to fill the places.
pub spec fn could_spell(digits: [u8], number: Int) -> Bool {
  if digits.is_empty() { return number == 0 }
  last = digits[digits.size - 1]
  (last == '?' or last == '0' + number % 10) and could_spell(digits[..digits.size - 1], number / 10)
}

pub fn fits(digits: Str, number: Size) -> Bool {
  claim result == could_spell(digits.bytes, number)

  var rest = number
  for digit in reverse digits.bytes {
    if digit != unknown and digit != '0' + rest % 10 { return false }
    rest /= 10
  }

  rest == 0
}

// Returns the least and the greatest number that could be written this way.
pub fn extremes(digits: Digits) -> (Int, Int) {
  claim 0 <= result.0 <= result.1 <= 9999
  claim every number: Size {
    if could_spell(digits.bytes, number) { result.0 <= number <= result.1 }
  }

  var least = 0, greatest = 0
  for at, digit in digits.bytes {
    invariant 0 <= least <= greatest < 10.power(at)

    least = least * 10 + if digit == unknown { 0 } else { digit - '0' }
    greatest = greatest * 10 + if digit == unknown { 9 } else { digit - '0' }
  }

  (least, greatest)
}

// The digit in one of a year's four places, which are counted from the left.
pub spec fn digit_at(year: Int, place: Int) -> Int {
  match place {
    0 => year / 1000
    1 => year / 100 % 10
    2 => year / 10 % 10
    else => year % 10
  }
}

pub spec fn agrees_by_place(digits: [u8], year: Int) -> Bool {
  digits.size == 4 and every place in 0..4 {
    digits[place] == '?' or digits[place] == '0' + digit_at(year, place)
  }
}

pub proof fn year_by_place(digits: [u8], year: Int) {
  require digits.size == 4 and 0 <= year <= 9999
  claim could_spell(digits, year) == agrees_by_place(digits, year)
}

// Whether a missing digit comes before a known one, as in "19?5".
pub spec fn has_hole(digits: [u8]) -> Bool {
  any at in 1..digits.size { digits[at - 1] == '?' and digits[at] != '?' }
}
