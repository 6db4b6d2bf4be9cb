// Exact chances, as whole numbers of equal parts.
import big { Nat }

pub data Chance { parts: Nat, whole: Nat } where not whole.is_zero()

pub fn of(parts: u64, whole: u64) -> Chance {
  Chance { parts: Nat.from_u64(parts), whole: Nat.from_u64(whole) }
}

// This is Euclid's algorithm, which puts the fraction back together from its quotients. std's gcd
// isn't proved, so the claim couldn't rest on it.
pub fn lowest_terms(chance: Chance) -> Chance {
  // Nothing is rounded.
  claim result.parts.value() * chance.whole.value() == chance.parts.value() * result.whole.value()

  division = chance.whole.div_rem(chance.parts) else return of(0, 1)
  rest = lowest_terms(Chance { parts: division.remainder, whole: copy chance.parts })
  Chance { parts: rest.whole, whole: division.quotient.mul(rest.whole).add(rest.parts) }
}

pub fn fraction_text(chance: Chance) -> Text {
  fraction = lowest_terms(chance)
  "{fraction.parts}/{fraction.whole}"
}

// Rounds to a tenth of a percent, but never shows something that's possible as 0%, or something
// that's uncertain as 100%.
pub fn percent_text(chance: Chance) -> Text {
  (parts, whole) = (chance.parts.to_integer(), chance.whole.to_integer())
  if is_slight(parts, whole) { return "<0.1%" }
  if is_slight(whole.sub(parts), whole) { return ">99.9%" }

  tenths = parts.mul_int(1000).div_rounded(whole, :half_up)?.to_int() else panic("it's at most 1")
  "{tenths / 10}.{tenths % 10}%"
}

fn is_slight(parts: big.Integer, whole: big.Integer) -> Bool {
  not parts.is_zero() and parts.mul_int(1000).compare(whole) < 0
}

expect fraction_text(of(24, 24)) == "1/1"
expect fraction_text(of(9, 48)) == "3/16"
expect fraction_text(of(1, 36_520_347_436_056_576)) == "1/36520347436056576"
expect percent_text(of(24, 24)) == "100.0%"
expect percent_text(of(1, 16)) == "6.3%"
expect percent_text(of(1, 3)) == "33.3%"
expect percent_text(of(1, 864)) == "0.1%"
expect percent_text(of(1, 1024)) == "<0.1%"
expect percent_text(of(1023, 1024)) == ">99.9%"
