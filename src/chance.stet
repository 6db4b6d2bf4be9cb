// Exact chances, as whole numbers of equal parts.

// A parent passes on an allele in 24 equally likely ways (see litter.stet), and a puppy gets twelve
// alleles, so every chance is a whole number of parts in 24 to the 12th.
pub const certain = 36_520_347_436_056_576

pub type Chance = Int where 0 <= it <= certain

pub data Fraction { numerator: Int, denominator: Int }

pub fn lowest_terms(chance: Chance) -> Fraction {
  // Nothing is rounded.
  claim result.denominator > 0 and result.numerator * certain == chance * result.denominator

  divisor = chance.gcd(certain)
  Fraction { numerator: chance / divisor, denominator: certain / divisor }
}

pub fn fraction_text(chance: Chance) -> Text {
  fraction = lowest_terms(chance)
  "{fraction.numerator}/{fraction.denominator}"
}

// Rounds to a tenth of a percent, but never shows something that's possible as 0%.
pub fn percent_text(chance: Chance) -> Text {
  if 0 < chance < certain.ceil_div(1000) { return "<0.1%" }

  tenths = chance.mul_div(1000, certain, :half_up) else never
  "{tenths / 10}.{tenths % 10}%"
}

expect certain == 24.pow(12)
expect fraction_text(certain) == "1/1"
expect fraction_text(certain / 48 * 9) == "3/16"
expect fraction_text(1) == "1/36520347436056576"
expect percent_text(certain) == "100.0%"
expect percent_text(certain / 16) == "6.3%"
expect percent_text(certain / 3) == "33.3%"
expect percent_text(certain / 864) == "0.1%"
expect percent_text(certain / 1024) == "<0.1%"
