// What can be seen of a dog's coat, and the names that a person gives for that.
import ./coat { Coat, Merle, Pattern, Pigment }

// `merle` is none if it can't be seen, and then the dog may have no, one or two M.
pub data Look { pigment: Pigment, pattern: Pattern, merle: Merle? }

pub fn of(coat: Coat) -> Look {
  Look { ..exactly(coat), merle: if coat.pattern is :red { none } else { coat.merle } }
}

// The look that fits no other coat, as if hidden merle could be seen.
pub fn exactly(coat: Coat) -> Look {
  Look { pigment: coat.pigment, pattern: coat.pattern, merle: coat.merle }
}

pub fn Look.name(self) -> Text {
  Coat { pigment: @pigment, pattern: @pattern, merle: @merle else :absent }.name()
}

// Whether its name has "sable" and not "merle". A sable with stripes is just called a brindle.
pub fn Look.is_plain_sable(self) -> Bool {
  :agouti(markings) = @pattern else return false
  @merle == :absent
    and (markings.agouti is :wolf_sable or (markings.agouti is :sable and not markings.has_brindle))
}

// Capitals and extra spaces don't matter.
pub fn named(typed: Str) -> Look? {
  // A red's name never says whether it has merle, and every other name does.
  claim if result is some(look) { (look.merle is none) == (look.pattern is :red) }

  name = typed.lower_ascii().split_in(spaces).filter(word => word != "").join(" ")
  of(try coat.all_coats().first_where(it => of(it).name() == name))
}

pub const spaces = ascii_set(" \t\r\n")
