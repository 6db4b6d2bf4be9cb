// What a puppy looks like, given its alleles, and what people call that.
import ./genes { Allele }

pub data Coat { pigment: Pigment, pattern: Pattern, merle: Merle }

// The color of the nose, and of any dark fur. By tradition a "blue merle" is a black dog, so a blue
// one with merle is called slate.
pub table Pigment | merle_word: Str {
  black           | "blue"
  liver           | "liver"
  blue            | "slate"
  lilac           | "lilac"
}

// Brindle only shows on tan fur, and a mask only on a tan muzzle, so the other cases have neither.
pub type Pattern = solid | agouti(Markings) | red
pub data Markings { agouti: Agouti, has_brindle: Bool, has_mask: Bool }
pub type Agouti = tan_points | sable | wolf_sable

pub type Merle = absent | single | double

pub fn all_coats() -> List<Coat> {
  claim every coat: Coat { result.has(coat) }
  claim every i in 0..result.size {
    every j in 0..i { result[i] != result[j] }
  }

  var patterns: List<Pattern> = [:solid, :red], coats = List<Coat>()
  for agouti in Agouti.all {
    for has_brindle in [false, true] {
      for has_mask in [false, true] {
        patterns.push(:agouti(Markings { agouti, has_brindle, has_mask }))
      }
    }
  }

  for pattern in patterns {
    for pigment in Pigment.all {
      for merle in Merle.all { coats.push(Coat { pigment, pattern, merle }) }
    }
  }

  coats
}

// `alleles` has the puppy's two alleles at each locus, in any order.
pub fn of(alleles: [Allele]) -> Coat {
  claim result == by_dominance(alleles)

  // Two copies of e make a red coat, whatever the other loci say, and nothing else does.
  claim (result.pattern is :red) == (copies(alleles, :red) >= 2)

  // Brown and dilute decide the pigment of every coat, even a red one.
  claim (result.pigment is :liver | :lilac) == (copies(alleles, :brown) >= 2)
  claim (result.pigment is :blue | :lilac) == (copies(alleles, :dilute) >= 2)

  // Merle never appears from nowhere, and no other locus can hide the need for a warning.
  claim result.has_patches() == (alleles.has(:merle) and copies(alleles, :red) < 2)
  claim result.needs_warning() == (copies(alleles, :merle) >= 2)

  Coat {
    pigment: pigment(has_two(alleles, :brown), has_two(alleles, :dilute)),
    pattern: pattern(alleles),
    merle: merle(alleles),
  }
}

pub spec fn copies(alleles: [Allele], wanted: Allele) -> Int {
  alleles.count(allele => allele == wanted)
}

// The rules of dominance, for claims. It shares no code with `of`, which it checks.
pub spec fn by_dominance(alleles: [Allele]) -> Coat {
  is_dilute = copies(alleles, :dilute) >= 2
  pigment: Pigment = if copies(alleles, :brown) >= 2 {
    if is_dilute { :lilac } else { :liver }
  } else {
    if is_dilute { :blue } else { :black }
  }

  has_brindle = copies(alleles, :brindle) > 0
  has_mask = copies(alleles, :mask) > 0
  pattern: Pattern = if copies(alleles, :red) >= 2 {
    :red
  } else if copies(alleles, :dominant_black) > 0 {
    :solid
  } else if copies(alleles, :sable) > 0 {
    :agouti(Markings { agouti: :sable, has_brindle, has_mask })
  } else if copies(alleles, :wolf_sable) > 0 {
    :agouti(Markings { agouti: :wolf_sable, has_brindle, has_mask })
  } else if copies(alleles, :tan_points) > 0 {
    :agouti(Markings { agouti: :tan_points, has_brindle, has_mask })
  } else {
    :solid
  }

  merle: Merle = match copies(alleles, :merle) {
    0 => :absent
    1 => :single
    else => :double
  }

  Coat { pigment, pattern, merle }
}

fn has_two(alleles: [Allele], wanted: Allele) -> Bool {
  alleles.count(allele => allele == wanted) >= 2
}

table pigment(is_brown: Bool, is_dilute: Bool) -> Pigment {
  false | false => :black
  true  | false => :liver
  false | true  => :blue
  true  | true  => :lilac
}

fn pattern(alleles: [Allele]) -> Pattern {
  if has_two(alleles, :red) { :red } else { pattern_unless_red(alleles) }
}

pub fn pattern_unless_red(alleles: [Allele]) -> Pattern {
  if alleles.has(:dominant_black) { return :solid }

  agouti = agouti_of(alleles) else return :solid
  :agouti(Markings { agouti, has_brindle: alleles.has(:brindle), has_mask: alleles.has(:mask) })
}

// Returns none for recessive black.
fn agouti_of(alleles: [Allele]) -> Agouti? {
  if alleles.has(:sable) { return :sable }
  if alleles.has(:wolf_sable) { return :wolf_sable }
  if alleles.has(:tan_points) { :tan_points } else { none }
}

fn merle(alleles: [Allele]) -> Merle {
  if has_two(alleles, :merle) { :double } else if alleles.has(:merle) { :single } else { :absent }
}

// Merle only marks dark pigment, and a recessive red coat has none.
pub fn Coat.has_patches(self) -> Bool { @merle is not :absent and @pattern is not :red }

pub fn Coat.needs_warning(self) -> Bool { @merle is :double }

pub const warning = "Health warning: may be deaf or blind"

// No two coats have the same name.
pub fn Coat.name(self) -> Text {
  match @pattern {
    :solid => @name_with(none)
    :agouti(markings) => @agouti_name(markings)
    :red => red_name(@pigment) + hidden_merle_note(@merle)
  }
}

table red_name(pigment: Pigment) -> Str {
  :black => "red"
  :liver => "copper red with a liver nose"
  :blue  => "pale red with a blue nose"
  :lilac => "creamy red with a lilac nose"
}

table hidden_merle_note(merle: Merle) -> Str {
  :absent => ""
  :single => " (hidden merle)"
  :double => " (hidden double merle)"
}

fn Coat.agouti_name(self, markings: Markings) -> Text {
  var name = @name_with(pattern_word(markings.agouti, markings.has_brindle)), extras = List<Str>()
  if markings.agouti is :tan_points {
    extras.push(if markings.has_brindle { "brindle points" } else { "tan points" })
  }

  if markings.has_mask { extras.push("a mask") }
  if not extras.is_empty() { name.add(" with {extras.join(" and ")}") }
  name
}

table pattern_word(agouti: Agouti, has_brindle: Bool) -> Str? {
  :tan_points | _     => none
  :sable      | false => "sable"
  :sable      | true  => "brindle"
  :wolf_sable | false => "wolf sable"
  :wolf_sable | true  => "wolf sable brindle"
}

// Puts the pigment and merle around a pattern's word, as in "double liver sable merle". Black goes
// without saying before such a word.
fn Coat.name_with(self, pattern_word: Str?) -> Text {
  var words = List<Str>()
  if @merle is :double { words.push("double") }
  if pattern_word is none or @pigment is not :black {
    words.push(if @merle is :absent { @pigment.name } else { @pigment.merle_word })
  }

  if pattern_word is some(word) { words.push(word) }
  if @merle is not :absent { words.push("merle") }
  words.join(" ")
}
