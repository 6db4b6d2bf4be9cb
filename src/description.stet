// Reads what a person types of a family. A parent is a genotype, or a look such as
// "looks red; B/b", and earlier puppies are names such as "black, liver".
import scan
import ./family { Dog, Family, max_puppies }
import ./litter
import ./looks { Look }
import ./mistakes { Mistake, Problem }
import ./notation
import ./lemmas/possible
import ./rules/mendel

pub fn parent(text: Str) -> Dog {
  // A valid genotype is never rejected, or taken for a look.
  claim if notation.parse(text) returns genes {
    succeeds and result == Dog { look: none, tests: genes }
  }

  // Unless it starts with the word "looks", a mistake in a genotype is passed on as it is.
  claim if notation.parse(text) fails mistake and end_of_looks(text) is none {
    fails found and found == mistake
  }

  // A red's look says nothing about merle.
  claim if succeeds and result.look is some(look) { (look.merle is none) == (look.pattern is :red) }

  // Some genotype fits it.
  claim if succeeds { mendel.exists(result) }

  genes = notation.parse(text) catch mistake {
    return parent_by_looks(text, end_of_looks(text) else fail mistake)
  }

  proof possible.genotype_exists(Dog { look: none, tests: genes })
  Dog { look: none, tests: genes }
}

// Returns the offset just past the word "looks", if the text starts with that.
fn end_of_looks(text: Str) -> Size? {
  var scanner = scan.new(text)
  scanner.skip_while(looks.spaces)
  if scanner.eat_while(notation.symbol_bytes).lower_ascii() == "looks" {
    scanner.offset()
  } else {
    none
  }
}

// All that comes before a mistake is ASCII, so an offset in bytes gives its position.
fn parent_by_looks(text: Str, start: Size) -> Dog {
  (name, loci) = text[start..].cut(';')
  look = read_name(name, start)
  proof possible.look_exists(look)
  typed = loci else return Dog { look, tests: [] }

  semicolon = start + name.size + 1
  tests = notation.parse_tests(typed) catch mistake {
    fail Mistake { ..mistake, position: semicolon + mistake.position }
  }

  dog = Dog { look, tests }
  if not litter.can_exist(dog) {
    lacks_merle = look.merle == :absent and dog.gene(:merle).must_have(:merle)
    problem: Problem = if lacks_merle { :merle_not_in_look } else { :tests_dont_fit }
    fail Mistake { position: semicolon, problem }
  }

  dog
}

// `source` says which --had a puppy is in, and `position` where its name starts there.
pub data Puppy { look: Look, source: Size, position: Int }
pub data PuppyMistake { source: Size, mistake: Mistake }

// `had` has the text of each --had.
pub fn puppies(had: [Text]) -> List<Puppy> {
  // So two valid genotypes are enough.
  claim if had.size == 0 { succeeds and result.size == 0 }

  // A red puppy says nothing about merle.
  claim if succeeds {
    every puppy in result { (puppy.look.merle is none) == (puppy.look.pattern is :red) }
  }

  var found = List<Puppy>()
  for source, text in had {
    var offset = 0
    for typed in text.split(',') {
      look = read_name(typed, offset) catch mistake { fail PuppyMistake { source, mistake } }
      puppy = Puppy { look, source, position: name_position(typed, offset) }
      if found.size == max_puppies { fail puppy.mistake(:too_many_puppies) }
      found.push(puppy)
      offset += typed.size + 1
    }
  }

  found
}

// Fails if no pair that fits the parents could have had all the puppies.
pub fn family_of(mother: Dog, father: Dog, earlier: [Puppy]) -> Family {
  claim if succeeds {
    result.mother == mother
      and result.father == father
      and result.puppies == earlier.map(it => it.look)
  }

  claim succeeds
    == (earlier.size == 0 or mendel.weight(mother, father, earlier.map(it => it.look)) > 0)

  claim if succeeds and mendel.exists(mother) and mendel.exists(father) {
    litter.is_possible(result)
  }

  family = Family { mother, father, puppies: earlier.map(puppy => puppy.look) }
  proof possible.has_weight_if_any_pair_fits(mother, father, family.puppies)
  at = litter.first_impossible(family) else return family
  fail earlier[at].mistake(:impossible_puppy(at + 1, earlier[at].look.name()))
}

fn Puppy.mistake(self, problem: Problem) -> PuppyMistake {
  PuppyMistake { source: @source, mistake: Mistake { position: @position, problem } }
}

// `offset` is where `typed` starts, in the text that it's part of.
fn read_name(typed: Str, offset: Size) -> Look {
  position = name_position(typed, offset)
  name = typed.trim_chars(looks.spaces)
  if name.is_empty() { fail Mistake { position, problem: :missing_name } }
  looks.named(name) else fail Mistake { position, problem: :unknown_name(name) }
}

fn name_position(typed: Str, offset: Size) -> Int { offset + typed.bytes.skip(0, looks.spaces) + 1 }

// The way back from `parent`, with the loci in the usual order.
pub fn written(dog: Dog) -> Text {
  tests = notation.written(dog.tests.sorted_by(gene => Int(gene.locus())))
  look = dog.look else return tests
  if dog.tests.is_empty() { "looks {look.name()}" } else { "looks {look.name()}; {tests}" }
}
