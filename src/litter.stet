// Crosses two parents, given all that's known of them. A weight is a number of equally likely ways.
import big { Nat }
import ./chance { Chance }
import ./coat { Coat, Merle }
import ./family { Dog, Family }
import ./features { Feature }
import ./genes { Allele, Locus }
import ./looks { Look }
import ./mendel
import ./picks

pub data Outcome { coat: Coat, chance: Chance }

// Each list of alleles that the next puppy may have at one feature's loci, with its weight.
type Weights = Map<List<Allele>, i128>

// Returns each coat that the next puppy may have, the likeliest first.
pub fn cross(family: Family) -> List<Outcome> {
  // The chances add up to one.
  claim every outcome in result {
    outcome.chance.whole.value() == result.sum(it => it.chance.parts.value())
  }

  // Each chance is the one that Mendel's laws give, and none is zero.
  claim every outcome in result {
    outcome.chance.parts.value() == weight_with(family, outcome.coat)
      and outcome.chance.parts.value() > 0
  }

  // No coat that a puppy may have is left out, and none is listed twice.
  claim every possible: Coat {
    if weight_with(family, possible) != 0 { result.any(it => it.coat == possible) }
  }

  claim every i in 0..result.size {
    every j in 0..i { result[i].coat != result[j].coat }
  }

  // The likeliest come first.
  claim every i in 1..result.size {
    result[i - 1].chance.parts.value() >= result[i].chance.parts.value()
  }

  // Nobody is told to expect merle from parents who don't have it.
  claim if not mendel.may_have(family.mother, :merle)
      and not mendel.may_have(family.father, :merle) {
    every outcome in result { outcome.coat.merle is :absent }
  }

  by_feature = Feature.all.map(feature => next_puppy(family, feature))
  var coats = coat.all_coats().map(coat => (coat, coat_weight(by_feature, looks.exactly(coat))))
  coats.retain(((_, parts)) => not parts.is_zero())
  coats.sort_by(((coat, _)) => coat.name())
  coats.sort_with((one, other) => one.1.compare(other.1) > 0)
  whole = total(coats.map(((_, parts)) => parts))
  coats.map(((coat, parts)) => Outcome { coat, chance: Chance { parts, whole } })
}

// The weight of a family whose next puppy has this coat.
pub spec fn weight_with(family: Family, next: Coat) -> Int {
  look = Look { pigment: next.pigment, pattern: next.pattern, merle: next.merle }
  mendel.weight(family.mother, family.father, family.puppies + [look])
}

// Two recessive reds only have red puppies, and every puppy of two double merles has the warning.
pub proof fn like_breeds_like(family: Family) {
  claim if mendel.always_passes(family.mother, :red) and mendel.always_passes(family.father, :red) {
    every outcome in cross(family) { outcome.coat.pattern is :red }
  }

  claim if mendel.always_passes(family.mother, :merle)
      and mendel.always_passes(family.father, :merle) {
    every outcome in cross(family) { outcome.coat.needs_warning() }
  }
}

// If both parents' genotypes may have merle, even as one side of an either-or, some outcome has the
// warning.
pub proof fn risk_is_never_hidden(family: Family) {
  require family.mother.look is none, family.father.look is none, family.puppies.size == 0
  require mendel.may_have(family.mother, :merle), mendel.may_have(family.father, :merle)
  claim if cross(family) returns outcomes { outcomes.any(it => it.coat.needs_warning()) }
}

// The chance that a puppy is a double merle.
pub fn risk(outcomes: [Outcome]) -> Chance {
  Chance {
    parts: total(outcomes.filter(it => it.coat.needs_warning()).map(it => it.chance.parts)),
    whole: total(outcomes.map(it => it.chance.parts)),
  }
}

// The chance that a dog whose look hides merle has an M. It's none for any other dog, and at zero.
pub fn hidden_merle(dog: Dog, mate: Dog, puppies: [Look]) -> Chance? {
  claim if result is some(found) {
    mendel.hides_merle(dog)
      and found.parts.value() > 0
      and found.parts.value() * mendel.weight(dog, mate, puppies)
        == found.whole.value() * mendel.weight_with_merle(dog, mate, puppies)
  } else {
    not mendel.hides_merle(dog) or mendel.weight_with_merle(dog, mate, puppies) == 0
  }

  look = try dog.look
  if look.merle is not none { return none }

  // The other features would multiply the parts and the whole alike.
  parts = weight(seen_as(dog, look, :single), mate, puppies, :merle)
    + weight(seen_as(dog, look, :double), mate, puppies, :merle)
  if parts == 0 { return none }
  Chance { parts: natural(parts), whole: natural(weight(dog, mate, puppies, :merle)) }
}

fn seen_as(dog: Dog, look: Look, merle: Merle) -> Dog {
  Dog { ..dog, look: Look { ..look, merle } }
}

// Whether any genotype fits both a dog's look and its tests.
pub fn can_exist(dog: Dog) -> Bool {
  claim result == any genotype in mendel.genotypes(dog, Locus.all) { mendel.fits(genotype, dog) }

  Feature.all.all(feature => not gametes_by_genotype(dog, feature).is_empty())
}

// Returns the index of the first puppy that can't go with those before it, if there is one.
pub fn first_impossible(family: Family) -> Size? {
  spec mother = family.mother
  spec father = family.father
  claim (result is none)
    == (family.puppies.size == 0 or mendel.weight(mother, father, family.puppies) > 0)
  claim if result is some(at) {
    at < family.puppies.size
      and mendel.weight(mother, father, family.puppies[..at + 1]) == 0
      and every earlier in 0..at {
        mendel.weight(mother, father, family.puppies[..earlier + 1]) > 0
      }
  }

  if family.puppies.is_empty() or can_have(family.mother, family.father, family.puppies) {
    return none
  }

  for at in 0..family.puppies.size - 1 {
    if not can_have(family.mother, family.father, family.puppies[..at + 1]) { return at }
  }

  family.puppies.size - 1
}

fn can_have(mother: Dog, father: Dog, puppies: [Look]) -> Bool {
  Feature.all.all(feature => has_weight(mother, father, puppies, feature))
}

fn total(numbers: [Nat]) -> Nat {
  var sum = Nat.zero()
  for number in numbers { sum = sum.add(number) }
  sum
}

// `by_feature` is in the order of `Feature.all`.
fn coat_weight(by_feature: [Weights], look: Look) -> Nat {
  var product = Nat.from_u64(1)
  for at, feature in Feature.all {
    product = product.mul(natural(feature_weight(by_feature[at], feature, look)))
  }

  product
}

fn natural(ways: i128) -> Nat { big.Integer.from_i128(ways).magnitude }

fn feature_weight(weights: Weights, feature: Feature, look: Look) -> i128 {
  var sum: i128 = 0
  for alleles, ways in weights {
    if feature.fits(alleles, look) { sum += ways }
  }

  sum
}

// The weight of a family, going by one feature alone.
fn weight(mother: Dog, father: Dog, puppies: [Look], feature: Feature) -> i128 {
  sires = gametes_by_genotype(father, feature)
  gametes_by_genotype(mother, feature)
    .sum(eggs => sires.sum(sperm => ways_to_have(offspring(eggs, sperm), feature, puppies)))
}

// Unlike `weight`, this stops at the first pair that counts.
fn has_weight(mother: Dog, father: Dog, puppies: [Look], feature: Feature) -> Bool {
  sires = gametes_by_genotype(father, feature)
  gametes_by_genotype(mother, feature)
    .any(eggs => sires.any(sperm => ways_to_have(offspring(eggs, sperm), feature, puppies) > 0))
}

fn next_puppy(family: Family, feature: Feature) -> Weights {
  var weights = Weights()
  sires = gametes_by_genotype(family.father, feature)
  for eggs in gametes_by_genotype(family.mother, feature) {
    for sperm in sires {
      possible = offspring(eggs, sperm)
      ways = ways_to_have(possible, feature, family.puppies)
      for alleles in take possible { weights.get_or_insert(alleles, 0) += ways }
    }
  }

  weights
}

// For each equally likely genotype at a feature's loci that fits a dog, the lists of alleles that
// it passes on.
fn gametes_by_genotype(dog: Dog, feature: Feature) -> List<List<List<Allele>>> {
  pairs = feature.loci().map(locus => picks.all([dog.gene(locus).first, dog.gene(locus).second]))
  var genotypes = picks.all(pairs)
  if dog.look is some(look) { genotypes.retain(it => feature.fits(it.flatten(), look)) }
  genotypes.map(genotype => picks.all(genotype))
}

// The alleles of each equally likely puppy of one pair.
fn offspring(eggs: [List<Allele>], sperm: [List<Allele>]) -> List<List<Allele>> {
  eggs.flat_map(egg => sperm.map(it => egg + it))
}

fn ways_to_have(possible: [List<Allele>], feature: Feature, puppies: [Look]) -> i128 {
  var ways: i128 = 1
  for puppy in puppies {
    ways *= possible.count(alleles => feature.fits(alleles, puppy))
  }

  ways
}
