// Crosses two parents, given all that's known of them.
import big { Nat }
import ./chance { Chance }
import ./coat { Coat, Merle }
import ./family { Dog, Family }
import ./features { Feature }
import ./looks { Look }
import ./tally
import ./lemmas/factors
import ./lemmas/possible
import ./rules/mendel

pub data Outcome { coat: Coat, chance: Chance }

// Returns each coat that the next puppy may have, the likeliest first.
pub fn cross(family: Family) -> List<Outcome> {
  // The chances add up to one.
  claim every outcome in result {
    outcome.chance.whole.value() == result.sum(it => it.chance.parts.value())
  }

  // Each chance is the one that Mendel's laws give, and none is zero.
  claim every outcome in result {
    outcome.chance.parts.value() == weight_with(family, outcome.coat)
      and outcome.chance.parts.value() > 0
  }

  // No coat that a puppy may have is left out, and none is listed twice.
  claim every next: Coat {
    if weight_with(family, next) != 0 { result.any(it => it.coat == next) }
  }

  claim every i in 0..result.size {
    every j in 0..i { result[i].coat != result[j].coat }
  }

  // The likeliest come first.
  claim every i in 1..result.size {
    result[i - 1].chance.parts.value() >= result[i].chance.parts.value()
  }

  coats = likeliest_first(possible_coats(family))
  whole = total(coats.map(it => it.parts))
  outcomes = coats.map(it => Outcome { coat: it.coat, chance: Chance { parts: it.parts, whole } })
  prove every at, it in coats { outcomes[at].coat == it.coat }
  outcomes
}

// The weight of a family whose next puppy has this coat.
pub spec fn weight_with(family: Family, next: Coat) -> Int {
  mendel.weight(family.mother, family.father, family.puppies + [mendel.only(next)])
}

// Whether any pair of genotypes fits all that's known.
pub spec fn is_possible(family: Family) -> Bool {
  mendel.any_pair_fits(family.mother, family.father, family.puppies)
}

// A coat is listed just when a pair that fits can have it, so a possible family has an outcome.
pub proof fn lists_what_can_be_born(family: Family) {
  claim if cross(family) returns outcomes {
    every next: Coat {
      outcomes.any(it => it.coat == next)
        == mendel.any_pair_fits(family.mother, family.father, family.puppies + [mendel.only(next)])
    }
  }

  claim if cross(family) returns outcomes { (outcomes.size > 0) == is_possible(family) }

  possible.has_next_puppy(family.mother, family.father, family.puppies)
  prove every next: Coat {
    weight_with(family, next) >= 0
      and (weight_with(family, next) > 0)
        == mendel.any_pair_fits(family.mother, family.father, family.puppies + [mendel.only(next)])
  } by {
    factors.when_weight_is_positive(
      family.mother,
      family.father,
      family.puppies + [mendel.only(next)],
    )
    possible.has_weight_if_any_pair_fits(
      family.mother,
      family.father,
      family.puppies + [mendel.only(next)],
    )
  }
}

// Two recessive reds only have red puppies, and every puppy of two double merles has the warning.
pub proof fn like_breeds_like(family: Family) {
  claim if mendel.always_passes(family.mother, :red) and mendel.always_passes(family.father, :red) {
    every outcome in cross(family) { outcome.coat.pattern is :red }
  }

  claim if mendel.always_passes(family.mother, :merle)
      and mendel.always_passes(family.father, :merle) {
    every outcome in cross(family) { outcome.coat.needs_warning() }
  }

  // Nobody is told to expect merle from parents who don't have it.
  claim if not mendel.may_have(family.mother, :merle)
      and not mendel.may_have(family.father, :merle) {
    every outcome in cross(family) { outcome.coat.merle is :absent }
  }

  prove every outcome in cross(family) {
    possible.takes_after(family.mother, family.father, outcome.coat)
  } by {
    possible.puppy_takes_after(family.mother, family.father, family.puppies, outcome.coat)
  }
}

// If both parents may have merle, even as one side of an either-or or under a red coat, some
// outcome has the warning, whatever puppies they've had.
pub proof fn risk_is_never_hidden(family: Family) {
  require is_possible(family),
    mendel.may_carry_merle(family.mother),
    mendel.may_carry_merle(family.father)
  claim if cross(family) returns outcomes { outcomes.any(it => it.coat.needs_warning()) }

  if cross(family) returns outcomes {
    lists_what_can_be_born(family)
    possible.has_weight_if_any_pair_fits(family.mother, family.father, family.puppies)
    possible.double_merle_stays_possible(
      family.mother,
      family.father,
      family.puppies,
      outcomes[0].coat,
    )
  }
}

// The chance that a puppy has any of these coats. There must be some, and all from one litter, so
// that their chances have the same whole.
pub fn total_chance(outcomes: [Outcome]) -> Chance {
  Chance { parts: total(outcomes.map(it => it.chance.parts)), whole: outcomes[0].chance.whole }
}

// The double merles among some of a litter's outcomes, and their chance among all its puppies.
pub data Risk { coat_count: Size, chance: Chance }

// It's none if there's no double merle.
pub fn risk(outcomes: [Outcome]) -> Risk? {
  doubles = outcomes.filter(it => it.coat.needs_warning())
  if doubles.is_empty() { return none }
  Risk { coat_count: doubles.size, chance: total_chance(doubles) }
}

// The chance that a dog whose look hides merle has an M. It's none for any other dog, and at zero.
pub fn hidden_merle(dog: Dog, mate: Dog, puppies: [Look]) -> Chance? {
  claim if result is some(found) {
    mendel.hides_merle(dog)
      and found.parts.value() > 0
      and found.parts.value() * mendel.weight(dog, mate, puppies)
        == found.whole.value() * mendel.weight_with_merle(dog, mate, puppies)
  } else {
    not mendel.hides_merle(dog) or mendel.weight_with_merle(dog, mate, puppies) == 0
  }

  // Only its typed alleles can clear such a dog, and no puppies can.
  claim if mendel.hides_merle(dog)
      and mendel.may_have(dog, :merle)
      and mendel.any_pair_fits(dog, mate, puppies) {
    result is not none
  }

  look = try dog.look
  if look.merle is not none { return none }

  proof {
    factors.merle_goes_by_its_locus(dog, mate, puppies, look)
    possible.has_weight_if_any_pair_fits(dog, mate, puppies)
    if mendel.may_have(dog, :merle) and mendel.any_pair_fits(dog, mate, puppies) {
      possible.merle_stays_possible(dog, mate, puppies, look)
    }
  }

  // The other features would multiply the parts and the whole alike.
  parts = tally.weight(seen_as(dog, look, :single), mate, puppies, :merle)
    + tally.weight(seen_as(dog, look, :double), mate, puppies, :merle)
  if parts == 0 { return none }
  Chance { parts: natural(parts), whole: natural(tally.weight(dog, mate, puppies, :merle)) }
}

fn seen_as(dog: Dog, look: Look, merle: Merle) -> Dog {
  Dog { ..dog, look: Look { ..look, merle } }
}

// Whether any genotype fits both a dog's look and its tests.
pub fn can_exist(dog: Dog) -> Bool {
  claim result == mendel.exists(dog)

  proof possible.exists_by_feature(dog)
  Feature.all.all(feature => not tally.gametes_by_genotype(dog, feature).is_empty())
}

// Returns the index of the first puppy that can't go with those before it, if there is one.
pub fn first_impossible(family: Family) -> Size? {
  spec mother = family.mother
  spec father = family.father
  claim (result is none)
    == (family.puppies.size == 0 or mendel.weight(mother, father, family.puppies) > 0)
  claim if result is some(at) {
    at < family.puppies.size
      and mendel.weight(mother, father, family.puppies[..at + 1]) == 0
      and every earlier in 0..at {
        mendel.weight(mother, father, family.puppies[..earlier + 1]) > 0
      }
  }

  if family.puppies.is_empty() or can_have(family.mother, family.father, family.puppies) {
    return none
  }

  for at in 0..family.puppies.size - 1 {
    if not can_have(family.mother, family.father, family.puppies[..at + 1]) { return at }
  }

  family.puppies.size - 1
}

fn can_have(mother: Dog, father: Dog, puppies: [Look]) -> Bool {
  claim if result {
    mendel.weight(mother, father, puppies) > 0
  } else {
    mendel.weight(mother, father, puppies) == 0
  }

  proof factors.when_weight_is_positive(mother, father, puppies)
  Feature.all.all(feature => tally.has_weight(mother, father, puppies, feature))
}

fn total(numbers: [Nat]) -> Nat {
  claim result.value() == numbers.sum(it => it.value())

  var sum = Nat.zero()
  for number in numbers { sum = sum.add(number) }
  sum
}

data Weighed { coat: Coat, parts: Nat }

spec fn are_distinct(coats: [Weighed]) -> Bool {
  every i in 0..coats.size {
    every j in 0..i { coats[i].coat != coats[j].coat }
  }
}

// Ties go by name.
fn likeliest_first(coats: [Weighed]) -> List<Weighed> {
  claim every it in result { coats.has(it) }
  claim every it in coats { result.has(it) }
  claim if are_distinct(coats) { are_distinct(result) }
  claim every i in 1..result.size { result[i - 1].parts.value() >= result[i].parts.value() }

  var sorted = coats.sorted_by(it => it.coat.name())
  sorted.sort_with((one, other) => one.parts.compare(other.parts) > 0)
  sorted
}

fn possible_coats(family: Family) -> List<Weighed> {
  claim every it in result {
    it.parts.value() == weight_with(family, it.coat) and it.parts.value() > 0
  }

  claim every next: Coat {
    if weight_with(family, next) != 0 { result.any(it => it.coat == next) }
  }

  claim are_distinct(result)

  by_feature = Feature.all.map(feature => tally.next_puppy(family, feature))
  known: ProofOnly<Family> = proof_only(family)
  all = coat.all_coats().map(coat => Weighed { coat, parts: coat_weight(known, by_feature, coat) })
  all.filter(it => not it.parts.is_zero())
}

// `by_feature` is in the order of `Feature.all`.
fn coat_weight(family: ProofOnly<Family>, by_feature: [tally.Weights], next: Coat) -> Nat {
  proved require by_feature.size == 5
    and every at, feature in Feature.all { tally.are_next(by_feature[at], family, feature) }
  claim result.value() == weight_with(family, next)

  look = looks.exactly(next)
  proof factors.weight_is_product(family.mother, family.father, family.puppies + [look])
  proof factors.when_weight_is_positive(family.mother, family.father, family.puppies + [look])
  var product = Nat.from_u64(1)
  for at, feature in Feature.all {
    product = product.mul(natural(tally.feature_weight(by_feature[at], feature, look)))
  }

  product
}

fn natural(ways: i128) -> Nat {
  claim if ways >= 0 { result.value() == ways }

  big.Integer.from_i128(ways).magnitude
}
