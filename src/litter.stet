// Crosses two parents, given all that's known of them. A weight is a number of equally likely ways.
import big { Nat }
import ./chance { Chance }
import ./coat { Coat, Merle }
import ./factors
import ./family { Dog, Family }
import ./features { Feature }
import ./genes { Allele, Locus }
import ./looks { Look }
import ./mendel
import ./picks
import ./possible

pub data Outcome { coat: Coat, chance: Chance }

// Each list of alleles that the next puppy may have at one feature's loci, with its weight.
type Weights = Map<List<Allele>, i128>

// Each equally likely list of alleles that one genotype passes on.
type Gametes = List<List<Allele>>

// Returns each coat that the next puppy may have, the likeliest first.
pub fn cross(family: Family) -> List<Outcome> {
  // The chances add up to one.
  claim every outcome in result {
    outcome.chance.whole.value() == result.sum(it => it.chance.parts.value())
  }

  // Each chance is the one that Mendel's laws give, and none is zero.
  claim every outcome in result {
    outcome.chance.parts.value() == weight_with(family, outcome.coat)
      and outcome.chance.parts.value() > 0
  }

  // No coat that a puppy may have is left out, and none is listed twice.
  claim every next: Coat {
    if weight_with(family, next) != 0 { result.any(it => it.coat == next) }
  }

  claim every i in 0..result.size {
    every j in 0..i { result[i].coat != result[j].coat }
  }

  // The likeliest come first.
  claim every i in 1..result.size {
    result[i - 1].chance.parts.value() >= result[i].chance.parts.value()
  }

  coats = likeliest_first(possible_coats(family))
  whole = total(coats.map(it => it.parts))
  outcomes = coats.map(it => Outcome { coat: it.coat, chance: Chance { parts: it.parts, whole } })
  prove every at, it in coats { outcomes[at].coat == it.coat }
  outcomes
}

// The weight of a family whose next puppy has this coat.
pub spec fn weight_with(family: Family, next: Coat) -> Int {
  mendel.weight(family.mother, family.father, family.puppies + [mendel.only(next)])
}

// Whether any pair of genotypes fits all that's known.
pub spec fn is_possible(family: Family) -> Bool {
  mendel.any_pair_fits(family.mother, family.father, family.puppies)
}

// A coat is listed just when a pair that fits can have it, so a possible family has an outcome.
pub proof fn lists_what_can_be_born(family: Family) {
  claim if cross(family) returns outcomes {
    every next: Coat {
      outcomes.any(it => it.coat == next)
        == mendel.any_pair_fits(family.mother, family.father, family.puppies + [mendel.only(next)])
    }
  }

  claim if cross(family) returns outcomes { (outcomes.size > 0) == is_possible(family) }

  possible.has_next_puppy(family.mother, family.father, family.puppies)
  prove every next: Coat {
    weight_with(family, next) >= 0
      and (weight_with(family, next) > 0)
        == mendel.any_pair_fits(family.mother, family.father, family.puppies + [mendel.only(next)])
  } by {
    factors.weight_is_positive(family.mother, family.father, family.puppies + [mendel.only(next)])
    possible.has_weight_if_any_pair_fits(
      family.mother,
      family.father,
      family.puppies + [mendel.only(next)],
    )
  }
}

// Two recessive reds only have red puppies, and every puppy of two double merles has the warning.
pub proof fn like_breeds_like(family: Family) {
  claim if mendel.always_passes(family.mother, :red) and mendel.always_passes(family.father, :red) {
    every outcome in cross(family) { outcome.coat.pattern is :red }
  }

  claim if mendel.always_passes(family.mother, :merle)
      and mendel.always_passes(family.father, :merle) {
    every outcome in cross(family) { outcome.coat.needs_warning() }
  }

  // Nobody is told to expect merle from parents who don't have it.
  claim if not mendel.may_have(family.mother, :merle)
      and not mendel.may_have(family.father, :merle) {
    every outcome in cross(family) { outcome.coat.merle is :absent }
  }

  prove every outcome in cross(family) {
    possible.takes_after(family.mother, family.father, outcome.coat)
  } by {
    possible.puppy_takes_after(family.mother, family.father, family.puppies, outcome.coat)
  }
}

// If both parents may have merle, even as one side of an either-or or under a red coat, some
// outcome has the warning, whatever puppies they've had.
pub proof fn risk_is_never_hidden(family: Family) {
  require is_possible(family),
    mendel.may_carry_merle(family.mother),
    mendel.may_carry_merle(family.father)
  claim if cross(family) returns outcomes { outcomes.any(it => it.coat.needs_warning()) }

  if cross(family) returns outcomes {
    lists_what_can_be_born(family)
    possible.has_weight_if_any_pair_fits(family.mother, family.father, family.puppies)
    possible.double_merle_stays_possible(
      family.mother,
      family.father,
      family.puppies,
      outcomes[0].coat,
    )
    prove weight_with(family, Coat { ..outcomes[0].coat, merle: :double }) > 0
  }
}

// The chance that a puppy is a double merle.
pub fn risk(outcomes: [Outcome]) -> Chance {
  Chance {
    parts: total(outcomes.filter(it => it.coat.needs_warning()).map(it => it.chance.parts)),
    whole: total(outcomes.map(it => it.chance.parts)),
  }
}

// The chance that a dog whose look hides merle has an M. It's none for any other dog, and at zero.
pub fn hidden_merle(dog: Dog, mate: Dog, puppies: [Look]) -> Chance? {
  claim if result is some(found) {
    mendel.hides_merle(dog)
      and found.parts.value() > 0
      and found.parts.value() * mendel.weight(dog, mate, puppies)
        == found.whole.value() * mendel.weight_with_merle(dog, mate, puppies)
  } else {
    not mendel.hides_merle(dog) or mendel.weight_with_merle(dog, mate, puppies) == 0
  }

  // Only its typed alleles can clear such a dog, and no puppies can.
  claim if mendel.hides_merle(dog)
      and mendel.may_have(dog, :merle)
      and mendel.any_pair_fits(dog, mate, puppies) {
    result is not none
  }

  look = try dog.look
  if look.merle is not none { return none }

  proof {
    factors.merle_goes_by_its_locus(dog, mate, puppies, look)
    possible.has_weight_if_any_pair_fits(dog, mate, puppies)
    if mendel.may_have(dog, :merle) and mendel.any_pair_fits(dog, mate, puppies) {
      possible.merle_stays_possible(dog, mate, puppies, look)
    }
  }

  // The other features would multiply the parts and the whole alike.
  parts = weight(seen_as(dog, look, :single), mate, puppies, :merle)
    + weight(seen_as(dog, look, :double), mate, puppies, :merle)
  if parts == 0 { return none }
  Chance { parts: natural(parts), whole: natural(weight(dog, mate, puppies, :merle)) }
}

fn seen_as(dog: Dog, look: Look, merle: Merle) -> Dog {
  Dog { ..dog, look: Look { ..look, merle } }
}

// Whether any genotype fits both a dog's look and its tests.
pub fn can_exist(dog: Dog) -> Bool {
  claim result == mendel.exists(dog)

  proof possible.exists_by_feature(dog)
  Feature.all.all(feature => not gametes_by_genotype(dog, feature).is_empty())
}

// Returns the index of the first puppy that can't go with those before it, if there is one.
pub fn first_impossible(family: Family) -> Size? {
  spec mother = family.mother
  spec father = family.father
  claim (result is none)
    == (family.puppies.size == 0 or mendel.weight(mother, father, family.puppies) > 0)
  claim if result is some(at) {
    at < family.puppies.size
      and mendel.weight(mother, father, family.puppies[..at + 1]) == 0
      and every earlier in 0..at {
        mendel.weight(mother, father, family.puppies[..earlier + 1]) > 0
      }
  }

  if family.puppies.is_empty() or can_have(family.mother, family.father, family.puppies) {
    return none
  }

  for at in 0..family.puppies.size - 1 {
    if not can_have(family.mother, family.father, family.puppies[..at + 1]) { return at }
  }

  family.puppies.size - 1
}

fn can_have(mother: Dog, father: Dog, puppies: [Look]) -> Bool {
  claim if result {
    mendel.weight(mother, father, puppies) > 0
  } else {
    mendel.weight(mother, father, puppies) == 0
  }

  proof factors.weight_is_positive(mother, father, puppies)
  Feature.all.all(feature => has_weight(mother, father, puppies, feature))
}

fn total(numbers: [Nat]) -> Nat {
  claim result.value() == numbers.sum(it => it.value())

  var sum = Nat.zero()
  for number in numbers { sum = sum.add(number) }
  sum
}

data Weighed { coat: Coat, parts: Nat }

spec fn are_distinct(coats: [Weighed]) -> Bool {
  every i in 0..coats.size {
    every j in 0..i { coats[i].coat != coats[j].coat }
  }
}

// Ties go by name.
fn likeliest_first(coats: [Weighed]) -> List<Weighed> {
  claim every it in result { coats.has(it) }
  claim every it in coats { result.has(it) }
  claim if are_distinct(coats) { are_distinct(result) }
  claim every i in 1..result.size { result[i - 1].parts.value() >= result[i].parts.value() }

  var sorted = coats.sorted_by(it => it.coat.name())
  sorted.sort_with((one, other) => one.parts.compare(other.parts) > 0)
  sorted
}

fn possible_coats(family: Family) -> List<Weighed> {
  claim every it in result {
    it.parts.value() == weight_with(family, it.coat) and it.parts.value() > 0
  }

  claim every next: Coat {
    if weight_with(family, next) != 0 { result.any(it => it.coat == next) }
  }

  claim are_distinct(result)

  by_feature = Feature.all.map(feature => next_puppy(family, feature))
  known: ProofOnly<Family> = proof_only(family)
  all = coat.all_coats().map(coat => Weighed { coat, parts: coat_weight(known, by_feature, coat) })
  all.filter(it => not it.parts.is_zero())
}

// `by_feature` is in the order of `Feature.all`.
fn coat_weight(family: ProofOnly<Family>, by_feature: [Weights], next: Coat) -> Nat {
  proved require by_feature.size == 5
    and every at, feature in Feature.all { are_next(by_feature[at], family, feature) }
  claim result.value() == weight_with(family, next)

  look = looks.exactly(next)
  proof factors.weight_is_product(family.mother, family.father, family.puppies + [look])
  proof factors.weight_is_positive(family.mother, family.father, family.puppies + [look])
  var product = Nat.from_u64(1)
  for at, feature in Feature.all {
    product = product.mul(natural(feature_weight(by_feature[at], feature, look)))
  }

  product
}

fn natural(ways: i128) -> Nat {
  claim if ways >= 0 { result.value() == ways }

  big.Integer.from_i128(ways).magnitude
}

spec fn weight_of(look: Look, entries: [MapEntry<List<Allele>, i128>], loci: [Locus]) -> Int {
  entries.sum(entry => if factors.has_look(entry.key, look, loci) { entry.value } else { 0 })
}

// Whether these give a feature's weight for each look that the next puppy may have.
spec fn are_next(weights: Weights, family: Family, feature: Feature) -> Bool {
  every look: Look {
    weight_of(look, weights.entry_list(), feature.loci())
      == factors.weight(family.mother, family.father, family.puppies + [look], feature.loci())
  }
}

fn feature_weight(weights: Weights, feature: Feature, look: Look) -> i128 {
  claim result == weight_of(look, weights.entry_list(), feature.loci())

  var sum: i128 = 0
  for alleles, ways in weights {
    invariant sum + weight_of(look, _rest.entry_list(), feature.loci())
      == weight_of(look, weights.entry_list(), feature.loci())

    if feature.fits(alleles, look) { sum += ways }
  }

  sum
}

// The weight of a family, going by one feature alone.
fn weight(mother: Dog, father: Dog, puppies: [Look], feature: Feature) -> i128 {
  claim result == factors.weight(mother, father, puppies, feature.loci()) and result >= 0

  dams = gametes_by_genotype(mother, feature)
  sires = gametes_by_genotype(father, feature)
  proof factors.gametes_give_the_weight(mother, father, puppies, feature.loci())
  proof factors.weight_among_is_positive(dams, sires, puppies, feature.loci())
  var sum: i128 = 0
  for at, eggs in dams {
    invariant sum == factors.weight_among(dams[..at], sires, puppies, feature.loci())

    spec before = sum
    for next, sperm in sires {
      invariant sum == before + factors.dam_weight(eggs, sires[..next], puppies, feature.loci())

      sum += ways_to_have(offspring(eggs, sperm), feature, puppies)
    }
  }

  sum
}

// Unlike `weight`, this stops at the first pair that counts.
fn has_weight(mother: Dog, father: Dog, puppies: [Look], feature: Feature) -> Bool {
  claim result == (factors.weight(mother, father, puppies, feature.loci()) > 0)

  dams = gametes_by_genotype(mother, feature)
  sires = gametes_by_genotype(father, feature)
  proof factors.gametes_give_the_weight(mother, father, puppies, feature.loci())
  proof factors.weight_among_is_positive(dams, sires, puppies, feature.loci())
  dams.any(eggs => sires.any(sperm => ways_to_have(offspring(eggs, sperm), feature, puppies) > 0))
}

fn next_puppy(family: Family, feature: Feature) -> Weights {
  claim are_next(result, family, feature)

  spec loci = feature.loci()
  dams = gametes_by_genotype(family.mother, feature)
  sires = gametes_by_genotype(family.father, feature)
  var weights = Weights()
  for at, eggs in dams {
    invariant every look: Look {
      weight_of(look, weights.entry_list(), loci)
        == factors.weight_among(dams[..at], sires, family.puppies + [look], loci)
    }

    add_dam(edit weights, eggs, sires, feature, family.puppies)
  }

  prove every look: Look {
    factors.weight(family.mother, family.father, family.puppies + [look], loci)
      == factors.weight_among(dams, sires, family.puppies + [look], loci)
  } by {
    factors.gametes_give_the_weight(family.mother, family.father, family.puppies + [look], loci)
  }

  weights
}

fn add_dam(
  edit weights: Weights,
  eggs: Gametes,
  sires: [Gametes],
  feature: Feature,
  puppies: [Look],
) {
  spec loci = feature.loci()
  claim every look: Look {
    weight_of(look, weights.entry_list(), loci)
      == weight_of(look, (old weights).entry_list(), loci)
        + sires.sum(sperm => factors.ways_among(picks.joined(eggs, sperm), puppies + [look], loci))
  }

  for at, sperm in sires {
    invariant every look: Look {
      weight_of(look, weights.entry_list(), loci)
        == weight_of(look, (old weights).entry_list(), loci) + sires[..at].sum(
          it => factors.ways_among(picks.joined(eggs, it), puppies + [look], loci)
        )
    }

    add_pair(edit weights, offspring(eggs, sperm), feature, puppies)
  }
}

// Each of a pair's possible puppies counts for as many ways as the pair had the earlier ones.
fn add_pair(edit weights: Weights, litter: [List<Allele>], feature: Feature, puppies: [Look]) {
  spec loci = feature.loci()
  claim every look: Look {
    weight_of(look, weights.entry_list(), loci)
      == weight_of(look, (old weights).entry_list(), loci)
        + factors.ways_among(litter, puppies + [look], loci)
  }

  ways = ways_to_have(litter, feature, puppies)
  for at, alleles in litter {
    invariant every look: Look {
      weight_of(look, weights.entry_list(), loci)
        == weight_of(look, (old weights).entry_list(), loci)
          + ways * litter[..at].count(it => factors.has_look(it, look, loci))
    }

    weights.get_or_insert(alleles, 0) += ways
  }
}

// Returns the gametes of each equally likely genotype at a feature's loci that fits a dog.
fn gametes_by_genotype(dog: Dog, feature: Feature) -> List<Gametes> {
  claim result == factors.gametes(dog, feature.loci())

  genotypes = picks.all(feature.loci().map(locus => pairs(dog, locus)))
  prove genotypes == mendel.genotypes(dog, feature.loci())
  fitting = genotypes.filter(genotype => fits(genotype, dog, feature))
  fitting.map(genotype => picks.all(genotype))
}

fn pairs(dog: Dog, locus: Locus) -> List<List<Allele>> {
  claim result == picks.of(mendel.sides(dog, locus))

  gene = dog.gene(locus)
  prove [gene.first, gene.second] == mendel.sides(dog, locus)
  picks.all([gene.first, gene.second])
}

fn fits(genotype: [List<Allele>], dog: Dog, feature: Feature) -> Bool {
  claim result == factors.fits(genotype, dog, feature.loci())

  look = dog.look else return true
  feature.fits(genotype.flatten(), look)
}

// The alleles of each equally likely puppy of one pair.
fn offspring(eggs: Gametes, sperm: Gametes) -> List<List<Allele>> {
  claim result == picks.joined(eggs, sperm)

  eggs.flat_map(egg => sperm.map(it => egg + it))
}

fn ways_to_have(litter: [List<Allele>], feature: Feature, puppies: [Look]) -> i128 {
  claim result == factors.ways_among(litter, puppies, feature.loci())

  var ways: i128 = 1
  for at, puppy in puppies {
    invariant ways == factors.ways_among(litter, puppies[..at], feature.loci())

    ways *= litter.count(alleles => feature.fits(alleles, puppy))
  }

  ways
}
