// Adds up the weights of every pair of parents, going by one feature alone. A weight is a number of
// equally likely ways.
import ./family { Dog, Family }
import ./features { Feature }
import ./genes { Allele, Locus }
import ./looks { Look }
import ./picks
import ./lemmas/factors
import ./rules/mendel

// Each list of alleles that the next puppy may have at one feature's loci, with its weight.
pub type Weights = Map<List<Allele>, i128>

// Each equally likely list of alleles that one genotype passes on.
type Gametes = List<List<Allele>>

spec fn weight_of(look: Look, entries: [MapEntry<List<Allele>, i128>], loci: [Locus]) -> Int {
  entries.sum(entry => if factors.has_look(entry.key, look, loci) { entry.value } else { 0 })
}

// Whether these give a feature's weight for each look that the next puppy may have.
pub spec fn are_next(weights: Weights, family: Family, feature: Feature) -> Bool {
  every look: Look {
    weight_of(look, weights.entry_list(), feature.loci())
      == factors.weight(family.mother, family.father, family.puppies + [look], feature.loci())
  }
}

pub fn feature_weight(weights: Weights, feature: Feature, look: Look) -> i128 {
  claim result == weight_of(look, weights.entry_list(), feature.loci())

  var sum: i128 = 0
  for alleles, ways in weights {
    if feature.fits(alleles, look) { sum += ways }
  }

  sum
}

// The weight of a family, going by one feature alone.
pub fn weight(mother: Dog, father: Dog, puppies: [Look], feature: Feature) -> i128 {
  claim result == factors.weight(mother, father, puppies, feature.loci()) and result >= 0

  dams = gametes_by_genotype(mother, feature)
  sires = gametes_by_genotype(father, feature)
  proof factors.gametes_give_the_weight(mother, father, puppies, feature.loci())
  proof factors.when_weight_among_is_positive(dams, sires, puppies, feature.loci())
  var sum: i128 = 0
  for at, eggs in dams {
    invariant sum == factors.weight_among(dams[..at], sires, puppies, feature.loci())

    spec before = sum
    for next, sperm in sires {
      invariant sum == before + factors.dam_weight(eggs, sires[..next], puppies, feature.loci())

      sum += ways_to_have(offspring(eggs, sperm), feature, puppies)
    }
  }

  sum
}

// Unlike `weight`, this stops at the first pair that counts.
pub fn has_weight(mother: Dog, father: Dog, puppies: [Look], feature: Feature) -> Bool {
  claim result == (factors.weight(mother, father, puppies, feature.loci()) > 0)

  dams = gametes_by_genotype(mother, feature)
  sires = gametes_by_genotype(father, feature)
  proof factors.gametes_give_the_weight(mother, father, puppies, feature.loci())
  proof factors.when_weight_among_is_positive(dams, sires, puppies, feature.loci())
  dams.any(eggs => sires.any(sperm => ways_to_have(offspring(eggs, sperm), feature, puppies) > 0))
}

pub fn next_puppy(family: Family, feature: Feature) -> Weights {
  claim are_next(result, family, feature)

  spec loci = feature.loci()
  dams = gametes_by_genotype(family.mother, feature)
  sires = gametes_by_genotype(family.father, feature)
  var weights = Weights()
  for at, eggs in dams {
    invariant every look: Look {
      weight_of(look, weights.entry_list(), loci)
        == factors.weight_among(dams[..at], sires, family.puppies + [look], loci)
    }

    add_dam(edit weights, eggs, sires, feature, family.puppies)
  }

  prove every look: Look {
    factors.weight(family.mother, family.father, family.puppies + [look], loci)
      == factors.weight_among(dams, sires, family.puppies + [look], loci)
  } by {
    factors.gametes_give_the_weight(family.mother, family.father, family.puppies + [look], loci)
  }

  weights
}

fn add_dam(
  edit weights: Weights,
  eggs: Gametes,
  sires: [Gametes],
  feature: Feature,
  puppies: [Look],
) {
  spec loci = feature.loci()
  claim every look: Look {
    weight_of(look, weights.entry_list(), loci)
      == weight_of(look, (old weights).entry_list(), loci)
        + sires.sum(sperm => factors.ways_among(picks.joined(eggs, sperm), puppies + [look], loci))
  }

  for sperm in sires {
    add_pair(edit weights, offspring(eggs, sperm), feature, puppies)
  }
}

// Each of a pair's possible puppies counts for as many ways as the pair had the earlier ones.
fn add_pair(edit weights: Weights, litter: [List<Allele>], feature: Feature, puppies: [Look]) {
  spec loci = feature.loci()
  claim every look: Look {
    weight_of(look, weights.entry_list(), loci)
      == weight_of(look, (old weights).entry_list(), loci)
        + factors.ways_among(litter, puppies + [look], loci)
  }

  ways = ways_to_have(litter, feature, puppies)
  for at, alleles in litter {
    invariant every look: Look {
      weight_of(look, weights.entry_list(), loci)
        == weight_of(look, (old weights).entry_list(), loci)
          + ways * litter[..at].count(it => factors.has_look(it, look, loci))
    }

    weights.get_or_insert(alleles, 0) += ways
  }
}

// Returns the gametes of each equally likely genotype at a feature's loci that fits a dog.
pub fn gametes_by_genotype(dog: Dog, feature: Feature) -> List<Gametes> {
  claim result == factors.gametes(dog, feature.loci())

  genotypes = picks.all(feature.loci().map(locus => pairs(dog, locus)))
  prove genotypes == mendel.genotypes(dog, feature.loci())
  fitting = genotypes.filter(genotype => fits(genotype, dog, feature))
  fitting.map(genotype => picks.all(genotype))
}

fn pairs(dog: Dog, locus: Locus) -> List<List<Allele>> {
  claim result == picks.of(mendel.sides(dog, locus))

  gene = dog.gene(locus)
  picks.all([gene.first, gene.second])
}

fn fits(genotype: [List<Allele>], dog: Dog, feature: Feature) -> Bool {
  claim result == factors.fits(genotype, dog, feature.loci())

  look = dog.look else return true
  feature.fits(genotype.flatten(), look)
}

// The alleles of each equally likely puppy of one pair.
fn offspring(eggs: Gametes, sperm: Gametes) -> List<List<Allele>> {
  claim result == picks.joined(eggs, sperm)

  eggs.flat_map(egg => sperm.map(it => egg + it))
}

fn ways_to_have(litter: [List<Allele>], feature: Feature, puppies: [Look]) -> i128 {
  claim result == factors.ways_among(litter, puppies, feature.loci())

  var ways: i128 = 1
  for at, puppy in puppies {
    invariant ways == factors.ways_among(litter, puppies[..at], feature.loci())

    ways *= litter.count(alleles => feature.fits(alleles, puppy))
  }

  ways
}
