// Mendel's laws, and the weight of each pair of parents, as the claims on a litter state them. They
// go through every pair of whole genotypes.
import ../coat { Coat, by_dominance }
import ../family { Dog }
import ../genes { Allele, Locus }
import ../looks { Look }
import ../picks

// In how many equally likely ways two dogs fit all that's known of them, and have these puppies.
pub spec fn weight(mother: Dog, father: Dog, puppies: [Look]) -> Int {
  genotypes(mother, Locus.all).sum(dam => genotypes(father, Locus.all).sum(sire => {
    if fits(dam, mother) and fits(sire, father) { ways_to_have(dam, sire, puppies) } else { 0 }
  }))
}

// The part of `weight` in which the first dog has an M.
pub spec fn weight_with_merle(dog: Dog, mate: Dog, puppies: [Look]) -> Int {
  genotypes(dog, Locus.all).sum(own => genotypes(mate, Locus.all).sum(other => {
    if own.flat_map(pair => pair).has(:merle) and fits(own, dog) and fits(other, mate) {
      ways_to_have(own, other, puppies)
    } else {
      0
    }
  }))
}

pub spec fn hides_merle(dog: Dog) -> Bool { dog.look is some(look) and look.merle is none }

// Each equally likely way to settle a dog's either-ors. A genotype has a pair for each locus.
pub spec fn genotypes(dog: Dog, loci: [Locus]) -> [[[Allele]]] {
  picks.of(loci.map(locus => picks.of(sides(dog, locus))))
}

// What each of a dog's two alleles may be. If they weren't typed, that's any of the locus's.
pub spec fn sides(dog: Dog, locus: Locus) -> [[Allele]] {
  if dog.tests.first_where(gene => gene.first[0].locus == locus) is some(gene) {
    [gene.first, gene.second]
  } else {
    [Allele.all.filter(it => it.locus == locus), Allele.all.filter(it => it.locus == locus)]
  }
}

pub spec fn fits(genotype: [[Allele]], dog: Dog) -> Bool {
  if dog.look is some(look) { has_look(genotype.flat_map(pair => pair), look) } else { true }
}

pub spec fn has_look(alleles: [Allele], look: Look) -> Bool {
  coat = by_dominance(alleles)
  coat.pigment == look.pigment
    and coat.pattern == look.pattern
    and (look.merle is none or look.merle == coat.merle)
}

// The look that fits just this coat.
pub spec fn only(coat: Coat) -> Look {
  Look { pigment: coat.pigment, pattern: coat.pattern, merle: coat.merle }
}

// Each puppy inherits its alleles whatever the others did.
pub spec fn ways_to_have(dam: [[Allele]], sire: [[Allele]], puppies: [Look]) -> Int {
  last = puppies.last() else return 1
  ways_to_have(dam, sire, puppies[..puppies.size - 1]) * ways(dam, sire, last)
}

// Each parent passes on either allele of each pair, whatever the other pairs do.
pub spec fn ways(dam: [[Allele]], sire: [[Allele]], puppy: Look) -> Int {
  picks.of(dam).sum(egg => picks.of(sire).sum(sperm => {
    if has_look(egg + sperm, puppy) { 1 } else { 0 }
  }))
}

pub spec fn exists(dog: Dog) -> Bool {
  any genotype in genotypes(dog, Locus.all) { fits(genotype, dog) }
}

// Whether some pair of genotypes fits both dogs, and could have had all these puppies.
pub spec fn any_pair_fits(mother: Dog, father: Dog, puppies: [Look]) -> Bool {
  any dam in genotypes(mother, Locus.all) {
    any sire in genotypes(father, Locus.all) {
      fits(dam, mother)
        and fits(sire, father)
        and every puppy in puppies { can_have(dam, sire, puppy) }
    }
  }
}

pub spec fn can_have(dam: [[Allele]], sire: [[Allele]], puppy: Look) -> Bool {
  any egg in picks.of(dam) {
    any sperm in picks.of(sire) { has_look(egg + sperm, puppy) }
  }
}

// As a parent that's typed as e/e does with e.
pub spec fn always_passes(dog: Dog, allele: Allele) -> Bool {
  sides(dog, allele.locus) == [[allele], [allele]]
}

// Whether what was typed of a dog's alleles leaves room for this one.
pub spec fn may_have(dog: Dog, allele: Allele) -> Bool {
  any side in sides(dog, allele.locus) { side.has(allele) }
}

// Whether a dog may have an M by its typed alleles, and isn't seen to lack one.
pub spec fn may_carry_merle(dog: Dog) -> Bool {
  may_have(dog, :merle) and not (dog.look is some(look) and look.merle == :absent)
}
