// Shows which families have any weight, for the claims on what a litter must and mustn't have.
import ../coat { Coat, by_dominance, copies }
import ../family { Dog }
import ../features { Feature }
import ../genes { Allele, Locus }
import ../looks { Look }
import ../picks
import ../rules/mendel { always_passes, genotypes, may_have, sides }
import ./factors { feature_of, fits, has_look, shows, weight }
import ./sums

spec fn can_have(dam: [[Allele]], sire: [[Allele]], puppy: Look, loci: [Locus]) -> Bool {
  any egg in picks.of(dam) {
    any sperm in picks.of(sire) { has_look(egg + sperm, puppy, loci) }
  }
}

spec fn pair_fits(
  dam: [[Allele]],
  sire: [[Allele]],
  mother: Dog,
  father: Dog,
  puppies: [Look],
  loci: [Locus],
) -> Bool {
  fits(dam, mother, loci)
    and fits(sire, father, loci)
    and every puppy in puppies { can_have(dam, sire, puppy, loci) }
}

proof fn has_ways(dam: [[Allele]], sire: [[Allele]], puppies: [Look], loci: [Locus]) {
  decreases puppies.size
  claim factors.ways_to_have(dam, sire, puppies, loci) >= 0
  claim (factors.ways_to_have(dam, sire, puppies, loci) > 0)
    == every puppy in puppies { can_have(dam, sire, puppy, loci) }

  if puppies.last() is some(last) {
    has_ways(dam, sire, puppies[..puppies.size - 1], loci)
    sums.when_sum_is_positive(
      picks.of(dam),
      picks.of(sire),
      (egg, sperm) => factors.one_if_look(egg + sperm, last, loci),
    )
    prove factors.ways(dam, sire, last, loci) >= 0
    prove (factors.ways(dam, sire, last, loci) > 0) == can_have(dam, sire, last, loci)
  }
}

proof fn some_pair_fits(mother: Dog, father: Dog, puppies: [Look], loci: [Locus]) {
  claim weight(mother, father, puppies, loci) >= 0
  claim (weight(mother, father, puppies, loci) > 0) == any dam in genotypes(mother, loci) {
    any sire in genotypes(father, loci) { pair_fits(dam, sire, mother, father, puppies, loci) }
  }

  prove every dam in genotypes(mother, loci) {
    every sire in genotypes(father, loci) {
      factors.pair_weight(dam, sire, mother, father, puppies, loci) >= 0
        and (factors.pair_weight(dam, sire, mother, father, puppies, loci) > 0)
          == pair_fits(dam, sire, mother, father, puppies, loci)
    }
  } by {
    has_ways(dam, sire, puppies, loci)
  }

  sums.when_sum_is_positive(
    genotypes(mother, loci),
    genotypes(father, loci),
    (dam, sire) => factors.pair_weight(dam, sire, mother, father, puppies, loci),
  )
}

pub proof fn has_weight_if_any_pair_fits(mother: Dog, father: Dog, puppies: [Look]) {
  claim (mendel.weight(mother, father, puppies) > 0)
    == mendel.any_pair_fits(mother, father, puppies)

  factors.all_loci_give_the_weight(mother, father, puppies)
  some_pair_fits(mother, father, puppies, Locus.all)
  prove every dam in genotypes(mother, Locus.all) {
    every sire in genotypes(father, Locus.all) {
      pair_fits(dam, sire, mother, father, puppies, Locus.all)
        == (mendel.fits(dam, mother)
          and mendel.fits(sire, father)
          and every puppy in puppies { mendel.can_have(dam, sire, puppy) })
    }
  } by {
    prove every puppy in puppies {
      can_have(dam, sire, puppy, Locus.all) == mendel.can_have(dam, sire, puppy)
    } by {
      all_loci_give_the_puppy(dam, sire, puppy)
    }
  }
}

proof fn all_loci_give_the_puppy(dam: [[Allele]], sire: [[Allele]], puppy: Look) {
  claim can_have(dam, sire, puppy, Locus.all) == mendel.can_have(dam, sire, puppy)
}

// A dog's genotype fits just when there's one for each feature. Its mate here is itself.
pub proof fn exists_by_feature(dog: Dog) {
  claim mendel.exists(dog)
    == every feature: Feature { factors.gametes(dog, feature.loci()).size > 0 }

  has_weight_if_any_pair_fits(dog, dog, [])
  factors.when_weight_is_positive(dog, dog, [])
  prove every feature: Feature {
    (weight(dog, dog, [], feature.loci()) > 0) == (factors.gametes(dog, feature.loci()).size > 0)
  } by {
    some_pair_fits(dog, dog, [], feature.loci())
  }
}

pub proof fn genotype_exists(dog: Dog) {
  require dog.look is none
  claim mendel.exists(dog)

  prove every locus in Locus.all { picks.of(sides(dog, locus)).size > 0 } by {
    factors.sides_are_at(dog, locus)
  }

  picks.has_one(Locus.all.map(locus => picks.of(sides(dog, locus))))
}

// Any look fits some dog that has no tests.
pub proof fn look_exists(look: Look) {
  claim mendel.exists(Dog { look, tests: [] })

  dog = Dog { look, tests: [] }
  genotype = genotype_for(look)
  prove every at, locus in Locus.all { picks.of(sides(dog, locus)).has(genotype[at]) } by {
    picks.is_listed(genotype[at], sides(dog, locus))
  }

  picks.is_listed(genotype, Locus.all.map(locus => picks.of(sides(dog, locus))))
}

// One of the genotypes that have this look.
spec fn genotype_for(look: Look) -> [[Allele]] {
  claim result.size == 6 and every at, pair in result {
    pair.size == 2 and pair[0].locus == Locus.all[at] and pair[1].locus == Locus.all[at]
  }

  claim mendel.has_look(result.flat_map(pair => pair), look)

  (extension, black, agouti): (Allele, Allele, Allele) = match look.pattern {
    :red => (:red, :not_black, :sable)
    :solid => (:not_red, :dominant_black, :sable)
    :agouti(markings) => (
      if markings.has_mask { :mask } else { :not_red },
      if markings.has_brindle { :brindle } else { :not_black },
      match markings.agouti {
        :sable => :sable
        :wolf_sable => :wolf_sable
        :tan_points => :tan_points
      },
    )
  }

  brown: Allele = if look.pigment is :liver | :lilac { :brown } else { :not_brown }
  dilute: Allele = if look.pigment is :blue | :lilac { :dilute } else { :not_dilute }
  first: Allele = if look.merle == :absent { :not_merle } else { :merle }
  second: Allele = if look.merle == :double { :merle } else { :not_merle }
  genotype: [[Allele]] = [
    [extension, extension],
    [brown, brown],
    [dilute, dilute],
    [black, black],
    [agouti, agouti],
    [first, second],
  ]

  alleles = genotype.flat_map(pair => pair)
  prove every it: Allele {
    copies(alleles, it)
      == 2 * copies([extension, brown, dilute, black, agouti], it) + copies([first, second], it)
  }

  prove by_dominance(alleles).pigment == look.pigment by { cases look.pigment }
  prove by_dominance(alleles).pattern == look.pattern by { cases look.pattern }
  genotype
}

proof fn has_gametes(dog: Dog, loci: [Locus]) {
  claim every genotype in genotypes(dog, loci) { picks.of(genotype).size > 0 }

  picks.are_picks(loci.map(locus => picks.of(sides(dog, locus))))
  prove every genotype in genotypes(dog, loci) { picks.of(genotype).size > 0 } by {
    prove every at, pair in genotype { pair.size > 0 } by { picks.are_picks(sides(dog, loci[at])) }
    picks.has_one(genotype)
  }
}

pub proof fn has_next_puppy(mother: Dog, father: Dog, puppies: [Look]) {
  claim mendel.any_pair_fits(mother, father, puppies) == any next: Coat {
    mendel.any_pair_fits(mother, father, puppies + [mendel.only(next)])
  }

  has_gametes(mother, Locus.all)
  prove every dam in genotypes(mother, Locus.all) {
    every sire in genotypes(father, Locus.all) {
      if mendel.fits(dam, mother)
          and mendel.fits(sire, father)
          and every puppy in puppies { mendel.can_have(dam, sire, puppy) } {
        any next: Coat {
          mendel.any_pair_fits(mother, father, puppies + [mendel.only(next)])
        }
      }
    }
  } by {
    coat = by_dominance(picks.of(dam)[0] + picks.of(sire)[0])
    prove mendel.can_have(dam, sire, mendel.only(coat))
  }
}

// At one locus, a dam is a/b and a sire is c/d.

spec fn may_be(a: Allele, b: Allele, dog: Dog, locus: Locus) -> Bool {
  sides(dog, locus)[0].has(a)
    and sides(dog, locus)[1].has(b)
    and if dog.look is some(look) { shows(feature_of(locus), [a, b], look) } else { true }
}

spec fn yields(a: Allele, b: Allele, c: Allele, d: Allele, puppy: Look, feature: Feature) -> Bool {
  shows(feature, [a, c], puppy)
    or shows(feature, [a, d], puppy)
    or shows(feature, [b, c], puppy)
    or shows(feature, [b, d], puppy)
}

spec fn pair_fits_at(
  a: Allele,
  b: Allele,
  c: Allele,
  d: Allele,
  mother: Dog,
  father: Dog,
  puppies: [Look],
  locus: Locus,
) -> Bool {
  may_be(a, b, mother, locus)
    and may_be(c, d, father, locus)
    and every puppy in puppies { yields(a, b, c, d, puppy, feature_of(locus)) }
}

proof fn pair_at(a: Allele, b: Allele, dog: Dog, locus: Locus) {
  claim (genotypes(dog, [locus]).has([[a, b]]) and fits([[a, b]], dog, [locus]))
    == may_be(a, b, dog, locus)

  picks.are_picks(sides(dog, locus))
  if may_be(a, b, dog, locus) { picks.is_listed([a, b], sides(dog, locus)) }
}

proof fn are_pairs(dog: Dog, locus: Locus) {
  claim every genotype in genotypes(dog, [locus]) {
    genotype.size == 1 and genotype[0].size == 2 and genotype == [[genotype[0][0], genotype[0][1]]]
  }

  picks.are_picks(sides(dog, locus))
}

proof fn puppy_at(a: Allele, b: Allele, c: Allele, d: Allele, puppy: Look, locus: Locus) {
  claim can_have([[a, b]], [[c, d]], puppy, [locus]) == yields(a, b, c, d, puppy, feature_of(locus))

  prove picks.of([[a, b]]) == [[a], [b]]
  prove picks.of([[c, d]]) == [[c], [d]]
}

proof fn pairs_at(
  a: Allele,
  b: Allele,
  c: Allele,
  d: Allele,
  mother: Dog,
  father: Dog,
  puppies: [Look],
  locus: Locus,
) {
  claim pair_fits_at(a, b, c, d, mother, father, puppies, locus)
    == (genotypes(mother, [locus]).has([[a, b]])
      and genotypes(father, [locus]).has([[c, d]])
      and pair_fits([[a, b]], [[c, d]], mother, father, puppies, [locus]))

  pair_at(a, b, mother, locus)
  prove every puppy in puppies {
    can_have([[a, b]], [[c, d]], puppy, [locus]) == yields(a, b, c, d, puppy, feature_of(locus))
  } by {
    puppy_at(a, b, c, d, puppy, locus)
  }
}

proof fn weight_from_alleles(
  a: Allele,
  b: Allele,
  c: Allele,
  d: Allele,
  mother: Dog,
  father: Dog,
  puppies: [Look],
  locus: Locus,
) {
  require pair_fits_at(a, b, c, d, mother, father, puppies, locus)
  claim weight(mother, father, puppies, [locus]) > 0

  pairs_at(a, b, c, d, mother, father, puppies, locus)
  some_pair_fits(mother, father, puppies, [locus])
}

spec data Alleles { a: Allele, b: Allele, c: Allele, d: Allele }

// The alleles of a pair that fits.
spec fn fitting_alleles(mother: Dog, father: Dog, puppies: [Look], locus: Locus) -> Alleles {
  require weight(mother, father, puppies, [locus]) > 0
  claim pair_fits_at(result.a, result.b, result.c, result.d, mother, father, puppies, locus)

  proof some_pair_fits(mother, father, puppies, [locus])
  proof are_pairs(mother, locus)
  proof are_pairs(father, locus)

  dam = genotypes(mother, [locus]).first_where(dam => any sire in genotypes(father, [locus]) {
    pair_fits(dam, sire, mother, father, puppies, [locus])
  }) else never

  sire = genotypes(father, [locus])
      .first_where(sire => pair_fits(dam, sire, mother, father, puppies, [locus]))
    else never
  proof pairs_at(dam[0][0], dam[0][1], sire[0][0], sire[0][1], mother, father, puppies, locus)
  Alleles { a: dam[0][0], b: dam[0][1], c: sire[0][0], d: sire[0][1] }
}

pub spec fn takes_after(mother: Dog, father: Dog, next: Coat) -> Bool {
  (if always_passes(mother, :red) and always_passes(father, :red) { next.pattern is :red })
    and (if always_passes(mother, :merle) and always_passes(father, :merle) {
      next.merle is :double
    })
    and (if not may_have(mother, :merle) and not may_have(father, :merle) { next.merle is :absent })
}

pub proof fn puppy_takes_after(mother: Dog, father: Dog, puppies: [Look], next: Coat) {
  require mendel.weight(mother, father, puppies + [mendel.only(next)]) > 0
  claim takes_after(mother, father, next)

  all = puppies + [mendel.only(next)]
  factors.when_weight_is_positive(mother, father, all)
  e = fitting_alleles(mother, father, all, :extension)
  m = fitting_alleles(mother, father, all, :merle)
  prove yields(e.a, e.b, e.c, e.d, mendel.only(next), :extension)
  prove yields(m.a, m.b, m.c, m.d, mendel.only(next), :merle)
}

// If a/b fits a dog that may carry merle, then so does a pair that has an M, and that can pass on
// all that a/b can.
spec fn with_merle(a: Allele, b: Allele, dog: Dog) -> (Allele, Allele) {
  require may_be(a, b, dog, :merle), mendel.may_carry_merle(dog)
  claim may_be(result.0, result.1, dog, :merle) and (result.0 == :merle or result.1 == :merle)
  claim (a == result.0 or a == result.1) and (b == result.0 or b == result.1)

  proof factors.sides_are_at(dog, :merle)

  if a == :merle or b == :merle {
    (a, b)
  } else if sides(dog, :merle)[0].has(:merle) {
    (:merle, b)
  } else {
    (a, :merle)
  }
}

pub proof fn merle_stays_possible(dog: Dog, mate: Dog, puppies: [Look], look: Look) {
  require mendel.weight(dog, mate, puppies) > 0,
    dog.look == look,
    look.merle is none,
    may_have(dog, :merle)
  claim weight(factors.seen_as(dog, look, :single), mate, puppies, [:merle]) > 0
    or weight(factors.seen_as(dog, look, :double), mate, puppies, [:merle]) > 0

  factors.when_weight_is_positive(dog, mate, puppies)
  m = fitting_alleles(dog, mate, puppies, :merle)
  (a, b) = with_merle(m.a, m.b, dog)
  seen = factors.seen_as(dog, look, if a == b { :double } else { :single })
  weight_from_alleles(a, b, m.c, m.d, seen, mate, puppies, :merle)
}

proof fn double_merle_at_its_locus(mother: Dog, father: Dog, puppies: [Look], next: Coat) {
  require weight(mother, father, puppies, [:merle]) > 0, next.merle is :double
  require mendel.may_carry_merle(mother), mendel.may_carry_merle(father)
  claim weight(mother, father, puppies + [mendel.only(next)], [:merle]) > 0

  m = fitting_alleles(mother, father, puppies, :merle)
  (a, b) = with_merle(m.a, m.b, mother)
  (c, d) = with_merle(m.c, m.d, father)

  // With an M each, they could still have had the earlier puppies, and can have a double merle.
  prove every puppy in puppies { yields(a, b, c, d, puppy, :merle) }
  prove yields(a, b, c, d, mendel.only(next), :merle)
  weight_from_alleles(a, b, c, d, mother, father, puppies + [mendel.only(next)], :merle)
}

// Any coat that such parents can have, they can also have as a double merle.
pub proof fn double_merle_stays_possible(mother: Dog, father: Dog, puppies: [Look], next: Coat) {
  require mendel.weight(mother, father, puppies) > 0,
    mendel.weight(mother, father, puppies + [mendel.only(next)]) > 0
  require mendel.may_carry_merle(mother), mendel.may_carry_merle(father)
  claim mendel.weight(mother, father, puppies + [mendel.only(Coat { ..next, merle: :double })]) > 0

  double = Coat { ..next, merle: :double }
  factors.when_weight_is_positive(mother, father, puppies)
  factors.when_weight_is_positive(mother, father, puppies + [mendel.only(next)])
  factors.when_weight_is_positive(mother, father, puppies + [mendel.only(double)])
  double_merle_at_its_locus(mother, father, puppies, double)
  prove every feature: Feature {
    weight(mother, father, puppies + [mendel.only(double)], feature.loci()) > 0
  } by {
    if feature is not :merle {
      puppys_merle_is_ignored(
        mother,
        father,
        puppies,
        mendel.only(next),
        mendel.only(double),
        feature.loci(),
      )
    }
  }
}

proof fn puppys_merle_is_ignored(
  mother: Dog,
  father: Dog,
  puppies: [Look],
  one: Look,
  other: Look,
  loci: [Locus],
) {
  require not loci.has(:merle), one.pigment == other.pigment, one.pattern == other.pattern
  claim weight(mother, father, puppies + [one], loci)
    == weight(mother, father, puppies + [other], loci)

  prove every dam in genotypes(mother, loci) {
    every sire in genotypes(father, loci) {
      factors.ways_to_have(dam, sire, puppies + [one], loci)
        == factors.ways_to_have(dam, sire, puppies + [other], loci)
    }
  } by {
    prove every egg in picks.of(dam) {
      every sperm in picks.of(sire) {
        factors.one_if_look(egg + sperm, one, loci) == factors.one_if_look(egg + sperm, other, loci)
      }
    }

    prove factors.ways(dam, sire, one, loci) == factors.ways(dam, sire, other, loci)
  }
}
