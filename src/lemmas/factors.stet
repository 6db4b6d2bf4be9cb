// Shows that a family's weight is the product of a weight for each feature. Most of the terms here
// are those of rules/mendel.stet, going by just some loci.
import ../coat { Merle, copies }
import ../family { Dog }
import ../features { Feature }
import ../genes { Allele, Locus }
import ../looks { Look }
import ../picks
import ../rules/mendel { genotypes }
import ./sums

pub spec fn feature_of(locus: Locus) -> Feature {
  match locus {
    :extension => :extension
    :brown => :brown
    :dilute => :dilute
    :black | :agouti => :markings
    :merle => :merle
  }
}

// This only counts alleles of the feature's own loci.
pub spec fn shows(feature: Feature, alleles: [Allele], look: Look) -> Bool {
  match feature {
    :extension => (copies(alleles, :red) >= 2) == (look.pattern is :red)
      and (if look.pattern is :agouti(wanted) { wanted.has_mask == (copies(alleles, :mask) > 0) })
    :brown => (copies(alleles, :brown) >= 2) == (look.pigment is :liver | :lilac)
    :dilute => (copies(alleles, :dilute) >= 2) == (look.pigment is :blue | :lilac)
    :markings => match look.pattern {
      :red => true
      :solid => copies(alleles, :dominant_black) > 0 or agouti(alleles) is none
      :agouti(wanted) => copies(alleles, :dominant_black) == 0
        and agouti(alleles) == wanted.agouti
        and wanted.has_brindle == (copies(alleles, :brindle) > 0)
    }
    :merle => match look.merle {
      none => true
      some(:absent) => copies(alleles, :merle) == 0
      some(:single) => copies(alleles, :merle) == 1
      some(:double) => copies(alleles, :merle) >= 2
    }
  }
}

spec fn agouti(alleles: [Allele]) -> coat.Agouti? {
  if copies(alleles, :sable) > 0 { return :sable }
  if copies(alleles, :wolf_sable) > 0 { return :wolf_sable }
  if copies(alleles, :tan_points) > 0 { :tan_points } else { none }
}

pub spec fn has_look(alleles: [Allele], look: Look, loci: [Locus]) -> Bool {
  every locus in loci { shows(feature_of(locus), alleles, look) }
}

pub spec fn fits(genotype: [[Allele]], dog: Dog, loci: [Locus]) -> Bool {
  if dog.look is some(look) { has_look(genotype.flat_map(pair => pair), look, loci) } else { true }
}

pub spec fn one_if_look(alleles: [Allele], look: Look, loci: [Locus]) -> Int {
  if has_look(alleles, look, loci) { 1 } else { 0 }
}

pub spec fn ways(dam: [[Allele]], sire: [[Allele]], puppy: Look, loci: [Locus]) -> Int {
  picks.of(dam).sum(egg => picks.of(sire).sum(sperm => one_if_look(egg + sperm, puppy, loci)))
}

pub spec fn ways_to_have(dam: [[Allele]], sire: [[Allele]], puppies: [Look], loci: [Locus]) -> Int {
  last = puppies.last() else return 1
  ways_to_have(dam, sire, puppies[..puppies.size - 1], loci) * ways(dam, sire, last, loci)
}

pub spec fn pair_weight(
  dam: [[Allele]],
  sire: [[Allele]],
  mother: Dog,
  father: Dog,
  puppies: [Look],
  loci: [Locus],
) -> Int {
  if fits(dam, mother, loci) and fits(sire, father, loci) {
    ways_to_have(dam, sire, puppies, loci)
  } else {
    0
  }
}

pub spec fn weight(mother: Dog, father: Dog, puppies: [Look], loci: [Locus]) -> Int {
  genotypes(mother, loci).sum(dam => genotypes(father, loci)
    .sum(sire => { pair_weight(dam, sire, mother, father, puppies, loci) }))
}

pub proof fn weight_is_product(mother: Dog, father: Dog, puppies: [Look]) {
  claim mendel.weight(mother, father, puppies)
    == weight(mother, father, puppies, [:extension]) * weight(mother, father, puppies, [:brown])
      * weight(mother, father, puppies, [:dilute])
      * weight(mother, father, puppies, [:black, :agouti])
      * weight(mother, father, puppies, [:merle])

  all_loci_give_the_weight(mother, father, puppies)
  weight_splits(mother, father, puppies, [:extension], [:brown])
  weight_splits(mother, father, puppies, [:extension, :brown], [:dilute])
  weight_splits(mother, father, puppies, [:extension, :brown, :dilute], [:black, :agouti])
  weight_splits(mother, father, puppies, [:extension, :brown, :dilute, :black, :agouti], [:merle])
}

proof fn all_loci_give_the_ways(dam: [[Allele]], sire: [[Allele]], puppies: [Look]) {
  decreases puppies.size
  claim mendel.ways_to_have(dam, sire, puppies) == ways_to_have(dam, sire, puppies, Locus.all)

  if puppies.last() is some(last) {
    all_loci_give_the_ways(dam, sire, puppies[..puppies.size - 1])
    prove every egg in picks.of(dam) {
      every sperm in picks.of(sire) {
        mendel.has_look(egg + sperm, last) == has_look(egg + sperm, last, Locus.all)
      }
    }

    prove mendel.ways(dam, sire, last) == ways(dam, sire, last, Locus.all)
  }
}

pub proof fn all_loci_give_the_weight(mother: Dog, father: Dog, puppies: [Look]) {
  claim mendel.weight(mother, father, puppies) == weight(mother, father, puppies, Locus.all)

  prove every dam in genotypes(mother, Locus.all) {
    every sire in genotypes(father, Locus.all) {
      pair_weight(dam, sire, mother, father, puppies, Locus.all)
        == if mendel.fits(dam, mother) and mendel.fits(sire, father) {
          mendel.ways_to_have(dam, sire, puppies)
        } else {
          0
        }
    }
  } by {
    all_loci_give_the_ways(dam, sire, puppies)
  }
}

// Whether no feature has a locus in both lists.
spec fn are_apart(left: [Locus], right: [Locus]) -> Bool {
  every one in left {
    every other in right { feature_of(one) != feature_of(other) }
  }
}

spec fn are_at(alleles: [Allele], loci: [Locus]) -> Bool {
  every allele in alleles { loci.has(allele.locus) }
}

spec fn is_at(genotype: [[Allele]], loci: [Locus]) -> Bool {
  every pair in genotype { are_at(pair, loci) }
}

proof fn weight_splits(mother: Dog, father: Dog, puppies: [Look], left: [Locus], right: [Locus]) {
  require are_apart(left, right)
  claim weight(mother, father, puppies, left + right)
    == weight(mother, father, puppies, left) * weight(mother, father, puppies, right)

  genotypes_split(mother, left, right)
  genotypes_split(father, left, right)
  prove every a in genotypes(mother, left) {
    every b in genotypes(mother, right) {
      every c in genotypes(father, left) {
        every d in genotypes(father, right) {
          pair_weight(a + b, c + d, mother, father, puppies, left + right)
            == pair_weight(a, c, mother, father, puppies, left)
              * pair_weight(b, d, mother, father, puppies, right)
        }
      }
    }
  } by {
    // Each of a pair weight's three parts splits: her fit, his fit, and the puppies.
    fit_splits(a, b, mother, left, right)
    fit_splits(c, d, father, left, right)
    ways_to_have_split(a, b, c, d, puppies, left, right)
  }

  sums.of_pair_products(
    genotypes(mother, left + right),
    genotypes(mother, left),
    genotypes(mother, right),
    genotypes(father, left + right),
    genotypes(father, left),
    genotypes(father, right),
    (start, end) => start + end,
    (dam, sire) => pair_weight(dam, sire, mother, father, puppies, left + right),
    (dam, sire) => pair_weight(dam, sire, mother, father, puppies, left),
    (dam, sire) => pair_weight(dam, sire, mother, father, puppies, right),
  )
}

proof fn genotypes_split(dog: Dog, left: [Locus], right: [Locus]) {
  claim genotypes(dog, left + right) == picks.joined(genotypes(dog, left), genotypes(dog, right))
  claim every genotype in genotypes(dog, left) { is_at(genotype, left) }
  claim every genotype in genotypes(dog, right) { is_at(genotype, right) }

  picks.split(
    left.map(locus => picks.of(mendel.sides(dog, locus))),
    right.map(locus => picks.of(mendel.sides(dog, locus))),
  )
  genotypes_are_at(dog, left)
}

proof fn genotypes_are_at(dog: Dog, loci: [Locus]) {
  claim every genotype in genotypes(dog, loci) { is_at(genotype, loci) }

  picks.are_picks(loci.map(locus => picks.of(mendel.sides(dog, locus))))
  prove every locus in loci {
    every pair in picks.of(mendel.sides(dog, locus)) {
      every allele in pair { allele.locus == locus }
    }
  } by {
    picks.are_picks(mendel.sides(dog, locus))
  }
}

pub proof fn sides_are_at(dog: Dog, locus: Locus) {
  claim mendel.sides(dog, locus).size == 2
  claim every side in mendel.sides(dog, locus) {
    side.size > 0 and every allele in side { allele.locus == locus }
  }
}

proof fn fit_splits(start: [[Allele]], end: [[Allele]], dog: Dog, left: [Locus], right: [Locus]) {
  require are_apart(left, right), is_at(start, left), is_at(end, right)
  claim fits(start + end, dog, left + right) == (fits(start, dog, left) and fits(end, dog, right))

  if dog.look is some(look) {
    look_splits(
      (start + end).flat_map(pair => pair),
      start.flat_map(pair => pair),
      end.flat_map(pair => pair),
      look,
      left,
      right,
    )
  }
}

proof fn ways_to_have_split(
  a: [[Allele]],
  b: [[Allele]],
  c: [[Allele]],
  d: [[Allele]],
  puppies: [Look],
  left: [Locus],
  right: [Locus],
) {
  require are_apart(left, right), is_at(a, left), is_at(b, right), is_at(c, left), is_at(d, right)
  decreases puppies.size
  claim ways_to_have(a + b, c + d, puppies, left + right)
    == ways_to_have(a, c, puppies, left) * ways_to_have(b, d, puppies, right)

  if puppies.last() is some(last) {
    ways_to_have_split(a, b, c, d, puppies[..puppies.size - 1], left, right)
    ways_split(a, b, c, d, last, left, right)
  }
}

proof fn gametes_are_at(genotype: [[Allele]], loci: [Locus]) {
  require is_at(genotype, loci)
  claim every gamete in picks.of(genotype) { are_at(gamete, loci) }
}

// The dam's genotype is a + b, and the sire's is c + d.
proof fn ways_split(
  a: [[Allele]],
  b: [[Allele]],
  c: [[Allele]],
  d: [[Allele]],
  puppy: Look,
  left: [Locus],
  right: [Locus],
) {
  require are_apart(left, right), is_at(a, left), is_at(b, right), is_at(c, left), is_at(d, right)
  claim ways(a + b, c + d, puppy, left + right)
    == ways(a, c, puppy, left) * ways(b, d, puppy, right)

  picks.split(a, b)
  picks.split(c, d)
  gametes_are_at(a, left)
  gametes_are_at(b, right)
  gametes_are_at(c, left)
  gametes_are_at(d, right)
  prove every w in picks.of(a) {
    every x in picks.of(b) {
      every y in picks.of(c) {
        every z in picks.of(d) {
          one_if_look((w + x) + (y + z), puppy, left + right)
            == one_if_look(w + y, puppy, left) * one_if_look(x + z, puppy, right)
        }
      }
    }
  } by {
    look_splits((w + x) + (y + z), w + y, x + z, puppy, left, right)
  }

  sums.of_pair_products(
    picks.of(a + b),
    picks.of(a),
    picks.of(b),
    picks.of(c + d),
    picks.of(c),
    picks.of(d),
    (start, end) => start + end,
    (egg, sperm) => one_if_look(egg + sperm, puppy, left + right),
    (egg, sperm) => one_if_look(egg + sperm, puppy, left),
    (egg, sperm) => one_if_look(egg + sperm, puppy, right),
  )
}

proof fn look_splits(
  whole: [Allele],
  start: [Allele],
  end: [Allele],
  look: Look,
  left: [Locus],
  right: [Locus],
) {
  require are_apart(left, right), are_at(start, left), are_at(end, right)
  require every allele: Allele {
    copies(whole, allele) == copies(start, allele) + copies(end, allele)
  }

  claim has_look(whole, look, left + right)
    == (has_look(start, look, left) and has_look(end, look, right))

  prove every locus in left {
    shows(feature_of(locus), whole, look) == shows(feature_of(locus), start, look)
  } by {
    others_dont_show(feature_of(locus), whole, start, end, look)
  }

  prove every locus in right {
    shows(feature_of(locus), whole, look) == shows(feature_of(locus), end, look)
  } by {
    others_dont_show(feature_of(locus), whole, end, start, look)
  }
}

proof fn others_dont_show(
  feature: Feature,
  whole: [Allele],
  own: [Allele],
  others: [Allele],
  look: Look,
) {
  require every allele: Allele {
    copies(whole, allele) == copies(own, allele) + copies(others, allele)
  }

  require every allele in others { feature_of(allele.locus) != feature }
  claim shows(feature, whole, look) == shows(feature, own, look)

  prove every allele: Allele {
    if feature_of(allele.locus) == feature { copies(whole, allele) == copies(own, allele) }
  }
}

// The code goes by what each genotype that fits passes on, and by each pair's possible puppies.

pub spec fn gametes(dog: Dog, loci: [Locus]) -> [[[Allele]]] {
  genotypes(dog, loci).filter(it => fits(it, dog, loci)).map(it => picks.of(it))
}

pub spec fn ways_among(possible: [[Allele]], puppies: [Look], loci: [Locus]) -> Int {
  claim result >= 0

  last = puppies.last() else return 1
  ways_among(possible, puppies[..puppies.size - 1], loci)
    * possible.count(it => has_look(it, last, loci))
}

pub spec fn dam_weight(
  eggs: [[Allele]],
  sires: [[[Allele]]],
  puppies: [Look],
  loci: [Locus],
) -> Int {
  sires.sum(sperm => ways_among(picks.joined(eggs, sperm), puppies, loci))
}

pub spec fn weight_among(
  dams: [[[Allele]]],
  sires: [[[Allele]]],
  puppies: [Look],
  loci: [Locus],
) -> Int {
  dams.sum(eggs => dam_weight(eggs, sires, puppies, loci))
}

pub proof fn gametes_give_the_weight(mother: Dog, father: Dog, puppies: [Look], loci: [Locus]) {
  claim weight(mother, father, puppies, loci)
    == weight_among(gametes(mother, loci), gametes(father, loci), puppies, loci)

  prove every dam in genotypes(mother, loci) {
    genotypes(father, loci).sum(sire => pair_weight(dam, sire, mother, father, puppies, loci))
      == if fits(dam, mother, loci) {
        dam_weight(picks.of(dam), gametes(father, loci), puppies, loci)
      } else {
        0
      }
  } by {
    gametes_give_the_dams_weight(dam, father, puppies, loci)
  }
}

proof fn gametes_give_the_dams_weight(
  dam: [[Allele]],
  father: Dog,
  puppies: [Look],
  loci: [Locus],
) {
  claim dam_weight(picks.of(dam), gametes(father, loci), puppies, loci)
    == genotypes(father, loci).sum(sire => if fits(sire, father, loci) {
      ways_to_have(dam, sire, puppies, loci)
    } else {
      0
    })

  prove every sire in genotypes(father, loci) {
    ways_to_have(dam, sire, puppies, loci)
      == ways_among(picks.joined(picks.of(dam), picks.of(sire)), puppies, loci)
  } by {
    gametes_give_the_ways(dam, sire, puppies, loci)
  }

  sums.of_kept(
    genotypes(father, loci),
    it => fits(it, father, loci),
    it => picks.of(it),
    sperm => ways_among(picks.joined(picks.of(dam), sperm), puppies, loci),
  )
}

proof fn gametes_give_the_ways(dam: [[Allele]], sire: [[Allele]], puppies: [Look], loci: [Locus]) {
  decreases puppies.size
  claim ways_to_have(dam, sire, puppies, loci)
    == ways_among(picks.joined(picks.of(dam), picks.of(sire)), puppies, loci)

  if puppies.last() is some(last) {
    gametes_give_the_ways(dam, sire, puppies[..puppies.size - 1], loci)
    count_is_sum(picks.of(dam), picks.of(sire), last, loci)
  }
}

proof fn count_is_sum(eggs: [[Allele]], sperm: [[Allele]], puppy: Look, loci: [Locus]) {
  decreases eggs.size
  claim picks.joined(eggs, sperm).count(it => has_look(it, puppy, loci))
    == eggs.sum(egg => sperm.sum(it => one_if_look(egg + it, puppy, loci)))

  if eggs.size > 0 { count_is_sum(eggs[1..], sperm, puppy, loci) }
}

pub proof fn when_weight_among_is_positive(
  dams: [[[Allele]]],
  sires: [[[Allele]]],
  puppies: [Look],
  loci: [Locus],
) {
  claim weight_among(dams, sires, puppies, loci) >= 0
  claim (weight_among(dams, sires, puppies, loci) > 0) == any eggs in dams {
    any sperm in sires { ways_among(picks.joined(eggs, sperm), puppies, loci) > 0 }
  }
}

// A family is possible just when each of its features is.
pub proof fn when_weight_is_positive(mother: Dog, father: Dog, puppies: [Look]) {
  claim mendel.weight(mother, father, puppies) >= 0
  claim every feature: Feature { weight(mother, father, puppies, feature.loci()) >= 0 }
  claim (mendel.weight(mother, father, puppies) > 0)
    == every feature: Feature { weight(mother, father, puppies, feature.loci()) > 0 }

  weight_is_product(mother, father, puppies)
  prove every feature: Feature { weight(mother, father, puppies, feature.loci()) >= 0 } by {
    gametes_give_the_weight(mother, father, puppies, feature.loci())
    when_weight_among_is_positive(
      gametes(mother, feature.loci()),
      gametes(father, feature.loci()),
      puppies,
      feature.loci(),
    )
  }

  when_product_is_positive(
    weight(mother, father, puppies, Feature.extension.loci()),
    weight(mother, father, puppies, Feature.brown.loci()),
    weight(mother, father, puppies, Feature.dilute.loci()),
    weight(mother, father, puppies, Feature.markings.loci()),
    weight(mother, father, puppies, Feature.merle.loci()),
  )
}

proof fn when_product_is_positive(a: Int, b: Int, c: Int, d: Int, e: Int) {
  require a >= 0, b >= 0, c >= 0, d >= 0, e >= 0
  claim a * b * c * d * e >= 0
  claim (a * b * c * d * e > 0) == (a > 0 and b > 0 and c > 0 and d > 0 and e > 0)
}

// A dog whose hidden merle has come to light.
pub spec fn seen_as(dog: Dog, look: Look, merle: Merle) -> Dog {
  Dog { ..dog, look: Look { ..look, merle } }
}

// The other features multiply the weight with merle, and the whole weight, alike.
pub proof fn merle_goes_by_its_locus(dog: Dog, mate: Dog, puppies: [Look], look: Look) {
  require dog.look == look, look.merle is none

  spec single = seen_as(dog, look, :single)
  spec double = seen_as(dog, look, :double)
  spec others = weight(dog, mate, puppies, [:extension, :brown, :dilute, :black, :agouti])
  claim mendel.weight(dog, mate, puppies) == others * weight(dog, mate, puppies, [:merle])
  claim mendel.weight_with_merle(dog, mate, puppies)
    == others * (weight(single, mate, puppies, [:merle]) + weight(double, mate, puppies, [:merle]))

  merle_is_single_or_double(dog, mate, puppies, look)

  // All three weights have the same factor for the other loci.
  merle_splits_off(dog, mate, puppies)
  merle_splits_off(single, mate, puppies)
  merle_splits_off(double, mate, puppies)
  merle_is_ignored(dog, mate, puppies, look, :single, [
    :extension,
    :brown,
    :dilute,
    :black,
    :agouti,
  ])
  merle_is_ignored(dog, mate, puppies, look, :double, [
    :extension,
    :brown,
    :dilute,
    :black,
    :agouti,
  ])
}

proof fn merle_splits_off(dog: Dog, mate: Dog, puppies: [Look]) {
  claim mendel.weight(dog, mate, puppies)
    == weight(dog, mate, puppies, [:extension, :brown, :dilute, :black, :agouti])
      * weight(dog, mate, puppies, [:merle])

  all_loci_give_the_weight(dog, mate, puppies)
  weight_splits(dog, mate, puppies, [:extension, :brown, :dilute, :black, :agouti], [:merle])
}

proof fn merle_is_ignored(
  dog: Dog,
  mate: Dog,
  puppies: [Look],
  look: Look,
  merle: Merle,
  loci: [Locus],
) {
  require dog.look == look, not loci.has(:merle)
  claim weight(seen_as(dog, look, merle), mate, puppies, loci) == weight(dog, mate, puppies, loci)

  prove genotypes(seen_as(dog, look, merle), loci) == genotypes(dog, loci)
  prove every own in genotypes(dog, loci) {
    fits(own, seen_as(dog, look, merle), loci) == fits(own, dog, loci)
  }
}

proof fn merle_is_single_or_double(dog: Dog, mate: Dog, puppies: [Look], look: Look) {
  require dog.look == look, look.merle is none

  spec single = seen_as(dog, look, :single)
  spec double = seen_as(dog, look, :double)
  claim mendel.weight_with_merle(dog, mate, puppies)
    == mendel.weight(single, mate, puppies) + mendel.weight(double, mate, puppies)

  prove every own in genotypes(dog, Locus.all) {
    (own.flat_map(pair => pair).has(:merle) and mendel.fits(own, dog))
        == (mendel.fits(own, single) or mendel.fits(own, double))
      and not (mendel.fits(own, single) and mendel.fits(own, double))
  }
}
