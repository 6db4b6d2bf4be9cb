import random
import ./genes { Allele, Choice, Gene, Genotype, Locus }
import ./notation

fn cross_genotypes(mother: Genotype, father: Genotype) -> List<Outcome> {
  cross(Family {
    mother: Dog { look: none, tests: mother },
    father: Dog { look: none, tests: father },
    puppies: [],
  })
}

fn litter(mother: Str, father: Str) -> List<Text> {
  cross_genotypes(notation.parse(mother), notation.parse(father))
    .map(outcome => "{chance.fraction_text(outcome.chance)} {outcome.coat.name()}")
}

test "parents that carry nothing breed true" {
  expect litter("EE BB DD KBKB aa mm", "EE BB DD KBKB aa mm") == ["1/1 black"]
}

test "two carriers of brown and red give the textbook Labrador litter" {
  expect litter("Ee Bb DD KBKB atat mm", "Ee Bb DD KBKB atat mm")
    == ["9/16 black", "3/16 liver", "3/16 red", "1/16 copper red with a liver nose"]
}

test "a quarter of two merles' puppies are double merles" {
  expect litter("EE BB DD KBKB aa Mm", "EE BB DD KBKB aa Mm")
    == ["1/2 blue merle", "1/4 black", "1/4 double blue merle"]
}

test "an either-or splits the outcomes evenly" {
  expect litter("EE B/B|b DD KBKB aa mm", "EE bb DD KBKB aa mm") == ["3/4 black", "1/4 liver"]
  expect litter("EE BB DD kyky a/Ay|aw|at mm", "EE BB DD kyky aa mm")
    == ["1/2 black", "1/6 black with tan points", "1/6 sable", "1/6 wolf sable"]
}

// A model that works as a breeder would: a Punnett square for each locus, in which the more
// dominant allele shows, and then the product of the six squares.

// Each equally likely allele that a parent passes on, once its either-ors are settled in every way.
fn gametes(gene: Gene) -> List<Allele> {
  gene.first.flat_map(first => gene.second.flat_map(second => [first, second].map(it => it)))
}

// Counts the cells by the allele that shows. Merle isn't fully dominant, so both of its show.
fn punnett_square(mother: Gene, father: Gene) -> Map<Text, Int> {
  ranking = "Em E e B b D d KB kbr ky Ay aw at a M m".split_text(" ")
  var cells = Map<Text, Int>()
  for egg in gametes(mother) {
    for sperm in gametes(father) {
      pair = ranking.filter(symbol => symbol == egg.symbol or symbol == sperm.symbol)
      cells.increment(if egg.locus is :merle { pair.join("") } else { "{pair[0]}" })
    }
  }

  cells
}

fn model_coat(shown: [Text]) -> Coat {
  [e, b, d, k, a, m] = shown else panic("there are six loci")
  agouti: coat.Agouti = match a {
    "Ay" => :sable
    "aw" => :wolf_sable
    else => :tan_points
  }

  markings = coat.Markings { agouti, has_brindle: k == "kbr", has_mask: e == "Em" }
  Coat {
    pigment: match b + d {
      "BD" => :black
      "bD" => :liver
      "Bd" => :blue
      else => :lilac
    },
    pattern: if e == "e" {
      :red
    } else if k == "KB" or a == "a" {
      :solid
    } else {
      :agouti(markings)
    },
    merle: match m {
      "M" => :double
      "Mm" => :single
      else => :absent
    },
  }
}

fn punnett_counts(mother: Genotype, father: Genotype) -> Map<Coat, Int> {
  var rows: List<(List<Text>, Int)> = [([], 1)]
  for at in 0..6 {
    square = punnett_square(mother[at], father[at])
    rows =
      rows.flat_map(((shown, n)) => square.map((symbol, cells) => (shown + [symbol], n * cells)))
  }

  var counts = Map<Coat, Int>()
  for (shown, n) in rows { counts.get_or_insert(model_coat(shown), 0) += n }
  counts
}

fn model(mother: Genotype, father: Genotype) -> Map<Coat, Text> {
  counts = punnett_counts(mother, father)
  total = counts.values().sum()
  Map.of_pairs(counts.map((coat, n) => (coat, "{n / n.gcd(total)}/{total / n.gcd(total)}")))
}

fn expect_as_model(mother: Genotype, father: Genotype) {
  outcomes = cross_genotypes(mother, father)
  expected = model(mother, father)
  expect Map.of(outcomes, it => (it.coat, chance.fraction_text(it.chance))) == expected
  expect outcomes.size == expected.size
  expect_in_order(outcomes)
}

// The likeliest come first, and ties go by name.
fn expect_in_order(outcomes: [Outcome]) {
  for at in 1..outcomes.size {
    (one, next) = (outcomes[at - 1], outcomes[at])
    order = one.chance.parts.mul(next.chance.whole).compare(next.chance.parts.mul(one.chance.whole))
    expect order > 0 or (order == 0 and one.coat.name() < next.coat.name())
  }
}

// The bits of `pick` choose some of the locus's alleles, and never none.
fn some_alleles(locus: Locus, pick: u8) -> Choice {
  alleles = locus.alleles()
  bits = Int(pick) % ((1 << alleles.size) - 1) + 1
  alleles.filter(allele => (bits >> (Int(allele) - Int(alleles[0]))) % 2 == 1)
}

fn genotype_from(picks: [(u8, u8); 6]) -> Genotype {
  Locus.all.map(locus => {
    (first, second) = picks[Int(locus)]
    Gene { first: some_alleles(locus, first), second: some_alleles(locus, second) }
  })
}

test "any cross agrees with Punnett squares" (mother: [(u8, u8); 6], father: [(u8, u8); 6]) {
  expect_as_model(genotype_from(mother), genotype_from(father))
}

test "parents of whom nothing is known can have every coat" {
  unknown = notation.parse(
    "Em|E|e/Em|E|e B|b/B|b D|d/D|d KB|kbr|ky/KB|kbr|ky Ay|aw|at|a/Ay|aw|at|a M|m/M|m"
  )
  expect cross_genotypes(unknown, unknown).size == 168
  expect_as_model(unknown, unknown)
}

// A model for looks and earlier puppies. It tries every pair of whole genotypes, one at a time, and
// weighs each that fits by its chance of having had those puppies.

// Each way to settle a dog's either-ors, as a gene for each locus.
fn settled(dog: Dog) -> List<List<Gene>> {
  var all: List<List<Gene>> = [[]]
  for locus in Locus.all {
    gene = dog.tests.first_where(it => it.locus() == locus)
      else Gene { first: locus.alleles(), second: locus.alleles() }
    pairs = gene.first.flat_map(a => gene.second.map(b => Gene { first: [a], second: [b] }))
    all = all.flat_map(start => pairs.map(pair => start + [pair]))
  }

  all
}

fn visible_name(coat: Coat) -> Text { "{coat.name().cut_text(" (hidden").0}" }

fn coat_of(genes: [Gene]) -> Coat { coat.of(genes.flat_map(gene => gene.first + gene.second)) }

fn fitting(dog: Dog) -> List<List<Gene>> {
  settled(dog).filter(genes => dog.look is none or dog.look?.name() == visible_name(coat_of(genes)))
}

// Each pair that fits, with its weight and its chances in 4,096 of having each coat.
data Pair { dam: List<Gene>, sire: List<Gene>, weight: Nat, cells: Map<Coat, Int> }

fn weighed_pairs(family: Family) -> List<Pair> {
  fitting(family.mother).flat_map(dam => fitting(family.father).map(sire => {
    cells = punnett_counts(dam, sire)
    var weight = Nat.from_u64(1)
    for puppy in family.puppies {
      ways = cells.filter((coat, _) => visible_name(coat) == puppy.name()).values().sum()
      weight = weight.mul(Nat.from_u64(u64(ways)))
    }

    Pair { dam, sire, weight, cells }
  }))
}

fn expect_as_pairs(family: Family) {
  var parts = Map<Coat, Nat>(), whole = Nat.zero()
  for pair in weighed_pairs(family).filter(it => not it.weight.is_zero()) {
    whole = whole.add(pair.weight.mul(Nat.from_u64(4096)))
    for coat, ways in pair.cells {
      parts[coat] = (parts.get(coat) else Nat.zero()).add(pair.weight.mul(Nat.from_u64(u64(ways))))
    }
  }

  outcomes = cross(family)
  expected = parts.map((coat, n) => (coat, chance.fraction_text(Chance { parts: n, whole })))
  expect Map.of(outcomes, it => (it.coat, chance.fraction_text(it.chance)))
    == Map.of_pairs(expected)
  expect outcomes.size == expected.size
  expect_in_order(outcomes)
}

fn any_of(alleles: [Allele], edit rng: random.Rng) -> Allele { alleles[rng.below(alleles.size)] }

fn any_genotype(edit rng: random.Rng) -> List<Gene> {
  Locus.all.map(locus => Gene {
    first: [any_of(locus.alleles(), edit rng)],
    second: [any_of(locus.alleles(), edit rng)],
  })
}

// What someone might know of a dog. Only two loci are in doubt, so that the model is quick.
fn described(genes: [Gene], edit rng: random.Rng) -> Dog {
  var tests = copy genes
  edit guess = tests[rng.below(6)]
  guess.first.push_unique(any_of(guess.locus().alleles(), edit rng))
  guess.second.push_unique(any_of(guess.locus().alleles(), edit rng))
  _ = tests.remove(rng.below(6))

  // Now and then it's the look of some other dog, which the tests are unlikely to fit.
  seen = if rng.below(10) == 0 { coat_of(any_genotype(edit rng)) } else { coat_of(genes) }
  Dog { look: if rng.below(4) == 0 { none } else { looks.of(seen) }, tests }
}

fn any_family(seed: u64) -> Family {
  var rng = random.new(seed), puppies = List<Look>()
  (dam, sire) = (any_genotype(edit rng), any_genotype(edit rng))
  for _ in 0..rng.below(if rng.below(4) == 0 { 21 } else { 4 }) {
    // Now and then a puppy has some other father.
    genes = dam + if rng.below(20) == 0 { any_genotype(edit rng) } else { copy sire }
    puppies.push(looks.of(coat.of(genes.map(gene => any_of(gene.first + gene.second, edit rng)))))
  }

  Family { mother: described(dam, edit rng), father: described(sire, edit rng), puppies }
}

test "looks and earlier puppies weigh each pair as the model does" (seed: u64) {
  expect_as_pairs(any_family(seed))
}

// The chance that a parent has an M, or none at zero.
fn model_merle(pairs: [Pair], has_merle: fn(Pair) -> Bool) -> Text? {
  var parts = Nat.zero(), whole = Nat.zero()
  for pair in pairs {
    whole = whole.add(pair.weight)
    if has_merle(pair) { parts = parts.add(pair.weight) }
  }

  if parts.is_zero() { none } else { chance.fraction_text(Chance { parts, whole }) }
}

test "a red parent's chance of hiding merle is the model's, and no other has one" (seed: u64) {
  family = any_family(seed)
  pairs = weighed_pairs(family)
  if pairs.all(pair => pair.weight.is_zero()) { return }

  (mother, father) = (family.mother, family.father)
  hers = model_merle(pairs, pair => coat_of(pair.dam).merle is not :absent)
  his = model_merle(pairs, pair => coat_of(pair.sire).merle is not :absent)
  expect hidden_merle(mother, father, family.puppies).map(chance.fraction_text)
    == if mother.look?.pattern == :red { hers } else { none }
  expect hidden_merle(father, mother, family.puppies).map(chance.fraction_text)
    == if father.look?.pattern == :red { his } else { none }
}

test "the first puppy that no pair could have had is the model's" (seed: u64) {
  family = any_family(seed)
  expect can_exist(family.mother) == (not fitting(family.mother).is_empty())

  // Each puppy in turn rules out the pairs that can't have one like it.
  var pairs = weighed_pairs(Family { ..family, puppies: [] })
  expected = family.puppies.find_where(puppy => {
    pairs.retain(pair => pair.cells.any((coat, _) => visible_name(coat) == puppy.name()))
    pairs.is_empty()
  })

  expect first_impossible(family) == expected
}
