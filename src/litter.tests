import ./genes { Locus }
import ./notation

fn litter(mother: Str, father: Str) -> List<Text> {
  cross(notation.parse(mother), notation.parse(father))
    .map(outcome => "{chance.fraction_text(outcome.chance)} {outcome.coat.name()}")
}

test "parents that carry nothing breed true" {
  expect litter("EE BB DD KBKB aa mm", "EE BB DD KBKB aa mm") == ["1/1 black"]
}

test "two carriers of brown and red give the textbook Labrador litter" {
  expect litter("Ee Bb DD KBKB atat mm", "Ee Bb DD KBKB atat mm")
    == ["9/16 black", "3/16 liver", "3/16 red", "1/16 copper red with a liver nose"]
}

test "a quarter of two merles' puppies are double merles" {
  expect litter("EE BB DD KBKB aa Mm", "EE BB DD KBKB aa Mm")
    == ["1/2 blue merle", "1/4 black", "1/4 double blue merle"]
}

test "an either-or splits the outcomes evenly" {
  expect litter("EE B/B|b DD KBKB aa mm", "EE bb DD KBKB aa mm") == ["3/4 black", "1/4 liver"]
  expect litter("EE BB DD kyky a/Ay|aw|at mm", "EE BB DD kyky aa mm")
    == ["1/2 black", "1/6 black with tan points", "1/6 sable", "1/6 wolf sable"]
}

// A model that works as a breeder would: a Punnett square for each locus, in which the more
// dominant allele shows, and then the product of the six squares.

// Each equally likely allele that a parent passes on, once its either-ors are settled in every way.
fn gametes(gene: Gene) -> List<Allele> {
  gene.first.flat_map(first => gene.second.flat_map(second => [first, second].map(it => it)))
}

// Counts the cells by the allele that shows. Merle isn't fully dominant, so both of its show.
fn punnett_square(mother: Gene, father: Gene) -> Map<Text, Int> {
  ranking = "Em E e B b D d KB kbr ky Ay aw at a M m".split_text(" ")
  var cells = Map<Text, Int>()
  for egg in gametes(mother) {
    for sperm in gametes(father) {
      pair = ranking.filter(symbol => symbol == egg.symbol or symbol == sperm.symbol)
      cells.increment(if egg.locus is :merle { pair.join("") } else { "{pair[0]}" })
    }
  }

  cells
}

fn model_coat(shown: [Text]) -> Coat {
  [e, b, d, k, a, m] = shown else panic("there are six loci")
  agouti: coat.Agouti = match a {
    "Ay" => :sable
    "aw" => :wolf_sable
    else => :tan_points
  }

  markings = coat.Markings { agouti, has_brindle: k == "kbr", has_mask: e == "Em" }
  Coat {
    pigment: match b + d {
      "BD" => :black
      "bD" => :liver
      "Bd" => :blue
      else => :lilac
    },
    pattern: if e == "e" {
      :red
    } else if k == "KB" or a == "a" {
      :solid
    } else {
      :agouti(markings)
    },
    merle: match m {
      "M" => :double
      "Mm" => :single
      else => :absent
    },
  }
}

fn model(mother: Parent, father: Parent) -> Map<Coat, Text> {
  var rows: List<(List<Text>, Int)> = [([], 1)], total = 1
  for at in 0..6 {
    square = punnett_square(mother[at], father[at])
    total *= square.values().sum()
    rows =
      rows.flat_map(((shown, n)) => square.map((symbol, cells) => (shown + [symbol], n * cells)))
  }

  var counts = Map<Coat, Int>()
  for (shown, n) in rows { counts.get_or_insert(model_coat(shown), 0) += n }
  Map.of_pairs(counts.map((coat, n) => (coat, "{n / n.gcd(total)}/{total / n.gcd(total)}")))
}

fn expect_as_model(mother: Parent, father: Parent) {
  outcomes = cross(mother, father)
  expected = model(mother, father)
  expect Map.of(outcomes, it => (it.coat, chance.fraction_text(it.chance))) == expected
  expect outcomes.size == expected.size
  expect_in_order(outcomes)
}

// The likeliest come first, and ties go by name.
fn expect_in_order(outcomes: [Outcome]) {
  for at in 1..outcomes.size {
    (one, next) = (outcomes[at - 1], outcomes[at])
    order = one.chance.parts.mul(next.chance.whole).compare(next.chance.parts.mul(one.chance.whole))
    expect order > 0 or (order == 0 and one.coat.name() < next.coat.name())
  }
}

// The bits of `pick` choose some of the locus's alleles, and never none.
fn some_alleles(locus: Locus, pick: u8) -> Choice {
  alleles = locus.alleles()
  bits = Int(pick) % ((1 << alleles.size) - 1) + 1
  alleles.filter(allele => (bits >> (Int(allele) - Int(alleles[0]))) % 2 == 1)
}

fn parent_from(picks: [(u8, u8); 6]) -> Parent {
  Locus.all.map(locus => {
    (first, second) = picks[Int(locus)]
    Gene { first: some_alleles(locus, first), second: some_alleles(locus, second) }
  })
}

test "any cross agrees with Punnett squares" (mother: [(u8, u8); 6], father: [(u8, u8); 6]) {
  expect_as_model(parent_from(mother), parent_from(father))
}

test "parents of whom nothing is known can have every coat" {
  unknown = notation.parse(
    "Em|E|e/Em|E|e B|b/B|b D|d/D|d KB|kbr|ky/KB|kbr|ky Ay|aw|at|a/Ay|aw|at|a M|m/M|m"
  )
  expect cross(unknown, unknown).size == 168
  expect_as_model(unknown, unknown)
}
