// Crosses two parents.
import big { Nat }
import ./chance { Chance }
import ./coat { Coat }
import ./genes { Allele, Choice, Gene, Parent }
import ./mendel

// A parent passes on an allele in 24 equally likely ways, and a puppy gets twelve alleles.
const certain = 36_520_347_436_056_576
expect certain == 24.pow(12)

pub data Outcome { coat: Coat, chance: Chance }

// Each list of alleles that a puppy may have, and the number of ways to get it.
type Puppies = Map<List<Allele>, Size>

// Returns each coat that a puppy may have, the likeliest first.
pub fn cross(mother: Parent, father: Parent) -> List<Outcome> {
  // The chances add up to one.
  claim result.sum(outcome => outcome.chance.parts.value()) == certain
  claim every outcome in result { outcome.chance.whole.value() == certain }

  // Each chance is the one that Mendel's laws give, and none is zero.
  claim every outcome in result {
    outcome.chance.parts.value() == mendel.ways([], mother + father, outcome.coat)
      and outcome.chance.parts.value() > 0
  }

  // No coat that a puppy may have is left out, and none is listed twice.
  claim every possible: Coat {
    if mendel.ways([], mother + father, possible) != 0 { result.any(it => it.coat == possible) }
  }

  claim every i in 0..result.size {
    every j in 0..i { result[i].coat != result[j].coat }
  }

  // The likeliest come first.
  claim every i in 1..result.size {
    result[i - 1].chance.parts.value() >= result[i].chance.parts.value()
  }

  // Nobody is told to expect merle from parents who don't have it.
  claim if not has_merle(mother + father) {
    every outcome in result { outcome.coat.merle is :absent }
  }

  ways_by_coat = by_coat(puppies(mother + father))
  var outcomes =
    ways_by_coat.map((coat, ways) => Outcome { coat, chance: chance.of(u64(ways), certain) })
  outcomes.sort_by(outcome => outcome.coat.name())
  outcomes.sort_with((one, other) => one.chance.parts.compare(other.chance.parts) > 0)
  outcomes
}

// The chance that a puppy is a double merle.
pub fn risk(outcomes: [Outcome]) -> Chance {
  Chance { parts: total(outcomes.filter(it => it.coat.needs_warning())), whole: total(outcomes) }
}

fn total(outcomes: [Outcome]) -> Nat {
  var parts = Nat.zero()
  for outcome in outcomes { parts = parts.add(outcome.chance.parts) }
  parts
}

// Two recessive reds only have red puppies, and every puppy of two double merles has the warning.
pub proof fn like_breeds_like(mother: Parent, father: Parent) {
  claim if breeds_true(mother, :red) and breeds_true(father, :red) {
    every outcome in cross(mother, father) { outcome.coat.pattern is :red }
  }

  claim if breeds_true(mother, :merle) and breeds_true(father, :merle) {
    every outcome in cross(mother, father) { outcome.coat.needs_warning() }
  }

  prove every outcome in cross(mother, father) {
    not mendel.rules_out([], mother + father, outcome.coat)
  } by {
    if mendel.rules_out([], mother + father, outcome.coat) {
      mendel.no_way_when_ruled_out([], mother + father, outcome.coat)
    }
  }
}

// If both parents may have merle, even as one side of an either-or, some outcome has the warning.
pub proof fn risk_is_never_hidden(mother: Parent, father: Parent) {
  require has_merle(mother), has_merle(father)
  claim if cross(mother, father) returns outcomes { outcomes.any(it => it.coat.needs_warning()) }

  mendel.most_merle_can_be_born([], mother + father)
  prove coat.by_dominance([] + mendel.most_merle(mother + father)).merle is :double
}

spec fn breeds_true(parent: Parent, allele: Allele) -> Bool {
  any gene in parent { mendel.always_passes(gene, allele) }
}

spec fn has_merle(genes: [Gene]) -> Bool {
  any gene in genes { gene.first.has(:merle) or gene.second.has(:merle) }
}

spec fn lack_merle(puppies: Puppies) -> Bool {
  every alleles, _ in puppies { not alleles.has(:merle) }
}

// In how many ways these puppies come to have a coat, once they've inherited from `later` too.
spec fn ways_to(wanted: Coat, puppies: [MapEntry<List<Allele>, Size>], later: [Gene]) -> Int {
  puppies.sum(entry => entry.value * mendel.ways(entry.key, later, wanted))
}

spec fn are_possible<K: Key>(ways_by_key: Map<K, Size>) -> Bool {
  every _, ways in ways_by_key { ways > 0 }
}

fn by_coat(ways_by_alleles: Puppies) -> Map<Coat, Size> {
  claim result.values().sum() == ways_by_alleles.values().sum()
  claim every wanted: Coat {
    (result.get(wanted) else 0) == ways_to(wanted, ways_by_alleles.entry_list(), [])
  }

  claim if are_possible(ways_by_alleles) { are_possible(result) }
  claim if lack_merle(ways_by_alleles) {
    every coat, _ in result { coat.merle is :absent }
  }

  var ways_by_coat = Map<Coat, Size>()
  for alleles, ways in ways_by_alleles {
    invariant every wanted: Coat {
      (ways_by_coat.get(wanted) else 0) + ways_to(wanted, _rest.entry_list(), [])
        == ways_to(wanted, ways_by_alleles.entry_list(), [])
    }

    ways_by_coat.get_or_insert(coat.of(alleles), 0) += ways
  }

  ways_by_coat
}

// Returns each list of alleles that a puppy can get by inheriting one from each gene, and the
// number of ways to get it.
fn puppies(genes: [Gene]) -> Puppies {
  claim result.values().sum() == 24.power(genes.size)
  claim every wanted: Coat {
    ways_to(wanted, result.entry_list(), []) == mendel.ways([], genes, wanted)
  }

  claim are_possible(result)
  claim has_merle(genes) or lack_merle(result)

  var so_far = Puppies()
  so_far[[]] = 1
  for at, gene in genes {
    // Each gene multiplies the ways by 24, so twelve of them make `certain`.
    invariant so_far.values().sum() == 24.power(at)
    invariant every wanted: Coat {
      ways_to(wanted, so_far.entry_list(), genes[at..]) == mendel.ways([], genes, wanted)
    }

    invariant are_possible(so_far)
    invariant has_merle(genes) or lack_merle(so_far)

    so_far = inherit(so_far, gene, proof_only(genes[at + 1..]))
  }

  so_far
}

// `later` has the genes that are still to come, for the claims to look ahead to.
fn inherit(so_far: Puppies, gene: Gene, later: ProofOnly<[Gene]>) -> Puppies {
  claim result.values().sum() == 24 * so_far.values().sum()
  claim every wanted: Coat {
    ways_to(wanted, result.entry_list(), later)
      == ways_to(wanted, so_far.entry_list(), [gene] + later)
  }

  claim if are_possible(so_far) { are_possible(result) }
  claim if lack_merle(so_far) and not has_merle([gene]) { lack_merle(result) }

  var next = Puppies()
  for alleles, ways in so_far {
    invariant every wanted: Coat {
      ways_to(wanted, next.entry_list(), later)
          + ways_to(wanted, _rest.entry_list(), [gene] + later)
        == ways_to(wanted, so_far.entry_list(), [gene] + later)
    }

    add_choice(edit next, alleles, ways, gene.first, later)
    add_choice(edit next, alleles, ways, gene.second, later)
  }

  next
}

// Each of a gene's two alleles is passed on in 12 ways, as 12 splits evenly among the one to four
// alternatives of an either-or.
fn add_choice(
  edit next: Puppies,
  alleles: [Allele],
  ways: Size,
  choice: Choice,
  later: ProofOnly<[Gene]>,
) {
  claim next.values().sum() == (old next).values().sum() + 12 * ways
  claim every wanted: Coat {
    ways_to(wanted, next.entry_list(), later)
      == ways_to(wanted, (old next).entry_list(), later)
        + ways * mendel.ways_through(alleles, choice, later, wanted)
  }

  claim if are_possible(old next) and ways > 0 { are_possible(next) }
  claim if lack_merle(old next) and not (alleles + choice).has(:merle) { lack_merle(next) }

  share = ways * (12 / choice.size)
  for at, allele in choice {
    invariant next.values().sum() == (old next).values().sum() + at * share
    invariant every wanted: Coat {
      ways_to(wanted, next.entry_list(), later)
        == ways_to(wanted, (old next).entry_list(), later)
          + share * choice[..at].sum(it => mendel.ways(alleles + [it], later, wanted))
    }

    add_puppy(edit next, alleles + [allele], share, later)
  }
}

fn add_puppy(edit next: Puppies, take alleles: List<Allele>, ways: Size, later: ProofOnly<[Gene]>) {
  claim every wanted: Coat {
    ways_to(wanted, next.entry_list(), later)
      == ways_to(wanted, (old next).entry_list(), later)
        + ways * mendel.ways(old alleles, later, wanted)
  }

  next.get_or_insert(alleles, 0) += ways
}
