// Crosses two parents.
import ./chance { Chance, certain }
import ./coat { Coat }
import ./genes { Allele, Choice, Gene, Parent }

pub data Outcome { coat: Coat, chance: Chance }

// Returns each coat that a puppy may have, the likeliest first.
pub fn cross(mother: Parent, father: Parent) -> List<Outcome> {
  // The chances add up to one.
  claim result.sum(outcome => outcome.chance) == certain

  // Nobody is told to expect merle from parents who don't have it.
  claim if not has_merle(mother + father) {
    every outcome in result { outcome.coat.merle is :absent }
  }

  ways_by_coat = by_coat(puppies(mother + father))
  var outcomes = ways_by_coat.map((coat, chance) => Outcome { coat, chance })
  outcomes.sort_by(outcome => (-outcome.chance, outcome.coat.name()))
  outcomes
}

spec fn has_merle(genes: [Gene]) -> Bool {
  any gene in genes { gene.first.has(:merle) or gene.second.has(:merle) }
}

spec fn lack_merle(puppies: Map<List<Allele>, Size>) -> Bool {
  every alleles, _ in puppies { not alleles.has(:merle) }
}

fn by_coat(ways_by_alleles: Map<List<Allele>, Size>) -> Map<Coat, Size> {
  claim result.values().sum() == ways_by_alleles.values().sum()
  claim if lack_merle(ways_by_alleles) {
    every coat, _ in result { coat.merle is :absent }
  }

  var ways_by_coat = Map<Coat, Size>()
  for alleles, ways in ways_by_alleles { ways_by_coat.get_or_insert(coat.of(alleles), 0) += ways }
  ways_by_coat
}

// Returns each list of alleles that a puppy can get by inheriting one from each gene, and the
// number of ways to get it.
fn puppies(genes: [Gene]) -> Map<List<Allele>, Size> {
  claim result.values().sum() == 24.power(genes.size)
  claim has_merle(genes) or lack_merle(result)

  var so_far = Map<List<Allele>, Size>()
  so_far[[]] = 1
  for at, gene in genes {
    // Each gene multiplies the ways by 24, so twelve of them make `certain`.
    invariant so_far.values().sum() == 24.power(at)
    invariant has_merle(genes) or lack_merle(so_far)

    so_far = inherit(so_far, gene)
  }

  so_far
}

fn inherit(so_far: Map<List<Allele>, Size>, gene: Gene) -> Map<List<Allele>, Size> {
  claim result.values().sum() == 24 * so_far.values().sum()
  claim if lack_merle(so_far) and not has_merle([gene]) { lack_merle(result) }

  var next = Map<List<Allele>, Size>()
  for alleles, ways in so_far {
    add_choice(edit next, alleles, ways, gene.first)
    add_choice(edit next, alleles, ways, gene.second)
  }

  next
}

// Each of a gene's two alleles is passed on in 12 ways, as 12 splits evenly among the one to four
// alternatives of an either-or.
fn add_choice(edit next: Map<List<Allele>, Size>, alleles: [Allele], ways: Size, choice: Choice) {
  claim next.values().sum() == (old next).values().sum() + 12 * ways
  claim if lack_merle(old next) and not (alleles + choice).has(:merle) { lack_merle(next) }

  share = ways * (12 / choice.size)
  for at, allele in choice {
    invariant next.values().sum() == (old next).values().sum() + at * share

    next.get_or_insert(alleles + [allele], 0) += share
  }
}
