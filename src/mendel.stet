// Mendel's laws, as the claims on a litter state them. Nothing here is built into the program.
import ./coat { Coat, by_dominance }
import ./genes { Allele, Choice, Gene }

// In how many equally likely ways a puppy comes to have `coat`, if it has `inherited` so far and
// gets one more allele from each of `genes`. A gene is passed on in 24 ways, whatever the others
// do: 12 for each of its two alleles, which an either-or shares evenly.
pub spec fn ways(inherited: [Allele], genes: [Gene], coat: Coat) -> Int {
  decreases (genes.size, 0)

  gene = genes.first() else return if by_dominance(inherited) == coat { 1 } else { 0 }
  ways_through(inherited, gene.first, genes[1..], coat)
    + ways_through(inherited, gene.second, genes[1..], coat)
}

pub spec fn ways_through(inherited: [Allele], choice: Choice, later: [Gene], coat: Coat) -> Int {
  decreases (later.size, 1)

  12 / choice.size * choice.sum(allele => ways(inherited + [allele], later, coat))
}
