// Mendel's laws, as the claims on a litter state them. Nothing here is built into the program.
import ./coat { Coat, by_dominance, copies }
import ./genes { Allele, Choice, Gene }

// In how many equally likely ways a puppy comes to have `coat`, if it has `inherited` so far and
// gets one more allele from each of `genes`. A gene is passed on in 24 ways, whatever the others
// do: 12 for each of its two alleles, which an either-or shares evenly.
pub spec fn ways(inherited: [Allele], genes: [Gene], coat: Coat) -> Int {
  decreases (genes.size, 0)
  claim result >= 0

  gene = genes.first() else return if by_dominance(inherited) == coat { 1 } else { 0 }
  ways_through(inherited, gene.first, genes[1..], coat)
    + ways_through(inherited, gene.second, genes[1..], coat)
}

// The part of `ways` in which the next allele comes from this side of its gene.
pub spec fn ways_through(inherited: [Allele], choice: Choice, later: [Gene], coat: Coat) -> Int {
  decreases (later.size, 1)
  claim result >= 0

  12 / choice.size * choice.sum(allele => ways(inherited + [allele], later, coat))
}

// As a parent that's e/e does with e.
pub spec fn always_passes(gene: Gene, allele: Allele) -> Bool {
  gene.first == [allele] and gene.second == [allele]
}

pub spec fn may_pass(gene: Gene, allele: Allele) -> Bool {
  gene.first.has(allele) or gene.second.has(allele)
}

// How many copies of an allele a puppy is sure to end up with.
pub spec fn sure_copies(inherited: [Allele], genes: [Gene], allele: Allele) -> Int {
  copies(inherited, allele) + genes.count(gene => always_passes(gene, allele))
}

// Whether the alleles that a puppy is sure to have rule out a coat.
pub spec fn rules_out(inherited: [Allele], genes: [Gene], coat: Coat) -> Bool {
  (sure_copies(inherited, genes, :red) >= 2 and coat.pattern is not :red)
    or (sure_copies(inherited, genes, :merle) >= 2 and coat.merle is not :double)
}

pub proof fn no_way_when_ruled_out(inherited: [Allele], genes: [Gene], coat: Coat) {
  require rules_out(inherited, genes, coat)
  decreases genes.size
  claim ways(inherited, genes, coat) == 0

  if genes.first() is some(gene) {
    prove every allele in gene.first { ways(inherited + [allele], genes[1..], coat) == 0 } by {
      no_way_when_ruled_out(inherited + [allele], genes[1..], coat)
    }

    prove every allele in gene.second { ways(inherited + [allele], genes[1..], coat) == 0 } by {
      no_way_when_ruled_out(inherited + [allele], genes[1..], coat)
    }
  }
}

// The alleles of a puppy that gets merle wherever it can.
pub spec fn most_merle(genes: [Gene]) -> [Allele] {
  genes.map(gene => if may_pass(gene, :merle) { Allele.merle } else { gene.first[0] })
}

// That puppy is possible, and has a merle allele from each gene that may pass one on.
pub proof fn most_merle_can_be_born(inherited: [Allele], genes: [Gene]) {
  decreases genes.size
  claim ways(inherited, genes, by_dominance(inherited + most_merle(genes))) > 0
  claim copies(most_merle(genes), :merle) == genes.count(gene => may_pass(gene, :merle))

  if genes.size > 0 {
    allele = most_merle(genes)[0]
    prove inherited + most_merle(genes) == inherited + [allele] + most_merle(genes[1..])
    most_merle_can_be_born(inherited + [allele], genes[1..])
  }
}
