// The coat loci, their alleles, and what's known of a parent at each.

pub table Locus | title: Str {
  extension     | "extension"
  brown         | "brown"
  dilute        | "dilute"
  black         | "dominant black"
  agouti        | "agouti"
  merle         | "merle"
}

// Each locus lists its most dominant allele first.
pub table Allele  | locus: Locus | symbol: Str {
  mask            | :extension   | "Em"
  not_red         | :extension   | "E"
  red             | :extension   | "e"
  not_brown       | :brown       | "B"
  brown           | :brown       | "b"
  not_dilute      | :dilute      | "D"
  dilute          | :dilute      | "d"
  dominant_black  | :black       | "KB"
  brindle         | :black       | "kbr"
  not_black       | :black       | "ky"
  sable           | :agouti      | "Ay"
  wolf_sable      | :agouti      | "aw"
  tan_points      | :agouti      | "at"
  recessive_black | :agouti      | "a"
  merle           | :merle       | "M"
  not_merle       | :merle       | "m"
}

pub fn Locus.alleles(self) -> List<Allele> { Allele.all.filter(allele => allele.locus == self) }

// What one of a parent's alleles may be: a single allele if it's known, or else an either-or. No
// locus has more than four alleles.
pub type Choice = List<Allele> where 1 <= it.size <= 4

// A parent's two alleles at one locus.
pub data Gene { first: Choice, second: Choice }

pub fn Gene.locus(self) -> Locus { @first[0].locus }

pub fn Gene.may_have(self, allele: Allele) -> Bool { @first.has(allele) or @second.has(allele) }

pub fn Gene.must_have(self, allele: Allele) -> Bool { @first == [allele] or @second == [allele] }

pub fn Gene.has_one_locus(self) -> Bool {
  @first.all(allele => allele.locus == @locus()) and @second.all(allele => allele.locus == @locus())
}

// A gene for each locus, in the order of `Locus.all`.
pub type Genotype = List<Gene> where it.size == 6
