// What a typed genotype means, as the claims on notation.stet state it.
import ../genes { Allele, Choice, Gene, Locus }

pub spec fn is_separator(byte: u8) -> Bool { byte is ' ' | ',' | '\t' | '\r' | '\n' }

pub spec fn words(text: [u8]) -> [[u8]] {
  text.split_where(byte => is_separator(byte)).filter(word => word.size > 0)
}

// The alleles' symbols, with bars between them.
pub spec fn spelled(alleles: [Allele]) -> [u8] {
  claim alleles.size == 0 or is_word(result)

  last = alleles.last() else return ""
  prove is_word(last.symbol.bytes) by { cases last }
  if alleles.size == 1 {
    last.symbol.bytes
  } else {
    spelled(alleles[..alleles.size - 1]) + "|" + last.symbol.bytes
  }
}

pub spec fn are_alternatives(alleles: [Allele], locus: Locus) -> Bool {
  every at, allele in alleles { allele.locus == locus and not alleles[..at].has(allele) }
}

// Whether a word is a gene, either with a slash or as two known alleles side by side.
pub spec fn spells(word: [u8], gene: Gene) -> Bool {
  are_alternatives(gene.first, gene.locus())
    and are_alternatives(gene.second, gene.locus())
    and (word == spelled(gene.first) + "/" + spelled(gene.second)
      or (gene.first.size == 1
        and gene.second.size == 1
        and word == spelled(gene.first) + spelled(gene.second)))
}

// Whether a text is a word for each of these genes, in order, and gives no locus twice.
pub spec fn reads_as(text: [u8], genes: [Gene]) -> Bool {
  words(text).size == genes.size and every at, gene in genes {
    spells(words(text)[at], gene) and not has_locus(genes[..at], gene.locus())
  }
}

// Whether a text has a word for each of these genes, and they cover every locus once.
pub spec fn is_genotype(text: [u8], genes: [Gene]) -> Bool {
  reads_as(text, genes) and every locus: Locus { has_locus(genes, locus) }
}

pub spec fn has_locus(genes: [Gene], locus: Locus) -> Bool {
  any gene in genes { gene.locus() == locus }
}

pub spec fn is_word(text: [u8]) -> Bool {
  text.size > 0 and every byte in text { byte < 128 and not is_separator(byte) }
}

// Whether a new word can begin after this text.
pub spec fn is_between_words(text: [u8]) -> Bool {
  text.size == 0 or is_separator(text[text.size - 1])
}
