// What a typed genotype means, as the claims on notation.stet state it. Nothing here is built into
// the program.
import ./genes { Allele, Choice, Gene, Locus }

pub spec fn is_separator(byte: u8) -> Bool { byte is ' ' | ',' | '\t' | '\r' | '\n' }

pub spec fn words(text: [u8]) -> [[u8]] {
  text.split_where(byte => is_separator(byte)).filter(word => word.size > 0)
}

// The alleles' symbols, with bars between them.
pub spec fn spelled(alleles: [Allele]) -> [u8] {
  claim alleles.size == 0 or is_word(result)

  last = alleles.last() else return ""
  prove is_word(last.symbol.bytes) by { cases last }
  if alleles.size == 1 {
    last.symbol.bytes
  } else {
    spelled(alleles[..alleles.size - 1]) + "|" + last.symbol.bytes
  }
}

pub spec fn are_alternatives(alleles: [Allele], locus: Locus) -> Bool {
  every at, allele in alleles { allele.locus == locus and not alleles[..at].has(allele) }
}

// Whether a word is a gene, either with a slash or as two known alleles side by side.
pub spec fn spells(word: [u8], gene: Gene) -> Bool {
  are_alternatives(gene.first, gene.locus())
    and are_alternatives(gene.second, gene.locus())
    and (word == spelled(gene.first) + "/" + spelled(gene.second)
      or (gene.first.size == 1
        and gene.second.size == 1
        and word == spelled(gene.first) + spelled(gene.second)))
}

// Whether a text is a word for each of these genes, in order, and gives no locus twice.
pub spec fn reads_as(text: [u8], genes: [Gene]) -> Bool {
  words(text).size == genes.size and every at, gene in genes {
    spells(words(text)[at], gene) and not has_locus(genes[..at], gene.locus())
  }
}

pub spec fn has_locus(genes: [Gene], locus: Locus) -> Bool {
  any gene in genes { gene.locus() == locus }
}

pub spec fn is_word(text: [u8]) -> Bool {
  text.size > 0 and every byte in text { byte < 128 and not is_separator(byte) }
}

// Whether a new word can begin after this text.
pub spec fn is_between_words(text: [u8]) -> Bool {
  text.size == 0 or is_separator(text[text.size - 1])
}

pub proof fn separator_divides(left: [u8], separator: u8, right: [u8]) {
  require is_separator(separator)
  decreases left.size
  claim (left + [separator] + right).split_where(byte => is_separator(byte))
    == left.split_where(byte => is_separator(byte)) + right.split_where(byte => is_separator(byte))

  whole = left + [separator] + right
  if left.find_where(byte => is_separator(byte)) is some(at) {
    find_at(whole, byte => is_separator(byte), at)
    separator_divides(left[at + 1..], separator, right)
  }
}

pub proof fn separators_add_no_word(text: [u8], gap: [u8]) {
  require every byte in gap { is_separator(byte) }
  decreases gap.size
  claim words(text + gap) == words(text)

  if gap.last() is some(last) {
    separators_add_no_word(text, gap[..gap.size - 1])
    separator_divides(text + gap[..gap.size - 1], last, [])
  }
}

pub proof fn word_is_added(text: [u8], word: [u8]) {
  require is_between_words(text), word.size > 0, every byte in word { not is_separator(byte) }
  claim words(text + word) == words(text) + [word]

  prove word.split_where(byte => is_separator(byte)) == [word]

  if text.last() is some(last) {
    separator_divides(text[..text.size - 1], last, word)
    separator_divides(text[..text.size - 1], last, [])
    prove text == text[..text.size - 1] + [last] + []
  }
}

// One more gene, and any separators after it, can follow those that have been read.
pub proof fn gene_is_added(text: [u8], given: [Gene], word: [u8], gene: Gene, gap: [u8]) {
  require reads_as(text, given), is_between_words(text)
  require spells(word, gene), not has_locus(given, gene.locus())
  require every byte in gap { is_separator(byte) }
  claim reads_as(text + word + gap, given + [gene])
  claim is_word(word)

  word_is_added(text, word)
  separators_add_no_word(text + word, gap)
}
