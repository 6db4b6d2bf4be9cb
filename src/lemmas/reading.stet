// Shows how the rules for a genotype carry over from one word to the next, as it's read.
import ../genes { Gene }
import ../mistakes { Problem }
import ../rules/first_mistake { is_first, is_in_gene }
import ../rules/grammar {
  has_locus, is_between_words, is_separator, is_word, reads_as, spells, words,
}

pub proof fn separator_divides(left: [u8], separator: u8, right: [u8]) {
  require is_separator(separator)
  decreases left.size
  claim (left + [separator] + right).split_where(byte => is_separator(byte))
    == left.split_where(byte => is_separator(byte)) + right.split_where(byte => is_separator(byte))

  whole = left + [separator] + right
  if left.find_where(byte => is_separator(byte)) is some(at) {
    find_at(whole, byte => is_separator(byte), at)
    separator_divides(left[at + 1..], separator, right)
  }
}

pub proof fn separators_add_no_word(text: [u8], gap: [u8]) {
  require every byte in gap { is_separator(byte) }
  decreases gap.size
  claim words(text + gap) == words(text)

  if gap.last() is some(last) {
    separators_add_no_word(text, gap[..gap.size - 1])
    separator_divides(text + gap[..gap.size - 1], last, [])
  }
}

pub proof fn word_is_added(text: [u8], word: [u8]) {
  require is_between_words(text), word.size > 0, every byte in word { not is_separator(byte) }
  claim words(text + word) == words(text) + [word]

  prove word.split_where(byte => is_separator(byte)) == [word]

  if text.last() is some(last) {
    separator_divides(text[..text.size - 1], last, word)
    separator_divides(text[..text.size - 1], last, [])
    prove text == text[..text.size - 1] + [last] + []
  }
}

// One more gene, and any separators after it, can follow those that have been read.
pub proof fn gene_is_added(text: [u8], given: [Gene], word: [u8], gene: Gene, gap: [u8]) {
  require reads_as(text, given), is_between_words(text)
  require spells(word, gene), not has_locus(given, gene.locus())
  require every byte in gap { is_separator(byte) }
  claim reads_as(text + word + gap, given + [gene])
  claim is_word(word)

  word_is_added(text, word)
  separators_add_no_word(text + word, gap)
}

pub proof fn follows_whole_genes(
  done: [u8],
  given: List<Gene>,
  before: [u8],
  after: [u8],
  problem: Problem,
) {
  require reads_as(done, given), is_between_words(done), is_in_gene(before, after, given, problem)
  claim is_first(done + before, after, problem)
}
