// Shows that a valid genotype has no mistake, so that `notation.parse` has to accept it.
import ../genes { Allele, Choice, Gene, Locus }
import ../mistakes { Problem }
import ../rules/first_mistake {
  is_bad_allele, is_bad_alternative, is_end_of_choice, is_end_of_symbol, is_end_of_word, is_in_gene,
  is_in_symbol, symbol_at,
}
import ../rules/grammar {
  are_alternatives, has_locus, is_between_words, is_genotype, is_separator, reads_as, spelled,
  spells, words,
}
import ./reading

pub proof fn has_no_mistake(before: [u8], after: [u8], genes: [Gene], problem: Problem) {
  require is_genotype(before + after, genes)
  claim not first_mistake.is_first(before, after, problem)

  prove every given: List<Gene> {
    if after == "" and reads_as(before, given) { is_genotype(before, given) }
  } by {
    prove every at in 0..given.size { given[at].locus() == genes[at].locus() } by {
      word_has_one_locus(words(before)[at], given[at], genes[at])
    }
  }

  prove every given: List<Gene> {
    every start in 0..=before.size {
      if reads_as(before[..start], given) and is_between_words(before[..start]) {
        not is_in_gene(before[start..], after, given, problem)
      }
    }
  } by {
    next_word_has_no_mistake(before[..start], given, before[start..], after, genes, problem)
  }
}

// The word that follows `done` spells the genotype's next gene, whose locus is a new one.
proof fn next_word_has_no_mistake(
  done: [u8],
  given: [Gene],
  before: [u8],
  after: [u8],
  genes: [Gene],
  problem: Problem,
) {
  require reads_as(done, given), is_between_words(done), reads_as(done + (before + after), genes)
  claim not is_in_gene(before, after, given, problem)

  if is_in_gene(before, after, given, problem) {
    rest = before + after
    prove not is_end_of_word(rest)
    end = rest.find_where(byte => is_separator(byte)) else rest.size
    words_around(done, rest[..end], rest[end..])
    prove every at in 0..given.size { given[at].locus() == genes[at].locus() } by {
      word_has_one_locus(words(done)[at], given[at], genes[at])
    }

    gene_has_no_mistake(before, after, given, problem, rest[..end], rest[end..], genes[given.size])
  }
}

proof fn words_around(done: [u8], word: [u8], rest: [u8]) {
  require is_between_words(done),
    is_end_of_word(rest),
    word.size > 0,
    every byte in word { not is_separator(byte) }
  claim (words(done) + [word]).is_prefix_of(words(done + word + rest))

  reading.word_is_added(done, word)
  if rest.size > 0 { reading.separator_divides(done + word, rest[0], rest[1..]) }
}

// The text's first word would have the dash, but a gene starts with an allele's symbol.
pub proof fn starts_with_no_dash(text: [u8], genes: [Gene]) {
  require reads_as(text, genes)
  claim not text.starts_with("-")

  if text.starts_with("-") {
    end = text.find_where(byte => is_separator(byte)) else text.size
    prove words(text)[0] == text[..end]
    first_and_others(genes[0].first)
  }
}

proof fn word_has_one_locus(word: [u8], one: Gene, other: Gene) {
  require spells(word, one), spells(word, other)
  claim one.locus() == other.locus()

  first_and_others(one.first)
  first_and_others(other.first)
  initial_gives_the_locus(one.first[0], other.first[0])
}

proof fn initial_gives_the_locus(one: Allele, other: Allele) {
  claim one.symbol.size > 0 and other.symbol.size > 0
  claim if one.symbol[0] == other.symbol[0] { one.locus == other.locus }
}

// Wherever a good word is cut into `before` and `after`, no problem fits there.
proof fn gene_has_no_mistake(
  before: [u8],
  after: [u8],
  given: [Gene],
  problem: Problem,
  word: [u8],
  rest: [u8],
  gene: Gene,
) {
  require before + after == word + rest,
    spells(word, gene),
    is_end_of_word(rest),
    not has_locus(given, gene.locus())
  claim not is_in_gene(before, after, given, problem)

  if problem is :expected_separator {
    prove every other: Gene {
      if spells(before, other) and is_end_of_choice(after) { is_end_of_word(after) }
    } by {
      gene_has_one_end(before, after, other, word, rest, gene)
    }
  } else if before == "" {
    start_is_good(word, rest, gene, given, problem)
  } else {
    prove every first: Choice {
      if are_alternatives(first, first[0].locus) {
        not first_mistake.is_past_first_choice(before, after, first, problem)
      }
    } by {
      if word == spelled(gene.first) + "/" + spelled(gene.second) {
        slashed_gene_is_good(before, after, first, problem, gene, rest)
      } else if first_mistake.is_past_first_choice(before, after, first, problem) {
        pair_is_one_symbol(word, rest, gene)
      }
    }
  }
}

proof fn start_is_good(word: [u8], rest: [u8], gene: Gene, given: [Gene], problem: Problem) {
  require spells(word, gene), is_end_of_word(rest), not has_locus(given, gene.locus())
  claim not first_mistake.is_bad_start(word + rest, given, problem)

  first_and_others(gene.first)
  prove every allele: Allele {
    if symbol_at(word + rest).starts_with(allele.symbol) { allele.locus == gene.locus() }
  } by {
    initial_gives_the_locus(allele, gene.first[0])
  }

  if word == spelled(gene.first) + "/" + spelled(gene.second) {
    choice_starts_with_its_symbol(gene.first, "/" + spelled(gene.second) + rest)
  } else {
    pair_is_one_symbol(word, rest, gene)
    prove word == gene.first[0].symbol.bytes + gene.second[0].symbol.bytes
  }
}

proof fn slashed_gene_is_good(
  before: [u8],
  after: [u8],
  first: Choice,
  problem: Problem,
  gene: Gene,
  rest: [u8],
) {
  require before + after == spelled(gene.first) + ("/" + (spelled(gene.second) + rest))
  require are_alternatives(gene.first, gene.locus()),
    are_alternatives(gene.second, gene.locus()),
    is_end_of_word(rest)
  claim not first_mistake.is_past_first_choice(before, after, first, problem)

  tail = "/" + (spelled(gene.second) + rest)
  if before == spelled(first) and is_end_of_choice(after) {
    choice_has_one_end(first, after, gene.first, tail)
  }

  if before == spelled(first) + "|" { alternative_is_good(first, after, gene.first, tail, problem) }
  if before == spelled(first) + "/" {
    choice_has_one_end(first, "/" + after, gene.first, tail)
    prove after == spelled(gene.second) + rest
    choice_starts_with_its_symbol(gene.second, rest)
  }

  prove every second: Choice {
    if before == spelled(first) + "/" + spelled(second) + "|" {
      not is_bad_alternative(after, second, problem)
    }
  } by {
    choice_has_one_end(first, "/" + (spelled(second) + "|" + after), gene.first, tail)
    alternative_is_good(second, after, gene.second, rest, problem)
  }
}

// Two genes that are spelled from the same place end at the same place.
proof fn gene_has_one_end(
  word: [u8],
  rest: [u8],
  gene: Gene,
  other_word: [u8],
  other_rest: [u8],
  other: Gene,
) {
  require spells(word, gene), spells(other_word, other), word + rest == other_word + other_rest
  require is_end_of_choice(rest), is_end_of_choice(other_rest)
  claim rest == other_rest

  tail = "/" + (spelled(gene.second) + rest)
  other_tail = "/" + (spelled(other.second) + other_rest)
  has_slash = word == spelled(gene.first) + "/" + spelled(gene.second)
  other_has_slash = other_word == spelled(other.first) + "/" + spelled(other.second)
  if has_slash {
    prove word + rest == spelled(gene.first) + tail
    choice_starts_with_its_symbol(gene.first, tail)
  } else {
    pair_is_one_symbol(word, rest, gene)
  }

  if other_has_slash {
    choice_starts_with_its_symbol(other.first, other_tail)
  } else {
    pair_is_one_symbol(other_word, other_rest, other)
  }

  if has_slash and other_has_slash {
    choice_has_one_end(gene.first, tail, other.first, other_tail)
    choice_has_one_end(gene.second, rest, other.second, other_rest)
  }
}

// A pair with no slash can't be mistaken for a single allele.
proof fn pair_is_one_symbol(word: [u8], rest: [u8], gene: Gene) {
  require spells(word, gene),
    word != spelled(gene.first) + "/" + spelled(gene.second),
    is_end_of_symbol(rest)
  claim symbol_at(word + rest) == word
  claim every allele: Allele { word != allele.symbol }
}

proof fn symbol_ends(symbol: [u8], rest: [u8]) {
  require is_end_of_symbol(rest), every byte in symbol { is_in_symbol(byte) }
  claim symbol_at(symbol + rest) == symbol
}

proof fn choice_starts_with_its_symbol(alleles: [Allele], rest: [u8]) {
  require alleles.size > 0, is_end_of_symbol(rest)
  claim symbol_at(spelled(alleles) + rest) == alleles[0].symbol

  first_and_others(alleles)
  others = if alleles.size == 1 { "" } else { "|" + spelled(alleles[1..]) }
  symbol_ends(alleles[0].symbol, others + rest)
}

// Some alleles that a whole choice starts with are its first ones.
proof fn choice_starts_one_way(some_of: [Allele], after: [u8], whole: [Allele], rest: [u8]) {
  require some_of.size > 0, whole.size > 0, spelled(some_of) + after == spelled(whole) + rest
  require is_end_of_symbol(after), is_end_of_choice(rest)
  decreases some_of.size
  claim some_of.is_prefix_of(whole)
  claim after
    == if some_of.size >= whole.size { rest } else { "|" + (spelled(whole[some_of.size..]) + rest) }

  choice_starts_with_its_symbol(some_of, after)
  choice_starts_with_its_symbol(whole, rest)
  first_and_others(some_of)
  first_and_others(whole)
  if some_of.size > 1 {
    prove whole.size > 1
    choice_starts_one_way(some_of[1..], after, whole[1..], rest)
  }
}

// `spelled` leaves off the last allele, and these proofs need to leave off the first.
proof fn first_and_others(alleles: [Allele]) {
  require alleles.size > 0
  claim spelled(alleles)
    == alleles[0].symbol.bytes + if alleles.size == 1 { "" } else { "|" + spelled(alleles[1..]) }
}

proof fn choice_has_one_end(one: Choice, after: [u8], other: Choice, rest: [u8]) {
  require spelled(one) + after == spelled(other) + rest,
    is_end_of_choice(after),
    is_end_of_choice(rest)
  claim one == other and after == rest

  choice_starts_one_way(one, after, other, rest)
}

proof fn alternative_is_good(
  earlier: Choice,
  after: [u8],
  whole: Choice,
  rest: [u8],
  problem: Problem,
) {
  require spelled(earlier) + "|" + after == spelled(whole) + rest, is_end_of_choice(rest)
  require are_alternatives(whole, whole[0].locus)
  claim not is_bad_alternative(after, earlier, problem)

  choice_starts_one_way(earlier, "|" + after, whole, rest)
  prove earlier.size < whole.size and after == spelled(whole[earlier.size..]) + rest
  choice_starts_with_its_symbol(whole[earlier.size..], rest)
  prove earlier == whole[..earlier.size]
}
