// What makes a mistake real, and the first in its genotype, as the claims on notation.stet state
// it. `before` is the text that leads up to a mistake's position, and `after` is the rest.
import ../genes { Allele, Choice, Gene, Locus }
import ../mistakes { Problem }
import ./grammar {
  are_alternatives, has_locus, is_between_words, is_separator, reads_as, spelled, spells,
}

// All that's before the mistake is whole genes, and then perhaps the start of one more.
pub spec fn is_first(before: [u8], after: [u8], problem: Problem) -> Bool {
  any given: List<Gene> {
    if problem is :missing_locus(locus) {
      after == "" and reads_as(before, given) and not has_locus(given, locus)
    } else {
      any start in 0..=before.size {
        reads_as(before[..start], given)
          and is_between_words(before[..start])
          and is_in_gene(before[start..], after, given, problem)
      }
    }
  }
}

// Here `before` begins where the gene does, and `given` has the genes that came earlier.
pub spec fn is_in_gene(before: [u8], after: [u8], given: [Gene], problem: Problem) -> Bool {
  if problem is :expected_separator {
    not is_end_of_word(after)
      and is_end_of_choice(after)
      and any gene: Gene { spells(before, gene) and not has_locus(given, gene.locus()) }
  } else if before == "" {
    is_bad_start(after, given, problem)
  } else {
    any first: Choice {
      are_alternatives(first, first[0].locus)
        and not has_locus(given, first[0].locus)
        and is_past_first_choice(before, after, first, problem)
    }
  }
}

// A word can't start with anything but an allele or a joined pair, of a new locus.
pub spec fn is_bad_start(after: [u8], given: [Gene], problem: Problem) -> Bool {
  if problem is :repeated_locus(locus) {
    has_locus(given, locus) and any allele: Allele {
      allele.locus == locus and (symbol_at(after) == allele.symbol or is_joined_pair(after, allele))
    }
  } else {
    not is_end_of_word(after)
      and is_bad_allele(after, none, problem)
      and every allele: Allele { not is_joined_pair(after, allele) }
  }
}

// The mistake is where a slash is due, or an allele is due after a bar or the slash.
pub spec fn is_past_first_choice(
  before: [u8],
  after: [u8],
  first: Choice,
  problem: Problem,
) -> Bool {
  locus = first[0].locus
  (before == spelled(first)
      and problem is :expected_slash
      and is_end_of_choice(after)
      and not after.starts_with("/"))
    or (before == spelled(first) + "|" and is_bad_alternative(after, first, problem))
    or (before == spelled(first) + "/" and is_bad_allele(after, locus, problem))
    or any second: Choice {
      are_alternatives(second, locus)
        and before == spelled(first) + "/" + spelled(second) + "|"
        and is_bad_alternative(after, second, problem)
    }
}

pub spec fn is_bad_alternative(after: [u8], earlier: Choice, problem: Problem) -> Bool {
  if problem is :repeated_alternative(allele) {
    symbol_at(after) == allele.symbol and earlier.has(allele)
  } else {
    is_bad_allele(after, earlier[0].locus, problem)
  }
}

// An allele is due here, of the `wanted` locus if there is one.
pub spec fn is_bad_allele(after: [u8], wanted: Locus?, problem: Problem) -> Bool {
  symbol = symbol_at(after)
  match problem {
    :expected_allele => symbol == ""
    :unknown_allele(quoted) => symbol != ""
      and symbol == quoted
      and every allele: Allele { symbol != allele.symbol }
    :wrong_locus(allele, locus) =>
      symbol == allele.symbol and wanted == locus and allele.locus != locus
    else => false
  }
}

// Whether a text starts with this allele and another of its locus, which no slash or bar follows.
pub spec fn is_joined_pair(text: [u8], first: Allele) -> Bool {
  symbol = symbol_at(text)
  not text[symbol.size..].starts_with("/")
    and not text[symbol.size..].starts_with("|")
    and any second: Allele {
      second.locus == first.locus and symbol == first.symbol.bytes + second.symbol.bytes
    }
}

// The letters and digits that a text starts with.
pub spec fn symbol_at(text: [u8]) -> [u8] {
  text[..text.find_where(byte => not is_in_symbol(byte)) else text.size]
}

pub spec fn is_in_symbol(byte: u8) -> Bool { byte.is_letter() or byte.is_digit() }

pub spec fn is_end_of_symbol(after: [u8]) -> Bool { after == "" or not is_in_symbol(after[0]) }

pub spec fn is_end_of_choice(after: [u8]) -> Bool {
  is_end_of_symbol(after) and not after.starts_with("|")
}

pub spec fn is_end_of_word(after: [u8]) -> Bool { after == "" or is_separator(after[0]) }
