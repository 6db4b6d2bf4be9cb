// Reads a genotype as a person types it, such as "E/e Bb D/D|d ky/ky at/a M/m".
import scan { Scanner }
import ./genes { Allele, Choice, Gene, Genotype, Locus }
import ./mistakes { Mistake, Problem }
import ./lemmas/reading
import ./lemmas/valid
import ./rules/first_mistake { is_end_of_choice, is_end_of_symbol, is_joined_pair, symbol_at }
import ./rules/grammar { are_alternatives, has_locus, is_between_words, reads_as, spelled, spells }

pub fn parse(text: Str) -> Genotype {
  // Nothing is guessed or dropped: the genotype has just the genes that the text's words spell,
  // each at its own locus.
  claim if succeeds {
    any typed: List<Gene> {
      reads_as(text, typed)
        and (every gene in typed { result[Int(gene.locus())] == gene })
        and every at, gene in result { typed.has(gene) and Int(gene.locus()) == at }
    }
  }

  // A rejection has the position of the first mistake, in characters, and says what's wrong there.
  claim if fails found { is_first_mistake(text, found) }

  given = read_genes(text)
  var genotype = List<Gene>()
  for at, locus in Locus.all {
    invariant genotype.size == at
      and every i, gene in genotype { given.has(gene) and Int(gene.locus()) == i }

    gene = given.first_where(it => it.locus() == locus)
      else fail mistake(text.size, :missing_locus(locus))
    genotype.push(gene)
  }

  genotype
}

// Reads the one to six loci that a dog was tested for.
pub fn parse_tests(text: Str) -> List<Gene> {
  // Nothing is guessed or dropped.
  claim if succeeds { reads_as(text, result) and result.size > 0 }

  // A rejection has the position of the first mistake, unless there's no locus at all.
  claim if fails found { is_first_mistake(text, found) or reads_as(text, []) }

  given = read_genes(text)
  if given.is_empty() { fail mistake(text.size, :expected_allele) }
  given
}

// A valid genotype is never rejected.
pub proof fn valid_is_accepted(text: Str, genes: [Gene]) {
  require grammar.is_genotype(text, genes)
  claim parse(text) succeeds

  if parse(text) fails found {
    at = found.position - 1
    valid.has_no_mistake(text.bytes[..at], text.bytes[at..], genes, found.problem)
  }
}

// Nothing that starts with a dash is a genotype, so a valid one is never taken for an option.
pub proof fn dash_is_rejected(text: Str) {
  require text.starts_with("-")
  claim parse(text) fails

  prove every genes: List<Gene> { not reads_as(text, genes) } by {
    if reads_as(text, genes) { valid.starts_with_no_dash(text, genes) }
  }
}

spec fn is_first_mistake(text: [u8], found: Mistake) -> Bool {
  at = found.position - 1
  0 <= at <= text.size
    and is_ascii(text[..at])
    and first_mistake.is_first(text[..at], text[at..], found.problem)
}

spec fn is_ascii(text: [u8]) -> Bool {
  every byte in text { byte < 128 }
}

// Returns the genes in the order that they were typed.
fn read_genes(text: Str) -> List<Gene> {
  claim if succeeds { reads_as(text, result) and is_ascii(text) }
  claim if fails found { is_first_mistake(text, found) }

  var scanner = scan.new(text), given = List<Gene>()
  scanner.skip_while(separators)
  proof reading.separators_add_no_word([], consumed(scanner))
  while not scanner.is_at_end() {
    invariant scanner.text == text and is_in_step(scanner)
    invariant reads_as(consumed(scanner), given) and is_ascii(consumed(scanner))
    invariant scanner.is_at_end() or not first_mistake.is_end_of_word(scanner.rest)
    invariant scanner.is_at_end() or is_between_words(consumed(scanner))

    spec done = consumed(scanner)
    spec start = scanner
    gene = read_gene(edit scanner, given)
    spec word = eaten(start, scanner)
    gap = scanner.eat_while(separators)
    if gap.is_empty() and not scanner.is_at_end() {
      prove consumed(scanner) == done + word
      proof reading.gene_is_added(done, given, word, gene, [])
      proof reading.follows_whole_genes(done, given, word, scanner.rest, :expected_separator)
      fail mistake(scanner.offset(), :expected_separator)
    }

    proof reading.gene_is_added(done, given, word, gene, gap)
    given.push(gene)
  }

  given
}

spec fn consumed(scanner: Scanner) -> [u8] { scanner.text.bytes[..scanner.offset()] }

spec fn is_in_step(scanner: Scanner) -> Bool {
  scanner.rest.bytes == scanner.text.bytes[scanner.offset()..]
}

spec fn eaten(before: Scanner, after: Scanner) -> [u8] {
  before.rest.bytes[..max(before.rest.size - after.rest.size, 0)]
}

// Whether a scanner has moved past just these bytes.
spec fn has_read(before: Scanner, bytes: [u8], after: Scanner) -> Bool {
  after.text == before.text and before.rest.bytes == bytes + after.rest.bytes
}

// What a scanner has left to read before a mistake, and from the mistake on.
spec fn leading_to(scanner: Scanner, found: Mistake) -> [u8] {
  scanner.rest.bytes[..distance(scanner, found)]
}

spec fn starting_at(scanner: Scanner, found: Mistake) -> [u8] {
  scanner.rest.bytes[distance(scanner, found)..]
}

spec fn distance(scanner: Scanner, found: Mistake) -> Int {
  min(max(found.position - 1 - scanner.offset(), 0), scanner.rest.size)
}

spec fn is_ahead(scanner: Scanner, found: Mistake) -> Bool {
  scanner.offset() < found.position <= scanner.text.size + 1
    and is_ascii(leading_to(scanner, found))
}

const separators = ascii_set(" ,\t\r\n")
pub const symbol_bytes = ascii_set_where(byte => byte is 'a'..='z' | 'A'..='Z' | '0'..='9')

// Reading stops at the first character that isn't ASCII, so the bytes before a mistake are as many
// as the characters.
fn mistake(offset: Size, problem: Problem) -> Mistake { Mistake { position: offset + 1, problem } }

// `given` has the genes that came before this one.
fn read_gene(edit scanner: Scanner, given: [Gene]) -> Gene {
  claim if succeeds {
    has_read(old scanner, eaten(old scanner, scanner), scanner)
      and spells(eaten(old scanner, scanner), result)
      and not has_locus(given, result.locus())
      and is_end_of_choice(scanner.rest)
  }

  claim if fails found and not first_mistake.is_end_of_word((old scanner).rest) {
    is_ahead(old scanner, found)
      and first_mistake.is_in_gene(
        leading_to(old scanner, found),
        starting_at(old scanner, found),
        given,
        found.problem,
      )
  }

  start = scanner.offset()
  pair = read_joined_pair(edit scanner)
  allele = if pair is some(gene) { gene.first[0] } else { read_allele(edit scanner, none) }
  if given.any(gene => gene.locus() == allele.locus) {
    fail mistake(start, :repeated_locus(allele.locus))
  }

  if pair is some(gene) { return gene }

  first = read_choice(edit scanner, allele)
  if not scanner.eat("/") { fail mistake(scanner.offset(), :expected_slash) }
  other = read_allele(edit scanner, allele.locus)
  Gene { first, second: read_choice(edit scanner, other) }
}

// Reads two alleles with no slash, as in "Bb" or "atat", if that's what comes next.
fn read_joined_pair(edit scanner: Scanner) -> Gene? {
  claim if result is some(gene) {
    gene.first.size == 1
      and gene.second.size == 1
      and gene.second[0].locus == gene.locus()
      and has_read(old scanner, spelled(gene.first) + spelled(gene.second), scanner)
      and is_joined_pair((old scanner).rest, gene.first[0])
      and is_end_of_choice(scanner.rest)
  } else {
    has_read(old scanner, [], scanner)
      and every allele: Allele { not is_joined_pair((old scanner).rest, allele) }
  }

  var ahead = copy scanner
  word = ahead.eat_while(symbol_bytes)
  prove word.bytes == symbol_at(scanner.rest)
  if ahead.peek_byte() is some('/' | '|') { return none }

  first = try Allele.all.first_where(allele => second_of_pair(word, allele) is not none)
  gene = Gene { first: [first], second: [try second_of_pair(word, first)] }
  scanner.skip_while(symbol_bytes)
  gene
}

fn second_of_pair(word: Str, first: Allele) -> Allele? {
  claim if result is some(second) {
    word.bytes == first.symbol.bytes + second.symbol.bytes and second.locus == first.locus
  } else {
    every second: Allele {
      second.locus != first.locus or word.bytes != first.symbol.bytes + second.symbol.bytes
    }
  }

  second = try allele_for(try word.strip_prefix(first.symbol))
  if second.locus == first.locus { second } else { none }
}

// Reads any alternatives that follow an allele, each after a bar.
fn read_choice(edit scanner: Scanner, first: Allele) -> Choice {
  claim if succeeds {
    result[0] == first
      and are_alternatives(result, first.locus)
      and scanner.text == (old scanner).text
      and first.symbol.bytes + (old scanner).rest.bytes == spelled(result) + scanner.rest.bytes
      and (not is_end_of_symbol((old scanner).rest) or is_end_of_choice(scanner.rest))
  }

  claim if fails found {
    is_ahead(old scanner, found) and any earlier: Choice {
      earlier[0] == first
        and are_alternatives(earlier, first.locus)
        and first.symbol.bytes + leading_to(old scanner, found) == spelled(earlier) + "|"
        and first_mistake.is_bad_alternative(
          starting_at(old scanner, found),
          earlier,
          found.problem,
        )
    }
  }

  var alleles: List<Allele> = [first]
  while scanner.eat("|") {
    invariant alleles.size > 0
      and alleles[0] == first
      and are_alternatives(alleles, first.locus)
      and scanner.text == (old scanner).text
    invariant first.symbol.bytes + (old scanner).rest.bytes == spelled(alleles) + scanner.rest.bytes
    invariant not is_end_of_symbol((old scanner).rest) or is_end_of_symbol(scanner.rest)

    start = scanner.offset()
    allele = read_allele(edit scanner, first.locus)
    if alleles.has(allele) { fail mistake(start, :repeated_alternative(allele)) }
    alleles.push(allele)
  }

  alleles
}

fn read_allele(edit scanner: Scanner, locus: Locus?) -> Allele {
  claim if succeeds {
    has_read(old scanner, result.symbol, scanner)
      and (locus is none or locus == result.locus)
      and symbol_at((old scanner).rest) == result.symbol
      and is_end_of_symbol(scanner.rest)
  }

  claim if fails found {
    found.position == (old scanner).offset() + 1
      and first_mistake.is_bad_allele((old scanner).rest, locus, found.problem)
  }

  start = scanner.offset()
  symbol = scanner.eat_while(symbol_bytes)
  prove symbol.bytes == symbol_at((old scanner).rest)
  if symbol.is_empty() { fail mistake(start, :expected_allele) }

  allele = allele_for(symbol) else fail mistake(start, :unknown_allele(symbol))
  if locus is some(expected) and allele.locus != expected {
    fail mistake(start, :wrong_locus(allele, expected))
  }

  allele
}

fn allele_for(symbol: Str) -> Allele? {
  claim if result is some(found) {
    found.symbol == symbol
  } else {
    every allele: Allele { allele.symbol != symbol }
  }

  Allele.all.first_where(allele => allele.symbol == symbol)
}

// The way back from `parse`, with slashes and in the usual order.
pub fn written(genes: [Gene]) -> Text {
  genes.map(gene => "{written_choice(gene.first)}/{written_choice(gene.second)}").join(" ")
}

fn written_choice(choice: Choice) -> Text { choice.map(allele => allele.symbol).join("|") }
