// Reads a genotype as a person types it, such as "E/e Bb D/D|d ky/ky at/a M/m".
import scan { Scanner }
import ./genes { Allele, Choice, Gene, Locus, Parent }

pub type Problem =
  | expected_allele
  | unknown_allele(Text)
  | wrong_locus(Allele, Locus)
  | repeated_alternative(Allele)
  | expected_slash
  | expected_separator
  | repeated_locus(Locus)
  | missing_locus(Locus)

// The position counts characters, from 1.
pub data Mistake { position: Int, problem: Problem }

pub fn parse(text: Str) -> Parent {
  var scanner = scan.new(text), given = List<Gene>()
  scanner.skip_while(separators)
  while not scanner.is_at_end() {
    given.push(read_gene(edit scanner, given))
    if scanner.eat_while(separators).is_empty() and not scanner.is_at_end() {
      fail mistake(scanner.offset(), :expected_separator)
    }
  }

  var parent = List<Gene>()
  for locus in Locus.all {
    gene = given.first_where(it => it.locus() == locus)
      else fail mistake(text.size, :missing_locus(locus))
    parent.push(gene)
  }

  parent
}

const separators = ascii_set(" ,\t\r\n")
const symbol_bytes = ascii_set_where(byte => byte is 'a'..='z' | 'A'..='Z' | '0'..='9')

// Reading stops at the first character that isn't ASCII, so the bytes before a mistake are as many
// as the characters.
fn mistake(offset: Size, problem: Problem) -> Mistake { Mistake { position: offset + 1, problem } }

// `given` has the genes that came before this one.
fn read_gene(edit scanner: Scanner, given: [Gene]) -> Gene {
  start = scanner.offset()
  pair = read_joined_pair(edit scanner)
  allele = if pair is some(gene) { gene.first[0] } else { read_allele(edit scanner, none) }
  if given.any(gene => gene.locus() == allele.locus) {
    fail mistake(start, :repeated_locus(allele.locus))
  }

  if pair is some(gene) { return gene }

  first = read_choice(edit scanner, allele)
  if not scanner.eat("/") { fail mistake(scanner.offset(), :expected_slash) }
  other = read_allele(edit scanner, allele.locus)
  Gene { first, second: read_choice(edit scanner, other) }
}

// Reads two alleles with no slash, as in "Bb" or "atat", if that's what comes next.
fn read_joined_pair(edit scanner: Scanner) -> Gene? {
  var ahead = copy scanner
  word = ahead.eat_while(symbol_bytes)
  if ahead.peek_byte() is some('/' | '|') { return none }

  first = try Allele.all.first_where(allele => second_of_pair(word, allele) is not none)
  gene = Gene { first: [first], second: [try second_of_pair(word, first)] }
  scanner.skip_while(symbol_bytes)
  gene
}

fn second_of_pair(word: Str, first: Allele) -> Allele? {
  second = try allele_for(try word.strip_prefix(first.symbol))
  if second.locus == first.locus { second } else { none }
}

// Reads any alternatives that follow an allele, each after a bar.
fn read_choice(edit scanner: Scanner, first: Allele) -> Choice {
  var alleles: List<Allele> = [first]
  while scanner.eat("|") {
    start = scanner.offset()
    allele = read_allele(edit scanner, first.locus)
    if alleles.has(allele) { fail mistake(start, :repeated_alternative(allele)) }
    alleles.push(allele)
  }

  alleles
}

fn read_allele(edit scanner: Scanner, locus: Locus?) -> Allele {
  start = scanner.offset()
  symbol = scanner.eat_while(symbol_bytes)
  if symbol.is_empty() { fail mistake(start, :expected_allele) }

  allele = allele_for(symbol) else fail mistake(start, :unknown_allele(symbol))
  if locus is some(expected) and allele.locus != expected {
    fail mistake(start, :wrong_locus(allele, expected))
  }

  allele
}

fn allele_for(symbol: Str) -> Allele? { Allele.all.first_where(allele => allele.symbol == symbol) }

// The way back from `parse`, with slashes and in the usual order.
pub fn written(parent: Parent) -> Text {
  parent.map(gene => "{written_choice(gene.first)}/{written_choice(gene.second)}").join(" ")
}

fn written_choice(choice: Choice) -> Text { choice.map(allele => allele.symbol).join("|") }

pub fn Problem.message(self) -> Text {
  match self {
    :expected_allele => "expected an allele"
    :unknown_allele(symbol) => "unknown allele \"{symbol}\""
    :wrong_locus(allele, locus) => "{allele.symbol} doesn't belong to {describe(locus)}"
    :repeated_alternative(allele) => "{allele.symbol} is already in this either-or"
    :expected_slash => "expected a slash and a second allele"
    :expected_separator => "expected a space, as a locus has just two alleles"
    :repeated_locus(locus) => "the {locus.title} locus is given twice"
    :missing_locus(locus) => "{describe(locus)} is missing"
  }
}

fn describe(locus: Locus) -> Text {
  "the {locus.title} locus ({locus.alleles().map(allele => allele.symbol).join(", ")})"
}
