// The mistakes that a parent or an earlier puppy can have, and all the words that refuse them.
import printf
import ./family
import ./genes { Allele, Locus }

pub type Problem =
  // notation.stet finds these, in a genotype or in the tests after a look.
  | expected_allele
  | unknown_allele(Text)
  | wrong_locus(Allele, Locus)
  | repeated_alternative(Allele)
  | expected_slash
  | expected_separator
  | repeated_locus(Locus)
  | missing_locus(Locus)
  // description.stet finds these, in a look or among the puppies.
  | missing_name
  | unknown_name(Text)
  | tests_dont_fit
  | merle_not_in_look
  | too_many_puppies
  | impossible_puppy(number: Int, name: Text)

// The position counts characters, from 1.
pub data Mistake { position: Int, problem: Problem }

// The argument that has a mistake.
pub type Source = mother | father | had

// Says what's wrong, and points at it in what was typed.
pub fn rejection(source: Source, typed: Str, mistake: Mistake) -> Text {
  problem = mistake.problem
  text = """
    {subject(source, problem)}, position {mistake.position}: {printable(problem.message())}
      {printable(typed)}
      {"^".pad_start(mistake.position)}
    """

  if problem.advice() is some(advice) { "{text}\n{advice}" } else { text }
}

fn subject(source: Source, problem: Problem) -> Text {
  part = if problem is :missing_name | :unknown_name(_) { "look" } else { "genotype" }
  match source {
    :mother => "mother's {part}"
    :father => "father's {part}"
    :had => "--had"
  }
}

pub fn Problem.message(self) -> Text {
  match self {
    :expected_allele => "expected an allele"
    :unknown_allele(symbol) => "unknown allele \"{symbol}\""
    :wrong_locus(allele, locus) => "{allele.symbol} doesn't belong to {describe(locus)}"
    :repeated_alternative(allele) => "{allele.symbol} is already in this either-or"
    :expected_slash => "expected a slash and a second allele"
    :expected_separator => "expected a space, as a locus has just two alleles"
    :repeated_locus(locus) => "the {locus.title} locus is given twice"
    :missing_locus(locus) => "{describe(locus)} is missing"
    :missing_name => "expected a coat's name"
    :unknown_name(name) => "unknown coat name \"{name}\""
    :tests_dont_fit | :merle_not_in_look => "these tests can't fit a dog of that look"
    :too_many_puppies => "more than {family.max_puppies} puppies in all"
    :impossible_puppy(1, name) => "these parents can't have had puppy 1, \"{name}\""
    :impossible_puppy(number, name) =>
      "these parents can't have had puppy {number}, \"{name}\", as well as those before it"
  }
}

// What goes under the caret.
fn Problem.advice(self) -> Text? {
  match self {
    :expected_allele | :unknown_allele(_) => allele_guide()
    :missing_name | :unknown_name(_) => name_guide
    :merle_not_in_look => "A dog with an M needs \"merle\" in its look, however faint the merle is."
    else => none
  }
}

fn describe(locus: Locus) -> Text {
  "the {locus.title} locus ({locus.alleles().map(allele => allele.symbol).join(", ")})"
}

// Each character takes one column, so that the caret lines up.
fn printable(text: Str) -> Text {
  printf.replace_control_chars(text.split_in(ascii_set("\t\r\n")).join(" "))
}

fn allele_guide() -> Text {
  loci = Locus.all.map(locus => locus.alleles().map(allele => allele.symbol).join(" "))
  "The alleles are {loci.join(", ")}.\nWrite one that you don't know as an either-or, as in B/B|b."
}

const name_guide = """
  A name is one of these, where a part in brackets may be left out:
    COLOR [POINTS]
    [double] COLOR merle [POINTS]
    [COLOR] PATTERN [with a mask]
    [double] [COLOR] PATTERN merle [with a mask]
    red, copper red with a liver nose, pale red with a blue nose, creamy red with a lilac nose
  COLOR is black, liver, blue or lilac. In a merle, black is called blue, and blue is called slate.
  PATTERN is sable, brindle, wolf sable or wolf sable brindle. A black dog has no COLOR before it.
  POINTS is "with tan points" or "with brindle points", and may go on "and a mask".
  Hidden merle can't be seen, so leave it out.
  """
