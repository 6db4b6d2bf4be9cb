// The text that a person reads: the list of outcomes, or what's wrong with a genotype.
import printf
import unicode
import ./chance { Chance }
import ./coat
import ./genes { Locus, Parent }
import ./litter { Outcome }
import ./notation { Mistake }

// A line for each outcome, and then any notes.
pub fn listing(outcomes: [Outcome], notes: [Text]) -> Text {
  var text = unicode.format_table(outcomes.map(row), [:right, :right, :left])
  if not notes.is_empty() { text.add("\n{notes.join("\n")}\n") }
  text
}

fn row(outcome: Outcome) -> List<Text> {
  var name = outcome.coat.name()
  if outcome.coat.needs_warning() { name.add("  [{coat.warning}]") }
  [chance.fraction_text(outcome.chance), chance.percent_text(outcome.chance), name]
}

// What a reader should know about the litter as a whole.
pub fn notes(outcomes: [Outcome], mother: Parent, father: Parent) -> List<Text> {
  var lines = List<Text>()
  risk: Chance = outcomes.filter(it => it.coat.needs_warning()).sum(it => it.chance)
  if risk > 0 {
    lines.push("Each puppy's chance of being a double merle is {chance.fraction_text(risk)}.")
  }

  if (mother + father).any(gene => gene.first.size > 1 or gene.second.size > 1) {
    lines.push("The alternatives of each either-or are counted as equally likely.")
  }

  lines
}

// Says what's wrong, and points at it in what was typed.
pub fn rejection(whose: Str, typed: Str, mistake: Mistake) -> Text {
  // Each character takes one column, so that the caret lines up.
  echo = printf.replace_control_chars(typed.split_in(ascii_set("\t\r\n")).join(" "))
  var text = """
    {whose}'s genotype, position {mistake.position}: {mistake.problem.message()}
      {echo}
      {"^".pad_start(mistake.position)}
    """

  if mistake.problem is :unknown_allele(_) | :expected_allele { text.add("\n{allele_guide()}") }
  text
}

fn allele_guide() -> Text {
  loci = Locus.all.map(locus => locus.alleles().map(allele => allele.symbol).join(" "))
  "The alleles are {loci.join(", ")}.\nWrite one that you don't know as an either-or, as in B/B|b."
}
