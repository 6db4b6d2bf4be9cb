// The text that a person reads: the list of outcomes, or what's wrong with a genotype.
import printf
import ./chance
import ./coat
import ./genes { Locus, Parent }
import ./litter { Outcome }
import ./notation { Mistake }

// A line for each outcome, and then any notes.
pub fn listing(outcomes: [Outcome], notes: [Text]) -> Text {
  claim result.starts_with(lines(outcomes).join(""))

  var text = lines(outcomes).join("")
  if not notes.is_empty() { text.add("\n{notes.join("\n")}\n") }
  text
}

// The fractions and the percentages are aligned on the right.
fn lines(outcomes: [Outcome]) -> List<Text> {
  // Each outcome has a line, which ends with its name, and then the warning if it's a double merle.
  claim result.size == outcomes.size
  claim every at, outcome in outcomes {
    if outcome.coat.merle is :double {
      result[at].ends_with("  {outcome.coat.name()}  [Health warning: may be deaf or blind]\n")
    } else {
      result[at].ends_with("  {outcome.coat.name()}\n")
    }
  }

  fraction_width = outcomes.map(it => chance.fraction_text(it.chance).size).max() else 0
  percent_width = outcomes.map(it => chance.percent_text(it.chance).size).max() else 0
  outcomes.map(outcome => {
    fraction = chance.fraction_text(outcome.chance).pad_start(fraction_width)
    percent = chance.percent_text(outcome.chance).pad_start(percent_width)
    warning = if outcome.coat.needs_warning() { "  [{coat.warning}]" } else { "" }
    "{fraction}  {percent}  {outcome.coat.name()}{warning}\n"
  })
}

// What a reader should know about the litter as a whole.
pub fn notes(outcomes: [Outcome], mother: Parent, father: Parent) -> List<Text> {
  var remarks = List<Text>()
  risk = litter.risk(outcomes)
  if not risk.parts.is_zero() {
    remarks.push("Each puppy's chance of being a double merle is {chance.fraction_text(risk)}.")
  }

  if (mother + father).any(gene => gene.first.size > 1 or gene.second.size > 1) {
    remarks.push("The alternatives of each either-or are counted as equally likely.")
  }

  remarks
}

// Says what's wrong, and points at it in what was typed.
pub fn rejection(whose: Str, typed: Str, mistake: Mistake) -> Text {
  // Each character takes one column, so that the caret lines up.
  echo = printf.replace_control_chars(typed.split_in(ascii_set("\t\r\n")).join(" "))
  var text = """
    {whose}'s genotype, position {mistake.position}: {mistake.problem.message()}
      {echo}
      {"^".pad_start(mistake.position)}
    """

  if mistake.problem is :unknown_allele(_) | :expected_allele { text.add("\n{allele_guide()}") }
  text
}

fn allele_guide() -> Text {
  loci = Locus.all.map(locus => locus.alleles().map(allele => allele.symbol).join(" "))
  "The alleles are {loci.join(", ")}.\nWrite one that you don't know as an either-or, as in B/B|b."
}
