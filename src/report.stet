// The text that a person reads: the list of outcomes, or what's wrong with what they typed.
import printf
import ./chance
import ./coat
import ./description
import ./family { Dog, Family }
import ./genes { Locus }
import ./litter { Outcome }
import ./notation { Mistake }
import ./shortlist { Row }

// A line for each row, and then any notes.
pub fn listing(rows: [Row], notes: [Text]) -> Text {
  claim result.starts_with(lines(rows).join(""))

  var text = lines(rows).join("")
  if not notes.is_empty() { text.add("\n{notes.join("\n")}\n") }
  text
}

// The fractions and the percentages are aligned on the right.
fn lines(rows: [Row]) -> List<Text> {
  // Each row has a line, which ends with its name, and then the warning if it has a double merle.
  claim result.size == rows.size
  claim every at, row in rows {
    if row.has_double_merle() {
      result[at].ends_with("  {row.name()}  [Health warning: may be deaf or blind]\n")
    } else {
      result[at].ends_with("  {row.name()}\n")
    }
  }

  fraction_width = rows.map(it => chance.fraction_text(it.chance).size).max() else 0
  percent_width = rows.map(it => chance.percent_text(it.chance).size).max() else 0
  rows.map(row => {
    fraction = chance.fraction_text(row.chance).pad_start(fraction_width)
    percent = chance.percent_text(row.chance).pad_start(percent_width)
    warning = if row.needs_warning() { "  [{coat.warning}]" } else { "" }
    "{fraction}  {percent}  {row.name()}{warning}\n"
  })
}

// What a reader should know about the litter as a whole.
pub fn notes(outcomes: [Outcome], family: Family) -> List<Text> {
  var remarks = List<Text>()
  risk = litter.risk(outcomes)
  if not risk.parts.is_zero() {
    remarks.push("Each puppy's chance of being a double merle is {chance.fraction_text(risk)}.")
  }

  (mother, father) = (family.mother, family.father)
  if litter.hidden_merle(mother, father, family.puppies) is some(hidden) {
    remarks.push("The mother's chance of hiding merle is {chance.fraction_text(hidden)}.")
  }

  if litter.hidden_merle(father, mother, family.puppies) is some(hidden) {
    remarks.push("The father's chance of hiding merle is {chance.fraction_text(hidden)}.")
  }

  if may_have_missed_merle(outcomes, family) {
    remarks.push("Merle is easily missed on a sable. These chances hold only if none was missed.")
  }

  if (mother.tests + father.tests).any(gene => gene.first.size > 1 or gene.second.size > 1) {
    remarks.push("The alternatives of each either-or are counted as equally likely.")
  }

  if mother.look is not none or father.look is not none {
    remarks.push("Untested alleles start out equally likely, whatever the breed.")
  }

  remarks
}

// Whether a parent or an earlier puppy that was given as a plain sable could be a faint merle.
fn may_have_missed_merle(outcomes: [Outcome], family: Family) -> Bool {
  may_be_faint_merle(family.mother)
    or may_be_faint_merle(family.father)
    or (family.puppies.any(it => it.is_plain_sable())
      and outcomes.any(it => it.coat.merle is not :absent))
}

fn may_be_faint_merle(dog: Dog) -> Bool {
  dog.look is some(look) and look.is_plain_sable() and dog.gene(:merle).may_have(:merle)
}

// What was typed, for the top of the picture.
pub fn captions(family: Family) -> List<Text> {
  var given: List<Text> = [
    "Mother: {description.written(family.mother)}",
    "Father: {description.written(family.father)}",
  ]
  if not family.puppies.is_empty() {
    given.push("Earlier puppies: {family.puppies.map(puppy => puppy.name()).join(", ")}")
  }

  given
}

// Says what's wrong, and points at it in what was typed.
pub fn rejection(subject: Str, typed: Str, mistake: Mistake) -> Text {
  var text = """
    {subject}, position {mistake.position}: {printable(mistake.problem.message())}
      {printable(typed)}
      {"^".pad_start(mistake.position)}
    """

  if mistake.problem is :unknown_allele(_) | :expected_allele { text.add("\n{allele_guide()}") }
  if mistake.problem.is_in_name() { text.add("\n{name_guide}") }
  if mistake.problem is :merle_not_in_look {
    text.add("\nA dog with an M needs \"merle\" in its look, however faint the merle is.")
  }

  text
}

// Each character takes one column, so that the caret lines up.
fn printable(text: Str) -> Text {
  printf.replace_control_chars(text.split_in(ascii_set("\t\r\n")).join(" "))
}

fn allele_guide() -> Text {
  loci = Locus.all.map(locus => locus.alleles().map(allele => allele.symbol).join(" "))
  "The alleles are {loci.join(", ")}.\nWrite one that you don't know as an either-or, as in B/B|b."
}

const name_guide = """
  A name is one of these, where a part in brackets may be left out:
    COLOR [POINTS]
    [double] COLOR merle [POINTS]
    [COLOR] PATTERN [with a mask]
    [double] [COLOR] PATTERN merle [with a mask]
    red, copper red with a liver nose, pale red with a blue nose, creamy red with a lilac nose
  COLOR is black, liver, blue or lilac. In a merle, black is called blue, and blue is called slate.
  PATTERN is sable, brindle, wolf sable or wolf sable brindle. A black dog has no COLOR before it.
  POINTS is "with tan points" or "with brindle points", and may go on "and a mask".
  Hidden merle can't be seen, so leave it out.
  """
