// The words about a litter: its list, its notes, and the picture's labels and captions.
import ./chance
import ./coat
import ./description
import ./family { Dog, Family }
import ./litter { Outcome }
import ./shortlist { Row }

// A line for each row, and then any notes.
pub fn listing(rows: [Row], notes: [Text]) -> Text {
  claim result.starts_with(lines(rows).join(""))

  var text = lines(rows).join("")
  if not notes.is_empty() { text.add("\n{notes.join("\n")}\n") }
  text
}

// The fractions and the percentages are aligned on the right.
fn lines(rows: [Row]) -> List<Text> {
  // Each row has a line, which ends with its name, and then the warning if it has a double merle.
  claim result.size == rows.size
  claim every at, row in rows {
    if row.has_double_merle() {
      result[at].ends_with("  {row_name(row)}  [Health warning: may be deaf or blind]\n")
    } else {
      result[at].ends_with("  {row_name(row)}\n")
    }
  }

  fraction_width = rows.map(it => chance.fraction_text(it.chance).size).max() else 0
  percent_width = rows.map(it => chance.percent_text(it.chance).size).max() else 0
  rows.map(row => {
    fraction = chance.fraction_text(row.chance).pad_start(fraction_width)
    percent = chance.percent_text(row.chance).pad_start(percent_width)
    warning = if row.needs_warning() { "  [{coat.warning}]" } else { "" }
    "{fraction}  {percent}  {row_name(row)}{warning}\n"
  })
}

// What a row is called, on its line and on its card.
pub fn row_name(row: Row) -> Text {
  claim if row.subject is :coat(shown) { result == shown.name() }

  match row.subject {
    :coat(shown) => shown.name()
    :rest(rest) => rest_name(rest)
  }
}

// It gives the count and the chance of any double merles, so that their warning isn't taken to be
// for all the rest.
fn rest_name(rest: [Outcome]) -> Text {
  risk = litter.risk(rest) else return "{rest.size} other coats"
  count = risk.coat_count.with_noun("double merle", "double merles")
  "{rest.size} other coats, including {count} ({chance.percent_text(risk.chance)} of all puppies)"
}

// What a reader should know about the litter as a whole.
pub fn notes(outcomes: [Outcome], family: Family) -> List<Text> {
  var remarks = List<Text>()
  if litter.risk(outcomes) is some(risk) {
    fraction = chance.fraction_text(risk.chance)
    remarks.push("Each puppy's chance of being a double merle is {fraction}.")
  }

  (mother, father) = (family.mother, family.father)
  if litter.hidden_merle(mother, father, family.puppies) is some(hidden) {
    remarks.push("The mother's chance of hiding merle is {chance.fraction_text(hidden)}.")
  }

  if litter.hidden_merle(father, mother, family.puppies) is some(hidden) {
    remarks.push("The father's chance of hiding merle is {chance.fraction_text(hidden)}.")
  }

  if may_have_missed_merle(outcomes, family) {
    remarks.push("Merle is easily missed on a sable. These chances hold only if none was missed.")
  }

  if (mother.tests + father.tests).any(gene => gene.first.size > 1 or gene.second.size > 1) {
    remarks.push("The alternatives of each either-or are counted as equally likely.")
  }

  if mother.look is not none or father.look is not none {
    remarks.push("Untested alleles start out equally likely, whatever the breed.")
  }

  remarks
}

// Whether a parent or an earlier puppy that was given as a plain sable could be a faint merle.
fn may_have_missed_merle(outcomes: [Outcome], family: Family) -> Bool {
  may_be_faint_merle(family.mother)
    or may_be_faint_merle(family.father)
    or (family.puppies.any(it => it.is_plain_sable())
      and outcomes.any(it => it.coat.merle is not :absent))
}

fn may_be_faint_merle(dog: Dog) -> Bool {
  dog.look is some(look) and look.is_plain_sable() and dog.gene(:merle).may_have(:merle)
}

// What was typed, for the top of the picture.
pub fn captions(family: Family) -> List<Text> {
  var given: List<Text> = [
    "Mother: {description.written(family.mother)}",
    "Father: {description.written(family.father)}",
  ]
  if not family.puppies.is_empty() {
    given.push("Earlier puppies: {family.puppies.map(puppy => puppy.name()).join(", ")}")
  }

  given
}
