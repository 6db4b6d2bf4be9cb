// Chooses the rows of the list and the picture: the likeliest coats, and one for all the rest.
import ./chance { Chance }
import ./coat { Coat }
import ./litter { Outcome }

// A line of the list, and a card of the picture.
pub data Row { chance: Chance, subject: Subject }
pub type Subject = coat(Coat) | rest(List<Coat>)

pub fn Row.name(self) -> Text {
  match @subject {
    :coat(coat) => coat.name()
    :rest(coats) => rest_name(coats)
  }
}

// It counts any double merles, so that their warning isn't taken to be for every coat.
fn rest_name(coats: [Coat]) -> Text {
  doubles = coats.count(it => it.needs_warning())
  if doubles == 0 { return "{coats.size} other coats" }
  "{coats.size} other coats, including {doubles.with_noun("double merle", "double merles")}"
}

// A double merle doesn't lose its warning by being counted among the rest.
pub fn Row.needs_warning(self) -> Bool {
  match @subject {
    :coat(coat) => coat.needs_warning()
    :rest(coats) => coats.any(it => it.needs_warning())
  }
}

// The coats that a row stands for.
pub spec fn Row.coats(self) -> [Coat] {
  match @subject {
    :coat(coat) => [coat]
    :rest(coats) => coats
  }
}

pub spec fn Row.has_double_merle(self) -> Bool { @coats().any(it => it.merle is :double) }

pub type Top = Int where 1 <= it <= 999

// `outcomes` is a whole litter, the likeliest first. With no `top`, each has a row of its own.
pub fn rows(outcomes: [Outcome], top: Top?) -> List<Row> {
  count = shown_count(outcomes, top)
  shown = outcomes[..count].map(it => Row { chance: it.chance, subject: :coat(it.coat) })
  if count == outcomes.size { shown } else { shown + [rest_row(outcomes[count..])] }
}

fn shown_count(outcomes: [Outcome], top: Top?) -> Size {
  var count: Size = min(top else outcomes.size, outcomes.size)

  // The alphabet doesn't choose among coats that are as likely as each other.
  while count < outcomes.size and outcomes[count].chance == outcomes[count - 1].chance {
    count += 1
  }

  if outcomes.size - count <= 1 { outcomes.size } else { count }
}

// All the chances of a litter have the same whole.
fn rest_row(rest: [Outcome]) -> Row {
  parts = litter.total(rest.map(it => it.chance.parts))
  Row {
    chance: Chance { parts, whole: rest[0].chance.whole },
    subject: :rest(rest.map(it => it.coat)),
  }
}
