// Chooses the rows of the list and the picture: the likeliest coats, and one for all the rest.
import ./chance { Chance }
import ./coat { Coat }
import ./family { Family }
import ./litter { Outcome }
import ./rules/mendel

// A line of the list, and a card of the picture.
pub data Row { chance: Chance, subject: Subject }
pub type Subject = coat(Coat) | rest(List<Outcome>)

// A double merle doesn't lose its warning by being counted among the rest.
pub fn Row.needs_warning(self) -> Bool {
  claim result == @has_double_merle()

  match @subject {
    :coat(coat) => coat.needs_warning()
    :rest(rest) => rest.any(it => it.coat.needs_warning())
  }
}

// The coats that a row stands for.
pub spec fn Row.coats(self) -> [Coat] {
  match @subject {
    :coat(coat) => [coat]
    :rest(rest) => rest.map(it => it.coat)
  }
}

pub spec fn Row.has_double_merle(self) -> Bool { @coats().any(it => it.merle is :double) }

pub type Top = Int where 1 <= it <= 999

// `outcomes` is a whole litter, the likeliest first. With no `top`, each has a row of its own.
pub fn rows(outcomes: [Outcome], top: Top?) -> List<Row> {
  // The coats keep their order and their chances, and the last row has any that are left.
  claim result.size <= outcomes.size and (result.size == 0) == (outcomes.size == 0)
  claim every at, row in result {
    if at == result.size - 1 and result.size < outcomes.size {
      sums_up(row, outcomes[at..])
    } else {
      row.subject == :coat(outcomes[at].coat) and row.chance == outcomes[at].chance
    }
  }

  claim result.sum(it => it.chance.parts.value()) == outcomes.sum(it => it.chance.parts.value())

  // So no coat is lost.
  claim every at, outcome in outcomes { result[min(at, result.size - 1)].coats().has(outcome.coat) }

  // The rest start at the first drop in chance after the Nth coat, if that leaves two or more.
  claim if result.size < outcomes.size { can_cut(outcomes, top, result.size - 1) }
  claim every at in 0..result.size - 1 { not can_cut(outcomes, top, at) }

  count = shown_count(outcomes, top)
  shown = outcomes[..count].map(it => Row { chance: it.chance, subject: :coat(it.coat) })
  if count == outcomes.size { shown } else { shown + [rest_row(outcomes[count..])] }
}

spec fn sums_up(row: Row, rest: [Outcome]) -> Bool {
  row.subject is :rest(counted)
    and counted == rest
    and row.chance.parts.value() == rest.sum(it => it.chance.parts.value())
    and rest.size > 0
    and row.chance.whole == rest[0].chance.whole
}

spec fn can_cut(outcomes: [Outcome], top: Top?, at: Int) -> Bool {
  top is some(least)
    and least <= at <= outcomes.size - 2
    and outcomes[at].chance != outcomes[at - 1].chance
}

fn shown_count(outcomes: [Outcome], top: Top?) -> Size {
  var count: Size = min(top else outcomes.size, outcomes.size)

  // The alphabet doesn't choose among coats that are as likely as each other.
  while count < outcomes.size and outcomes[count].chance == outcomes[count - 1].chance {
    count += 1
  }

  if outcomes.size - count <= 1 { outcomes.size } else { count }
}

fn rest_row(rest: [Outcome]) -> Row {
  Row { chance: litter.total_chance(rest), subject: :rest(copy rest) }
}

// Whatever N is, a litter's rows lose no coat and no chance, and count none twice.
pub proof fn keeps_the_litter(family: Family, top: Top?) {
  // The chances add up to one, and each is what Mendel's laws give for its coats.
  claim if rows(litter.cross(family), top) returns listed {
    every row in listed {
      row.chance.whole.value() == listed.sum(it => it.chance.parts.value())
        and row.chance.parts.value() == row.coats().sum(coat => litter.weight_with(family, coat))
    }
  }

  // A coat is in a row just if it's possible.
  claim if rows(litter.cross(family), top) returns listed {
    every next: Coat {
      listed.any(it => it.coats().has(next)) == (litter.weight_with(family, next) != 0)
    }
  }

  // No coat is in two rows, or is counted twice among the rest.
  claim if rows(litter.cross(family), top) returns listed {
    every i, row in listed {
      every at, coat in row.coats() {
        not row.coats()[..at].has(coat) and every j in 0..i { not listed[j].coats().has(coat) }
      }
    }
  }
}

// If both parents may have merle, no N is so small that the warning is lost.
pub proof fn risk_is_never_cut(family: Family, top: Top?) {
  require litter.is_possible(family),
    mendel.may_carry_merle(family.mother),
    mendel.may_carry_merle(family.father)
  claim if rows(litter.cross(family), top) returns listed {
    listed.any(it => it.has_double_merle())
  }

  litter.risk_is_never_hidden(family)
}
