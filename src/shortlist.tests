import ./coat { all_coats }

// A litter whose coats have these shares.
fn litter_of(shares: [Int]) -> List<Outcome> {
  coats = all_coats()
  List.filled_by(shares.size, at => Outcome {
    coat: coats[at],
    chance: chance.of(u64(shares[at]), u64(shares.sum())),
  })
}

fn summary(shares: [Int], top: Top?) -> Text {
  rows(litter_of(shares), top)
    .map(row => match row.subject {
      :coat(_) => "{row.chance.parts}"
      :rest(rest) => "{row.chance.parts} in {rest.size}"
    })
    .join(", ")
}

test "the rest come last, even if their chance is the greatest" {
  expect summary([4, 3, 2, 1], 1) == "4, 6 in 3"
  expect summary([4, 3, 2, 1], 2) == "4, 3, 3 in 2"
}

test "coats that tie with the last one are shown too" {
  expect summary([5, 2, 2, 2, 1, 1], each(2, 3, 4)) == "5, 2, 2, 2, 2 in 2"
  expect summary([5, 2, 2, 2, 1, 1], 1) == "5, 8 in 5"
}

test "all are shown if one or none would be left, or if there's no limit" {
  expect summary([4, 3, 2, 1], each(3, 4, 5, 999)) == "4, 3, 2, 1"
  expect summary([2, 2, 2, 1], 1) == "2, 2, 2, 1"
  expect summary([1, 1, 1], 1) == "1, 1, 1"
  expect summary([4, 3, 2, 1], none) == "4, 3, 2, 1"
}

test "a coat is among the rest just if N are likelier, and it isn't alone there" (draws: [u8; 9]) {
  shares = draws.map(it => Int(it) % 5 + 1).sorted().reversed()
  outcomes = litter_of(shares)
  for top in 1..=10 {
    rare = shares.filter(share => shares.count(other => other > share) >= top)
    count = if rare.size > 1 { shares.size - rare.size } else { shares.size }
    var expected = outcomes[..count].map(it => Row { chance: it.chance, subject: :coat(it.coat) })
    if rare.size > 1 {
      expected.push(Row {
        chance: chance.of(u64(rare.sum()), u64(shares.sum())),
        subject: :rest(copy outcomes[count..]),
      })
    }

    expect rows(outcomes, top) == expected
  }
}
