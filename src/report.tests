import ./coat { all_coats }
import ./looks
import ./notation
import ./shortlist

test "a line has the health warning just when it's for a double merle" {
  coats = all_coats()
  text = listing(coats.map(coat => Row { chance: chance.of(1, 168), subject: :coat(coat) }), [])
  expect text.lines().size == coats.size
  for at, line in text.lines() {
    expect line.contains(coats[at].name())
    expect line.contains("Health warning") == (coats[at].merle is :double)
  }
}

test "the line for the rest has the warning just when it counts a double merle" {
  (doubles, others) = (
    all_coats().filter(it => it.merle is :double),
    all_coats().filter(it => it.merle is not :double),
  )
  (coats, words) = each(
    (copy others, "112 other coats"),
    (
      others + doubles[..1],
      "113 other coats, including 1 double merle (0.2% of all puppies)  [{coat.warning}]",
    ),
    (
      doubles[..2] + others[..1],
      "3 other coats, including 2 double merles (16.7% of all puppies)  [{coat.warning}]",
    ),
  )
  rest = coats.map(coat => Outcome { coat, chance: chance.of(1, u64(4 * coats.size)) })
  expect listing([Row { chance: chance.of(2, 8), subject: :rest(rest) }], [])
    == "1/4  25.0%  {words}\n"
}

fn cautions(outcomes: [Outcome], family: Family) -> Int {
  notes(outcomes, family).count(note => note.starts_with("Merle is easily missed on a sable."))
}

fn names_a_plain_sable(name: Str) -> Bool { name.contains("sable") and not name.contains("merle") }

fn coat_named(name: Str) -> coat.Coat {
  all_coats().first_where(it => it.name() == name) else panic("no coat has that name")
}

fn outcomes_of(coats: [coat.Coat]) -> List<Outcome> {
  coats.map(coat => Outcome { coat, chance: chance.of(1, u64(coats.size)) })
}

test "a parent brings one caution just if it's a plain sable whose tests leave room for M" {
  tests = each("", "BB", "mm", "Mm", "M|m/m", "m/m|M", "M|m/M|m")
  other = description.parent("EE BB DD kyky AyAy mm")
  outcomes = outcomes_of([coat_named("black")])
  for look in all_coats().map(looks.of) {
    dog = Dog { look, tests: if tests == "" { [] } else { notation.parse_tests(tests) } }
    expected = if names_a_plain_sable(look.name()) and tests != "mm" { 1 } else { 0 }
    for (mother, father) in [(dog, other), (other, dog), (dog, dog)] {
      expect cautions(outcomes, Family { mother, father, puppies: [] }) == expected
    }
  }
}

test "puppies bring one caution just if one is a plain sable, and some coat carries merle" {
  black = coat_named("black")
  next = coat_named(each("red", "blue merle", "red (hidden merle)", "red (hidden double merle)"))
  dog = description.parent("looks black")
  for look in all_coats().map(looks.of) {
    expected = if names_a_plain_sable(look.name()) and next.name().contains("merle") {
      1
    } else {
      0
    }

    family = Family { mother: dog, father: dog, puppies: [looks.of(black), look, look] }
    expect cautions(outcomes_of([black, next]), family) == expected
  }
}

test "the last percentage before any warning is the chance of just that line's double merles" (
  draws: [(u8, u8); 9],
) {
  picked = Map.of(draws, ((at, share)) => (Int(at) % 168, Int(share) * Int(share) + 1))
  shares = picked.map((at, share) => (all_coats()[at], share)).sorted_by(it => -it.1)
  whole = u64(shares.sum(it => it.1))
  outcomes = shares.map(((coat, share)) => Outcome { coat, chance: chance.of(u64(share), whole) })
  for top in 1..=9 {
    printed = listing(shortlist.rows(outcomes, top), [])
    for at, line in printed.lines() {
      own = if line.contains("other coats") { shares[at..] } else { shares[at..=at] }
      risk = own.filter(it => it.0.merle is :double).sum(it => it.1)
      percentages = line.split_in(ascii_set(" (")).filter(word => word.ends_with("%"))
      expect line.contains("Health warning") == (risk > 0)
      if risk > 0 {
        expect percentages[percentages.size - 1] == chance.percent_text(chance.of(u64(risk), whole))
      } else {
        expect percentages.size == 1
      }
    }
  }
}
