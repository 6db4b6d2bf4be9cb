import ./coat { all_coats }
import ./looks
import ./shortlist

test "a line has the health warning just when it's for a double merle" {
  coats = all_coats()
  text = listing(coats.map(coat => Row { chance: chance.of(1, 168), subject: :coat(coat) }), [])
  expect text.lines().size == coats.size
  for at, line in text.lines() {
    expect line.contains(coats[at].name())
    expect line.contains("Health warning") == (coats[at].merle is :double)
  }
}

test "the line for the rest has the warning just when it counts a double merle" {
  (doubles, others) = (
    all_coats().filter(it => it.merle is :double),
    all_coats().filter(it => it.merle is not :double),
  )
  (coats, words) = each(
    (copy others, "112 other coats"),
    (
      others + doubles[..1],
      "113 other coats, including 1 double merle (0.2% of all puppies)  [{coat.warning}]",
    ),
    (
      doubles[..2] + others[..1],
      "3 other coats, including 2 double merles (16.7% of all puppies)  [{coat.warning}]",
    ),
  )
  rest = coats.map(coat => Outcome { coat, chance: chance.of(1, u64(4 * coats.size)) })
  expect listing([Row { chance: chance.of(2, 8), subject: :rest(rest) }], [])
    == "1/4  25.0%  {words}\n"
}

test "whatever is typed, a mistake's position is inside it or just past its end" (
  start: u8,
  rest: Text,
) {
  valid = "E/e Bb D/D|d kbr/ky atat M/m"
  typed = "{valid.first_bytes(Int(start) % 29)}{rest}"
  _ = notation.parse(typed) catch mistake {
    expect 1 <= mistake.position <= typed.char_count() + 1
    expect typed[..mistake.position - 1].is_ascii()
    expect rejection("mother", typed, mistake).lines()[2].size == 2 + mistake.position
    return
  }
}

test "the caret stays under the mistake when tabs or line breaks come before it" {
  typed = "Ee{each("\t", "\r\n", ", ")}B/x\u{1b}[0m"
  _ = notation.parse(typed) catch mistake {
    [_, echo, caret, ..] = rejection("mother", typed, mistake).lines() else panic("it's cut short")
    expect echo.find('x') == caret.find('^')
    expect not echo.chars.any(char => char.is_unsafe_to_print())
    return
  }

  panic("it was accepted")
}

test "the guide to names has every word of every name" {
  words = name_guide.split_in(ascii_set(" \n[],.\""))
  for coat in all_coats() {
    expect looks.of(coat).name().words().all(word => words.has(word))
  }
}

fn cautions(outcomes: [Outcome], family: Family) -> Int {
  notes(outcomes, family).count(note => note.starts_with("Merle is easily missed on a sable."))
}

fn names_a_plain_sable(name: Str) -> Bool { name.contains("sable") and not name.contains("merle") }

fn coat_named(name: Str) -> coat.Coat {
  all_coats().first_where(it => it.name() == name) else panic("no coat has that name")
}

fn outcomes_of(coats: [coat.Coat]) -> List<Outcome> {
  coats.map(coat => Outcome { coat, chance: chance.of(1, u64(coats.size)) })
}

test "a parent brings one caution just if it's a plain sable whose tests leave room for M" {
  tests = each("", "BB", "mm", "Mm", "M|m/m", "m/m|M", "M|m/M|m")
  other = description.parent("EE BB DD kyky AyAy mm")
  outcomes = outcomes_of([coat_named("black")])
  for look in all_coats().map(looks.of) {
    dog = Dog { look, tests: if tests == "" { [] } else { notation.parse_tests(tests) } }
    expected = if names_a_plain_sable(look.name()) and tests != "mm" { 1 } else { 0 }
    for (mother, father) in [(dog, other), (other, dog), (dog, dog)] {
      expect cautions(outcomes, Family { mother, father, puppies: [] }) == expected
    }
  }
}

test "puppies bring one caution just if one is a plain sable, and some coat carries merle" {
  black = coat_named("black")
  next = coat_named(each("red", "blue merle", "red (hidden merle)", "red (hidden double merle)"))
  dog = description.parent("looks black")
  for look in all_coats().map(looks.of) {
    expected = if names_a_plain_sable(look.name()) and next.name().contains("merle") {
      1
    } else {
      0
    }

    family = Family { mother: dog, father: dog, puppies: [looks.of(black), look, look] }
    expect cautions(outcomes_of([black, next]), family) == expected
  }
}

test "merle is asked for just when the tests need an M that the look leaves out" {
  (tests, needs_merle) = each(
    ("Mm", true),
    ("m/M", true),
    ("MM", true),
    ("M|m/M", true),
    ("bb M/m|M", true),
    ("bb M|m/m", false),
    ("bb M|m/M|m", false),
    ("bb mm", false),
    ("bb", false),
  )
  for name in Set.of(all_coats().map(coat => looks.of(coat).name())) {
    typed = "looks {name}; {tests}"
    is_asked_for = needs_merle and not name.words().any(word => word is "red" | "merle")
    _ = description.parent(typed) catch mistake {
      text = rejection("mother", typed, mistake)
      expect mistake.position == "looks {name};".size
      expect text.lines()[0].ends_with(": these tests can't fit a dog of that look")
      expect text.contains("needs \"merle\" in its look, however faint") == is_asked_for
      continue
    }

    expect not is_asked_for
  }
}

test "the last percentage before any warning is the chance of just that line's double merles" (
  draws: [(u8, u8); 9],
) {
  picked = Map.of(draws, ((at, share)) => (Int(at) % 168, Int(share) * Int(share) + 1))
  shares = picked.map((at, share) => (all_coats()[at], share)).sorted_by(it => -it.1)
  whole = u64(shares.sum(it => it.1))
  outcomes = shares.map(((coat, share)) => Outcome { coat, chance: chance.of(u64(share), whole) })
  for top in 1..=9 {
    printed = listing(shortlist.rows(outcomes, top), [])
    for at, line in printed.lines() {
      own = if line.contains("other coats") { shares[at..] } else { shares[at..=at] }
      risk = own.filter(it => it.0.merle is :double).sum(it => it.1)
      percentages = line.split_in(ascii_set(" (")).filter(word => word.ends_with("%"))
      expect line.contains("Health warning") == (risk > 0)
      if risk > 0 {
        expect percentages[percentages.size - 1] == chance.percent_text(chance.of(u64(risk), whole))
      } else {
        expect percentages.size == 1
      }
    }
  }
}
