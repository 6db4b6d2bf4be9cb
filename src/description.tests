import ./coat

fn reading(text: Str) -> Text {
  written(parent(text) catch e { return "{e.position}: {e.problem.message()}" })
}

test "a parent may be given by any look, in any capitals and with extra spaces" {
  for look in coat.all_coats().map(looks.of) {
    expect parent("looks {look.name()}") == Dog { look, tests: [] }
    expect parent(" Looks  {look.name().upper_ascii().replace(" ", "  ")} ")
      == Dog { look, tests: [] }
  }
}

test "one to six tested loci may follow, typed as in a genotype" {
  expect reading("looks red;Bb") == "looks red; B/b"
  expect reading("looks red ; M|m/m, Bb ") == "looks red; B/b M|m/m"
  expect reading("looks black; mm aa kyky Dd Bb Ee") == "looks black; E/e B/b D/d ky/ky a/a m/m"
}

test "an unknown or missing name is rejected where it starts, or should" {
  expect reading("looks chocolate") == "7: unknown coat name \"chocolate\""
  expect reading("  looks   black dog ; B/x") == "11: unknown coat name \"black dog\""
  expect reading("looks red (hidden merle)") == "7: unknown coat name \"red (hidden merle)\""
  expect reading("looks black B/b") == "7: unknown coat name \"black B/b\""
  expect reading("looks: black") == "6: unknown coat name \": black\""
  expect reading(each("looks ", "looks ; B/b")) == "7: expected a coat's name"
  expect reading(each("looks", "looks; B/b")) == "6: expected a coat's name"
}

test "anything that doesn't start with the word looks is a genotype" {
  expect reading("looksblack") == "1: unknown allele \"looksblack\""
  expect reading("black") == "1: unknown allele \"black\""
  expect reading("Ee looks black") == "4: unknown allele \"looks\""
}

test "a mistake in the tests is rejected at its position in the whole text" {
  expect reading("looks black; B/x") == "16: unknown allele \"x\""
  expect reading("looks black; BB Bb") == "17: the brown locus is given twice"
  expect reading("looks black; bb ee/") == "17: unknown allele \"ee\""
  expect reading("looks black; Bb; Dd") == "16: expected a space, as a locus has just two alleles"
  expect reading("looks black;") == "13: expected an allele"
  expect reading("looks black; , ") == "16: expected an allele"
}

test "tests that can't fit the look are rejected at the semicolon" {
  tests = each("b/b", "ee", "dd", "M/M|m", "kyky at/a|aw", "Bb Ay/a kbr|ky/ky")
  expect reading("looks black; {tests}") == "12: these tests can't fit a dog of that look"
}

test "tests are accepted if any way to settle them fits the look" {
  for text in ["black; b/B|b", "black; ky/ky", "black; at/at", "red; KB/KB M/M", "red; m/m"] {
    expect reading("looks {text}") == "looks {text}"
  }
}

test "whatever follows a look's start, a mistake's position is inside it or just past its end" (
  start: u8,
  rest: Text,
) {
  typed = "{" looks blue merle ; E/e Bb D/D|d".first_bytes(Int(start) % 33)}{rest}"
  _ = parent(typed) catch mistake {
    expect 1 <= mistake.position <= typed.char_count() + 1
    expect typed[..mistake.position - 1].is_ascii()
    return
  }
}

fn puppies_reading(had: [Text]) -> Text {
  found = puppies(had) catch e {
    return "{e.source} at {e.mistake.position}: {e.mistake.problem.message()}"
  }

  found.map(puppy => "{puppy.look.name()} {puppy.source} at {puppy.position}").join(", ")
}

test "puppies have commas between them, and may be in several lists" {
  expect puppies_reading([]) == ""
  expect puppies_reading([" Black,red ,  blue  merle", "liver"])
    == "black 0 at 2, red 0 at 8, blue merle 0 at 15, liver 1 at 1"
}

test "a puppy's unknown or missing name is rejected at its position in its own list" {
  expect puppies_reading(["black", "red, tan"]) == "1 at 6: unknown coat name \"tan\""
  expect puppies_reading(["looks black"]) == "0 at 1: unknown coat name \"looks black\""
  expect puppies_reading(["black; BB"]) == "0 at 1: unknown coat name \"black; BB\""
  expect puppies_reading([each("", ",red")]) == "0 at 1: expected a coat's name"
  expect puppies_reading([each("red, ", "red, ,red")]) == "0 at 6: expected a coat's name"
}

test "there may be 20 puppies in all, and no more" {
  ten = "red,".repeat(9) + "red"
  expect puppies([ten, ten]).size == 20
  expect puppies_reading([ten, ten, "red"]) == "2 at 1: more than 20 puppies in all"
  expect puppies_reading(["{ten},{ten},red"]) == "0 at 81: more than 20 puppies in all"
}
