test "a coat's name gives its look, unless it speaks of hidden merle" {
  for coat in coat.all_coats() {
    expected: Look? = if coat.name().contains("hidden") { none } else { of(coat) }
    expect named(coat.name()) == expected
  }

  expect Set.of(coat.all_coats().map(coat => of(coat).name())).size == 160
}

test "a red looks the same with no, one or two M, and any other coat doesn't" {
  for coat in coat.all_coats() {
    others = Merle.all.filter(merle => of(Coat { ..coat, merle }) == of(coat))
    expect others.size == if coat.pattern is :red { 3 } else { 1 }
  }
}

test "capitals and extra spaces don't matter" {
  expect named("  Blue\tMERLE  with tan\r\npoints ")?.name() == "blue merle with tan points"
}

test "a name is never guessed" {
  expect named(each("", "chocolate", "merle", "bluemerle", "merle blue", "black sable")) is none
  expect named(each("black with", "black,", "red merle", "blac\u{212a}")) is none
}
