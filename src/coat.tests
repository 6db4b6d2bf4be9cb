import ./notation

fn name_of(genotype: Str) -> Text {
  of(notation.parse(genotype).flat_map(gene => gene.first + gene.second)).name()
}

test "brown and dilute are recessive" {
  expect name_of("Ee Bb Dd KBky atat mm") == "black"
  expect name_of("Ee bb Dd KBky atat mm") == "liver"
  expect name_of("Ee Bb dd KBky atat mm") == "blue"
  expect name_of("Ee bb dd KBky atat mm") == "lilac"
}

test "agouti shows, in its order of dominance, unless dominant black covers it" {
  expect name_of("EE BB DD kyky awAy mm") == "sable"
  expect name_of("EE BB dd kyky ataw mm") == "blue wolf sable"
  expect name_of("EE bb DD kyky aat mm") == "liver with tan points"
  expect name_of("EE BB DD kyky aa mm") == "black"
  expect name_of("EmE BB DD kbrKB AyAy mm") == "black"
}

test "brindle and a mask need tan fur to show on" {
  expect name_of("Eme BB DD kbrky AyAy mm") == "brindle with a mask"
  expect name_of("EE bb DD kbrky awa mm") == "liver wolf sable brindle"
  expect name_of("EmE BB DD kbrky atat mm") == "black with brindle points and a mask"
  expect name_of("EmEm BB DD kbrkbr aa mm") == "black"
}

test "merles have their usual names" {
  expect name_of("EE BB DD KBKB aa Mm") == "blue merle"
  expect name_of("EE BB dd KBKB aa mM") == "slate merle"
  expect name_of("EE bb DD kyky atat Mm") == "liver merle with tan points"
  expect name_of("EE BB DD kyky Aya Mm") == "sable merle"
  expect name_of("EE BB DD KBKB aa MM") == "double blue merle"
}

test "recessive red covers agouti and dominant black, but not brown and dilute" {
  hidden = "{each("KBKB", "kbrky", "kyky")} {each("AyAy", "awaw", "atat", "aa")}"
  expect name_of("ee BB DD {hidden} mm") == "red"
  expect name_of("ee bb DD {hidden} mm") == "copper red with a liver nose"
  expect name_of("ee BB dd {hidden} Mm") == "pale red with a blue nose (hidden merle)"
  expect name_of("ee bb dd {hidden} MM") == "creamy red with a lilac nose (hidden double merle)"
}

test "each of the 168 coats has a name of its own" {
  expect Set.of(all_coats().map(coat => coat.name())).size == 168
}

test "a name has the word for each thing that a coat has, and for nothing that it lacks" {
  for coat in all_coats() {
    name = coat.name()
    markings: Markings? = if coat.pattern is :agouti(shown) { shown } else { none }
    expect name.words().has("red") == (coat.pattern is :red)
    expect name.contains("liver") == (coat.pigment is :liver)
    expect name.contains("lilac") == (coat.pigment is :lilac)
    expect name.contains("slate") == (coat.pigment is :blue and coat.has_patches())
    expect name.contains("points") == (markings?.agouti == :tan_points)
    expect name.contains("wolf") == (markings?.agouti == :wolf_sable)
    expect name.contains("brindle") == (markings?.has_brindle else false)
    expect name.contains("mask") == (markings?.has_mask else false)
    expect name.contains("merle") == (coat.merle is not :absent)
    expect name.contains("double") == (coat.merle is :double)
  }
}
