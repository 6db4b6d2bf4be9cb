import ./coat { all_coats }
import ./litter { Outcome }

// Returns the source of each coat's card.
fn cards(coats: [coat.Coat]) -> List<Text> {
  picture = svg(coats.map(coat => Row { chance: chance.of(1, 16), subject: :coat(coat) }), [])
  picture.split_text("class='outcome'")[1..].map(card => "{card}")
}

test "each card has its coat's name and chance, and a warning just if it's a double merle" {
  coats = all_coats()
  all = cards(coats)
  expect all.size == coats.size
  for at, card in all {
    expect card.contains(">1/16 (6.3%)<")
    expect wrap(coats[at].name(), name_width).all(line => card.contains(">{line}<"))
    expect card.contains("Health warning") == (coats[at].merle is :double)
  }
}

test "each card is painted with its coat's fur, nose and markings" {
  coats = all_coats()
  for at, card in cards(coats) {
    colors = palette.of(coats[at])
    expect card.contains("\"#dog\" fill=\"{palette.hex(colors.fur)}\"")
    expect card.contains("\"#nose\" fill=\"{palette.hex(colors.nose)}\"")
    expect card.contains("#points") == (colors.points is not none)
    expect card.contains("#mask") == coats[at].name().contains("mask")
    expect card.contains("#stripes") == coats[at].name().contains("brindle")
    for (shape, marking) in [("dark-tips", colors.dark_tips), ("stripes", colors.stripes)] {
      if marking is some(color) {
        expect card.contains("'#{shape}' fill='{palette.hex(color)}'")
      }
    }
  }
}

test "patches are drawn on merles that aren't red, and on no other card" {
  coats = all_coats()
  for at, card in cards(coats) {
    is_merle = coats[at].merle is not :absent and coats[at].pattern is not :red
    expect card.contains("class='merle'") == is_merle

    // Each closed outline has a Z, so there are many separate patches.
    expect if is_merle { card.count("Z") > 20 } else { not card.contains("<path") }
  }
}

test "every name fits on a card's three lines" {
  for coat in all_coats() {
    lines = wrap(coat.name(), name_width)
    expect lines.join(" ") == coat.name()
    expect lines.size <= 3 and lines.all(line => line.size <= name_width)
  }
}

// Returns the text between each `before` and the next `after`.
fn between(text: Str, before: Str, after: Str) -> List<Text> {
  text.split_text(before)[1..].map(piece => "{piece.cut_text(after).0}")
}

test "each shape that the picture refers to is defined once, and each that's defined is used" {
  rows = all_coats().map(coat => Row { chance: chance.of(1, 168), subject: :coat(coat) })
  picture = svg(rows, []).replace("'", "\"")
  defined = between(picture, " id=\"", "\"")
  used = between(picture, "href=\"#", "\"") + between(picture, "url(#", ")")
  expect Set.of(used) == Set.of(defined)
  expect Set.of(defined).size == defined.size
}

// Returns the number in the first attribute of that name.
fn number(source: Str, attribute: Str) -> Int {
  between(source, " {attribute}=\"", "\"")[0].to_int() else panic("it isn't a number")
}

data Area { left: Int, top: Int, right: Int, bottom: Int }

// Where a card is drawn, going by nothing but its source.
fn area_of(card: Str) -> Area {
  place = between(card, "translate(", ")")[0]
  [left, top] = place.words().filter_map(word => word.to_int()) else panic("it has no place")
  Area { left, top, right: left + number(card, "width"), bottom: top + number(card, "height") }
}

test "the cards are on the sheet and below the captions, and none covers another" {
  count = each(1, 3, 4, 5, 26, 168)
  black = coat.Coat { pigment: :black, pattern: :solid, merle: :absent }
  rows = List.filled(count, Row { chance: chance.of(1, 168), subject: :coat(black) })
  picture = svg(rows, ["first", "second", "last"]).replace("'", "\"")
  last_caption =
    picture.lines().first_where(line => line.contains(">last<")) else panic("it's lost")
  areas = picture.split_text("class=\"outcome\"")[1..].map(area_of)
  expect areas.size == count
  (width, height) = (number(picture, "width"), number(picture, "height"))
  expect picture.contains("viewBox=\"0 0 {width} {height}\"")
  for at, area in areas {
    expect 0 <= area.left and area.right <= width
    expect number(last_caption, "y") < area.top and area.bottom <= height
    expect areas[..at].all(earlier => earlier.right <= area.left or earlier.bottom <= area.top)
  }
}

test "a coat gets the same patches in every litter, and another coat gets others" {
  merle = coat.Coat { pigment: :black, pattern: :solid, merle: :single }
  alone = between(cards([merle])[0], " d='", "'")
  both = cards([coat.Coat { ..merle, pigment: :liver }, merle])
  expect between(both[1], " d='", "'") == alone
  expect between(both[0], " d='", "'") != alone
}

test "a fraction that's too long for its card is left off, and the percentage stays" {
  expect odds_text(chance.of(1_000_000, 3_000_001)) == "1000000/3000001 (33.3%)"
  expect odds_text(chance.of(9_999_998, 9_999_999)) == ">99.9%"
}

test "a long caption goes on to more lines, which are above the cards" {
  caption = "Earlier puppies: {"double lilac wolf sable brindle merle with a mask, ".repeat(19)}red"
  picture =
    svg([Row { chance: chance.of(1, 1), subject: :coat(all_coats()[0]) }], [caption, "last"])
  lines = between(picture, "font-size='13'>", "<")
  expect lines.join(" ") == "{caption} last" and lines.all(line => line.size <= caption_width)

  card = area_of(picture.replace("'", "\"").split_text("class=\"outcome\"")[1])
  expect caption_baseline(lines.size - 1) < card.top
}

// Returns the source of the card for these coats, when they're the rest.
fn rest_card(coats: List<Coat>) -> Text {
  rest = coats.map(coat => Outcome { coat, chance: chance.of(1, u64(4 * coats.size)) })
  card(Row { chance: chance.of(1, 4), subject: :rest(rest) }).xml()
}

fn words_on(source: Str) -> List<Text> {
  between(source, "<text ", "</text>").map(it => "{it.cut('>').1 else ""}")
}

test "the card for the rest has their chance and count, and no portrait" {
  source = rest_card(all_coats().filter(it => it.merle is not :double))
  expect words_on(source) == ["1/4 (25.0%)", "112 other coats"]
  expect source.count("<rect") == 1 and not source.contains("<use") and not source.contains("<path")
}

test "the card for the rest has the warning if they include a double merle" {
  expect words_on(rest_card(all_coats())) == [
    "1/4 (25.0%)",
    "168 other coats, including",
    "56 double merles (8.3% of",
    "all puppies)",
    coat.warning,
  ]
}
