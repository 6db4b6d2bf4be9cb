import ./coat { Merle, all_coats }

expect hex(srgb(0x0a57ff)) == "#0a57ff"

test "a recessive red is red, and brown and dilute each change its shade and its nose" {
  merle = each(Merle.all)
  reds = Pigment.all.map(pigment => of(Coat { pigment, pattern: :red, merle }))
  for red in reds { expect red.fur.r > 1.5 * red.fur.g and red.fur.g > red.fur.b }
  expect Set.of(reds.map(red => hex(red.fur))).size == 4
  expect Set.of(reds.map(red => hex(red.nose))).size == 4
}

test "the nose has the pigment's color, whatever the coat" {
  for coat in all_coats() {
    solid = Coat { pigment: coat.pigment, pattern: :solid, merle: :absent }
    expect of(coat).nose == of(solid).nose
  }
}

test "a coat has the markings that its name speaks of, and no others" {
  for coat in all_coats() {
    palette = of(coat)
    name = coat.name()
    expect (palette.points is not none) == (name.contains("points") or name.contains("wolf"))
    expect (palette.mask is not none) == name.contains("mask")
    expect ((palette.stripes else palette.point_stripes) is not none) == name.contains("brindle")
    expect (palette.patches is not none) == (name.contains("merle") and not name.contains("hidden"))
  }
}

test "patches stand out from the fur around them" {
  for coat in all_coats() {
    palette = of(coat)
    if palette.patches is some(patches) { expect palette.fur.g > 1.5 * patches.color.g }
  }
}

// A color as a screen shows it, from 0 to 255.
fn channels(color: Rgb) -> (Int, Int, Int) {
  [red, green, blue, _] = color.opaque().to_packed().le_bytes()
  (Int(red), Int(green), Int(blue))
}

fn brightness(color: Rgb) -> Int {
  (red, green, blue) = channels(color)
  (red + green + blue) / 3
}

// What a person would call a color. It doesn't look at the table of shades.
fn color_word(color: Rgb) -> Str {
  (red, green, blue) = channels(color)
  if max(red, max(green, blue)) < 56 { return "black" }
  if blue > green > red and blue - red < 40 { return "blue gray" }
  if red > max(green, blue) and red - min(green, blue) < 40 { return "warm gray" }
  if red > green > blue {
    if red < 140 { "brown" } else { "tan" }
  } else {
    "no dog's color"
  }
}

table color_word_of(pigment: Pigment) -> Str {
  :black => "black"
  :liver => "brown"
  :blue  => "blue gray"
  :lilac => "warm gray"
}

fn plain(pigment: Pigment, pattern: coat.Pattern) -> Palette {
  of(Coat { pigment, pattern, merle: :absent })
}

test "black is painted black, liver brown, blue a blue gray, and lilac a warm gray" {
  for coat in all_coats() {
    palette = of(coat)
    expected = color_word_of(coat.pigment)
    expect color_word(palette.nose) == expected
    if coat.merle is :absent and coat.pattern is :solid {
      expect color_word(palette.fur) == expected
    }

    if coat.merle is :absent and palette.points is not none and palette.dark_tips is none {
      expect color_word(palette.fur) == expected
    }

    // Merle fades the stripes that lie under its patches, so the next tests look at those.
    stripes: Rgb? = if coat.merle is :absent { palette.stripes } else { none }
    for marking in [palette.patches?.color, stripes, palette.point_stripes, palette.mask] {
      if marking is some(color) { expect color_word(color) == expected }
    }
  }
}

// The most that two colors differ by in any channel.
fn distance(one: Rgb, other: Rgb) -> Int {
  ((red, green, blue), (other_red, other_green, other_blue)) = (channels(one), channels(other))
  max((red - other_red).abs(), max((green - other_green).abs(), (blue - other_blue).abs()))
}

// A faded shade is the pigment with some of the fur around it, and no other color, mixed in.
test "on every coat, tips and stripes are its own pigment, which a merle's fade toward its fur" {
  for coat in all_coats() {
    palette = of(coat)
    pigment = plain(coat.pigment, :solid).fur
    (least, most): (F32, F32) = if coat.merle is :absent { (0, 0.25) } else { (0.25, 0.75) }
    for marking in [palette.dark_tips, palette.stripes].filter_map(it => it) {
      share_of_fur = (marking.g - pigment.g) / (palette.fur.g - pigment.g)
      expect least <= share_of_fur <= most
      expect distance(marking, pigment.mix(palette.fur, share_of_fur)) <= 1
    }
  }
}

// Otherwise fur of a wrong color could tint them.
test "the fur that tips and stripes fade toward is tan, a wolf's grayish tan, or almost white" {
  for coat in all_coats() {
    palette = of(coat)
    if palette.dark_tips is none and palette.stripes is none { continue }
    (red, green, blue) = channels(palette.fur)
    expect red > green > blue
    expect (2 * green - red - blue).abs() < 25  // It's neither pink nor yellow.
    if coat.merle is :double {
      expect blue > 225 and red - blue < 20
    } else if coat.name().contains("wolf") {
      expect red - blue < 50
    } else {
      expect 75 < red - blue < 140
    }
  }
}

test "dilute lightens the fur and the nose, even of a recessive red" {
  (full, dilute) = each((Pigment.black, Pigment.blue), (Pigment.liver, Pigment.lilac))
  pattern = each(coat.Pattern.solid, coat.Pattern.red)
  expect brightness(plain(dilute, pattern).fur) > brightness(plain(full, pattern).fur) + 30
  expect brightness(plain(dilute, pattern).nose) > brightness(plain(full, pattern).nose) + 30
}

test "tan points and a sable's fur are tan, and stand out from the dark fur" {
  pigment = each(Pigment.all)
  markings = Markings { agouti: :tan_points, has_brindle: false, has_mask: false }
  pointed = plain(pigment, :agouti(markings))
  points = pointed.points else panic("it has no points")
  expect color_word(points) == "tan" and brightness(points) > brightness(pointed.fur) + 30

  sable = plain(pigment, :agouti(Markings { ..markings, agouti: :sable }))
  tips = sable.dark_tips else panic("it has no dark tips")
  expect color_word(sable.fur) == "tan" and brightness(sable.fur) > brightness(tips) + 30
}

test "a merle's fur is a paler shade of its own pigment, and a double merle's is almost white" {
  pigment = each(Pigment.all)
  single = of(Coat { pigment, pattern: :solid, merle: :single })
  (red, _, blue) = channels(single.fur)
  expect (red > blue) == (pigment is :liver | :lilac)
  expect brightness(plain(pigment, :solid).fur) + 50 < brightness(single.fur) < 220
  expect brightness(of(Coat { pigment, pattern: :solid, merle: :double }).fur) > 230
}

test "just the merles with patches have blue eyes, and a double merle's patches are sparse" {
  for coat in all_coats() {
    palette = of(coat)
    expect (palette.eyes.b > palette.eyes.r) == (palette.patches is not none)
    if palette.patches is some(patches) { expect patches.is_sparse == (coat.merle is :double) }
  }
}

test "a brindle merle's patches are darker than its stripes" {
  markings = Markings { agouti: :wolf_sable, has_brindle: true, has_mask: false }
  palette = of(Coat { pigment: :lilac, pattern: :agouti(markings), merle: :single })
  (some(patches), some(stripes)) = (palette.patches, palette.stripes) else panic("it lacks one")
  expect brightness(patches.color) + 20 < brightness(stripes)
}

test "a double merle's brindle points have stripes that are darker than the tan" {
  markings = Markings { agouti: :tan_points, has_brindle: true, has_mask: false }
  palette = of(Coat { pigment: :lilac, pattern: :agouti(markings), merle: :double })
  (some(stripes), some(points)) = (palette.point_stripes, palette.points) else panic("it lacks one")
  expect brightness(stripes) + 20 < brightness(points)
}

// Expects a marking to stand out from each color under it, if the coat has both.
fn expect_darker(marking: Rgb?, beneath: [Rgb?]) {
  some(color) = marking else return
  for under in beneath.filter_map(it => it) { expect brightness(color) + 20 < brightness(under) }
}

test "on every coat, each dark marking is clearly darker than what it's painted on" {
  for coat in all_coats() {
    palette = of(coat)
    expect_darker(palette.dark_tips, [palette.fur])
    expect_darker(palette.stripes, [palette.fur])
    expect_darker(palette.patches?.color, [palette.fur, palette.dark_tips, palette.stripes])
    expect_darker(palette.point_stripes, [palette.points])
    expect_darker(palette.mask, [palette.points else palette.fur])
  }
}
