import ./coat { Merle }
import ./samples

expect hex(srgb(0x0a57ff)) == "#0a57ff"

test "a recessive red is red, and brown and dilute each change its shade and its nose" {
  merle = each(Merle.all)
  reds = Pigment.all.map(pigment => of(Coat { pigment, pattern: :red, merle }))
  for red in reds { expect red.fur.r > 1.5 * red.fur.g and red.fur.g > red.fur.b }
  expect Set.of(reds.map(red => hex(red.fur))).size == 4
  expect Set.of(reds.map(red => hex(red.nose))).size == 4
}

test "the nose has the pigment's color, whatever the coat" {
  for coat in samples.all_coats() {
    solid = Coat { pigment: coat.pigment, pattern: :solid, merle: :absent }
    expect of(coat).nose == of(solid).nose
  }
}

test "a coat has the markings that its name speaks of, and no others" {
  for coat in samples.all_coats() {
    palette = of(coat)
    name = coat.name()
    expect (palette.points is not none) == (name.contains("points") or name.contains("wolf"))
    expect (palette.mask is not none) == name.contains("mask")
    expect ((palette.stripes else palette.point_stripes) is not none) == name.contains("brindle")
    expect (palette.patches is not none) == (name.contains("merle") and not name.contains("hidden"))
  }
}

test "patches stand out from the fur around them" {
  for coat in samples.all_coats() {
    palette = of(coat)
    if palette.patches is some(patches) { expect palette.fur.g > 1.5 * patches.color.g }
  }
}
