// Places on the left of the portrait. The right is its mirror image.
const eyebrow = vec2(83, 64)
const cheek = vec2(69, 110)
const muzzle = vec2(82, 134)
const chest = vec2(73, 185)
const crown = vec2(90, 34)
const ear = vec2(28, 88)
const throat = vec2(99, 168)
const temple = vec2(62, 72)

// Returns the places that a marking covers on both sides, and expects none to be covered on one.
fn covered(marking: fn(Vec2) -> F32) -> List<Vec2> {
  [eyebrow, cheek, muzzle, chest, crown, ear, throat, temple].filter(place => {
    is_covered = marking(place) > 0
    expect is_covered == (marking(vec2(F32(size) - place.x, place.y)) > 0)
    is_covered
  })
}

test "each marking is where it belongs" {
  expect covered(points) == [eyebrow, cheek, muzzle, chest]
  expect covered(mask) == [muzzle]
  expect covered(dark_tips) == [crown, ear]
}

test "each marking's definition has its own shape" {
  text = definitions().xml()
  expect text.contains("id=\"points\" d=\"{shape(points)}\"")
  expect text.contains("id=\"mask\" d=\"{shape(mask)}\"")
  expect text.contains("id=\"dark-tips\" d=\"{shape(dark_tips)}\"")
  expect text.contains("id=\"stripes\" d=\"{shape(stripes)}\"")
}

// Out of a hundred.
fn share_covered(marking: fn(Vec2) -> F32) -> Int {
  var count = 0
  for y in 0..50 {
    for x in 0..50 {
      if marking(vec2(F32(x), F32(y)) * 4) > 0 { count += 1 }
    }
  }

  count / 25
}

test "stripes and patches leave much of the fur showing, and a double merle's leave most" (
  seed: u32,
) {
  expect 30 < share_covered(stripes) < 60
  expect 15 < share_covered(at => patch(at, seed, false)) < 60
  expect 1 < share_covered(at => patch(at, seed, true)) < 25
}

test "each part is painted in its own color, and the points lie over the patches" {
  text = paint(
    Palette {
      fur: shading.srgb(0x111111),
      dark_tips: shading.srgb(0x222222),
      stripes: shading.srgb(0x333333),
      patches: Patches { color: shading.srgb(0x444444), is_sparse: false },
      points: shading.srgb(0x555555),
      point_stripes: shading.srgb(0x666666),
      mask: shading.srgb(0x777777),
      nose: shading.srgb(0x888888),
      eyes: shading.srgb(0x999999),
    },
    0,
  )
    .xml()
    .replace("\"", "'")

  from_the_bottom = [
    "'#dog' fill='#111111'",
    "'#dark-tips' fill='#222222'",
    "'#stripes' fill='#333333'",
    "'merle' fill='#444444'",
    "'#points' fill='#555555'",
    "'url(#on-points)'><use href='#stripes' fill='#666666'",
    "'#mask' fill='#777777'",
    "'#nose' fill='#888888'",
    "fill='#999999'><use href='#eye'",
  ]

  places = from_the_bottom.filter_map(part => text.find_bytes(part))
  expect places.size == from_the_bottom.size and places.is_sorted()
}
