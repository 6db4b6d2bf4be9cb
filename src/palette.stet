// The colors that a coat is painted with.
import shading { Rgb, srgb }
import ./coat { Coat, Markings, Pigment }

// A marking that's none isn't painted.
pub data Palette {
  fur: Rgb,
  nose: Rgb,
  eyes: Rgb,
  dark_tips: Rgb? = none,  // on the crown, ears and shoulders of a sable
  stripes: Rgb? = none,
  patches: Patches? = none,
  points: Rgb? = none,
  point_stripes: Rgb? = none,
  mask: Rgb? = none,
}

pub data Patches { color: Rgb, is_sparse: Bool }

pub fn of(coat: Coat) -> Palette {
  // Patches are painted on every merle that isn't recessive red, and on nothing else.
  claim (result.patches is not none) == (coat.merle is not :absent and coat.pattern is not :red)

  // A recessive red has no dark fur at all.
  claim if coat.pattern is :red {
    result.dark_tips is none
      and result.stripes is none
      and result.mask is none
      and result.points is none
      and result.point_stripes is none
  }

  shades = shades_of(coat.pigment)
  var palette = Palette { fur: shades.dark, nose: shades.nose, eyes: shades.eyes }
  match coat.pattern {
    :solid => {}
    :agouti(markings) => palette.add_markings(markings, shades)
    :red => palette.fur = shades.red
  }

  if coat.has_patches() { palette.add_merle(coat, shades) }
  palette
}

// `marbled` is what merle fades the dark fur to.
data Shades { dark: Rgb, marbled: Rgb, red: Rgb, nose: Rgb, eyes: Rgb }

// Brown warms a dog's colors, and dilute washes them out.
table shades_of(pigment: Pigment) -> Shades {
  :black => shades(0x29262a, 0xa0a7b4, 0xb4571f, 0x0e0d0f, 0x5e3517)
  :liver => shades(0x63371f, 0xcfab94, 0xcf7430, 0x7a4435, 0xb07a28)
  :blue  => shades(0x646c79, 0xbfc4cd, 0xd29c6c, 0x454d5c, 0x9a7c42)
  :lilac => shades(0x9c8783, 0xdfd2cd, 0xe6b98f, 0x8f6c72, 0xbfa65e)
}

fn shades(dark: u32, marbled: u32, red: u32, nose: u32, eyes: u32) -> Shades {
  Shades {
    dark: srgb(dark),
    marbled: srgb(marbled),
    red: srgb(red),
    nose: srgb(nose),
    eyes: srgb(eyes),
  }
}

const straw = srgb(0xe9c288)
const ash = srgb(0xbdb6a8)
const milk = srgb(0xf6f3ee)
const ice_blue = srgb(0x86bbdd)

fn Palette.add_markings(edit self, markings: Markings, shades: Shades) {
  tan = shades.red.mix(straw, 0.35)
  stripes: Rgb? = if markings.has_brindle { shades.dark } else { none }
  match markings.agouti {
    :tan_points => {
      @points = tan
      @point_stripes = stripes
    }
    :sable => {
      @fur = tan
      @dark_tips = shades.dark.mix(tan, 0.15)
      @stripes = stripes
    }
    :wolf_sable => {
      @fur = tan.mix(ash, 0.75).mix(shades.dark, 0.3)
      @dark_tips = shades.dark
      @points = tan.mix(milk, 0.6)
      @stripes = stripes
      @point_stripes = stripes
    }
  }

  if markings.has_mask { @mask = shades.dark }
}

// Merle fades the fur, with its tips and stripes, and leaves patches at full strength. What's
// painted over the patches keeps its color.
fn Palette.add_merle(edit self, coat: Coat, shades: Shades) {
  @patches = Patches { color: shades.dark, is_sparse: coat.merle is :double }
  @eyes = ice_blue
  @fur = merled_fur(@fur, coat, shades)

  // About halfway, so that they show on the fur, and the patches show on them.
  faded = shades.dark.mix(@fur, 0.45)
  @dark_tips = @dark_tips.map(_ => faded)
  @stripes = @stripes.map(_ => faded)
}

// Two copies fade any fur almost to white, and one hardly touches a sable's tan.
fn merled_fur(fur: Rgb, coat: Coat, shades: Shades) -> Rgb {
  if coat.merle is :double { return fur.mix(milk, 0.93) }

  match coat.pattern {
    :agouti(Markings { agouti: :sable, .. }) => fur.mix(straw, 0.3)
    :agouti(Markings { agouti: :wolf_sable, .. }) => fur.mix(milk, 0.25)
    else => fur.mix(shades.marbled, 0.9)
  }
}

// As CSS writes it, such as #b4571f.
pub fn hex(color: Rgb) -> Text {
  [red, green, blue, _] = color.opaque().to_packed().le_bytes()
  "#{red.hex(2)}{green.hex(2)}{blue.hex(2)}"
}
