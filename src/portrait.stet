// Paints a dog's head and chest as SVG, in a square from (0, 0) to (200, 200).
import markup
import shading { Rgb, Vec2, abs, direction, noise, random, sin, vec2 }
import ./outline
import ./palette { Palette, Patches, hex }

pub const size = 200

// The outline, lighting and face, which are the same for every dog.
const dog: Html = embed "dog.html"

// The shapes that portraits refer to. A picture needs them once, in its <defs>.
pub fn definitions() -> Html {
  """
    {dog}
    <path id="points" d="{shape(points)}"/>
    <clipPath id="on-points"><use href="#points"/></clipPath>
    <path id="dark-tips" d="{shape(dark_tips)}"/>
    <path id="stripes" d="{shape(stripes)}"/>
    <path id="mask" d="{shape(mask)}"/>
    <g id="hairs" fill="none" stroke-width=".6" stroke-linecap="round">
      <path d="{hairs(0)}" stroke="#000" opacity=".13"/>
      <path d="{hairs(1)}" stroke="#fff" opacity=".11"/>
    </g>
    """
}

// The seed decides where any merle patches fall.
pub fn paint(palette: Palette, seed: u32) -> Html {
  claim if palette.patches is none { patches_layer never called }
  claim if palette.patches is not none { has_patches(result) }

  var layers: Html = ""
  if palette.dark_tips is some(color) {
    layers.add("<use href='#dark-tips' fill='{hex(color)}' filter='url(#soft)' opacity='.8'/>")
  }

  if palette.stripes is some(color) { layers.add(stripes_layer(color)) }
  if palette.patches is some(patches) { layers.add(patches_layer(patches, seed)) }
  if palette.points is some(color) { layers.add("<use href='#points' fill='{hex(color)}'/>") }
  if palette.point_stripes is some(color) {
    layers.add("<g clip-path='url(#on-points)'>{stripes_layer(color)}</g>")
  }

  if palette.mask is some(color) {
    layers.add("<use href='#mask' fill='{hex(color)}' filter='url(#soft)'/>")
  }

  """
    <use href="#dog" fill="{hex(palette.fur)}"/>
    <g clip-path="url(#on-dog)">{layers}<use href="#hairs"/><use href="#lighting"/></g>
    <use href="#mouth"/><use href="#nose" fill="{hex(palette.nose)}"/>
    <g fill="{hex(palette.eyes)}"><use href="#eye" x="78" y="80"/><use href="#eye" x="122" y="80"/></g>
    """
}

// Whether a drawing has the group that holds a merle's patches.
pub spec fn has_patches(drawing: Html) -> Bool {
  drawing.text().contains("<g class='merle' fill='")
}

fn stripes_layer(color: Rgb) -> Html { "<use href='#stripes' fill='{hex(color)}' opacity='.8'/>" }

// Patches at full strength, over half-faded ones that fall elsewhere.
fn patches_layer(patches: Patches, seed: u32) -> Html {
  claim has_patches(result)

  color = hex(patches.color)
  faint = shape(at => patch(at, 2 * Int(seed), patches.is_sparse))
  strong = shape(at => patch(at, 2 * Int(seed) + 1, patches.is_sparse))
  "<g class='merle' fill='{color}'><path d='{faint}' opacity='.3'/><path d='{strong}'/></g>"
}

// Each marking is a field that's positive where the marking is.
fn shape(field: fn(Vec2) -> F32) -> Text {
  outline.path_data(outline.around(F32(size), 125, field))
}

// Eyebrows, muzzle, cheeks, and two patches on the chest.
fn points(at: Vec2) -> F32 {
  eyebrows = ovals(at, vec2(17, 64), vec2(6.5, 4.5))
  muzzle = min(ovals(at, vec2(10, 135), vec2(22, 26)), -ovals(at, vec2(0, 100), vec2(13, 18)))
  cheeks = ovals(at, vec2(31, 110), vec2(11, 12))
  chest = ovals(at, vec2(27, 185), vec2(21, 11))
  max(max(eyebrows, muzzle), max(cheeks, chest)) + tufts(at) * 3
}

fn dark_tips(at: Vec2) -> F32 {
  crown = max(ovals(at, vec2(0, 30), vec2(42, 22)), ovals(at, vec2(0, 52), vec2(7, 24)))
  ears = ovals(at, vec2(76, 88), vec2(19, 46))
  shoulders = ovals(at, vec2(66, 176), vec2(20, 36))
  max(crown, max(ears, shoulders)) + tufts(at) * 6
}

fn mask(at: Vec2) -> F32 {
  max(ovals(at, vec2(0, 126), vec2(33, 35)), ovals(at, vec2(19, 86), vec2(12, 15)))
}

// Broken chevrons that slope down toward the middle.
fn stripes(at: Vec2) -> F32 {
  wave = sin((at.y + abs(at.x - middle) * 0.9) * 0.62 + noise(at / 15) * 7)
  wave + (noise(at / 6) - 0.5) * 1.8 + tufts(at) - 0.15
}

// Broad noise places the patches, and finer noise tears their edges.
fn patch(at: Vec2, seed: Int, is_sparse: Bool) -> F32 {
  spot = at + vec2(random(2 * seed), random(2 * seed + 1)) * 2000
  turned = spot.rotate(direction(0.6))  // Hides the noise's square grid.
  level = noise(turned / 21) * 0.5 + noise(spot / 9) * 0.28 + noise(turned / 3.5) * 0.22
  level - if is_sparse { 0.67 } else { 0.55 }
}

const middle: F32 = 100

// Roughly how far a point is inside either of two ovals, which mirror each other across the face.
// `center.x` is measured from the middle.
fn ovals(at: Vec2, center: Vec2, radii: Vec2) -> F32 {
  mirrored = vec2(abs(at.x - middle), at.y)
  (1 - ((mirrored - center) / radii).length()) * min(radii.x, radii.y)
}

// Fine noise from -0.5 to 0.5, which makes an edge look like fur.
fn tufts(at: Vec2) -> F32 { noise(at / vec2(2, 4)) - 0.5 }

// Short strokes that grow away from the nose.
fn hairs(batch: Int) -> Text {
  count = 1100
  var data = ""
  for hair in batch * count..(batch + 1) * count {
    root = vec2(random(3 * hair), random(3 * hair + 1)) * F32(size)
    growth = (root - vec2(middle, 112)).normalize_or_zero()
    is_on_ear = abs(root.x - middle) > 46
    heading = if is_on_ear { vec2(growth.x * 0.3, 1) } else { growth }
    tip = root + heading * (3 + 4 * random(3 * hair + 2))
    data.add("M{outline.point_text(root)} {outline.point_text(tip)}")
  }

  data
}
