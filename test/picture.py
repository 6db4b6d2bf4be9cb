#!/usr/bin/env python3
# Has Chromium draw the picture of all 168 coats, and checks what a reader would see on each card.
# That catches what the source can't show, such as a marking that's clipped away or painted over.
import json
import re

import browser
import coats

coats.run(coats.UNKNOWN, coats.UNKNOWN)

# Small areas of a card, as left, top, width and height.
AREAS = {
    "nose": (112, 126, 8, 2),
    "chest": (81, 193, 16, 8),
    "throat": (112, 198, 8, 10),
    "muzzle": (93, 135, 4, 6),
    "ear": (38, 86, 12, 30),
    "forehead": (86, 46, 60, 22),
    "corner": (10, 10, 20, 20),
    "foot": (4, 300, 224, 22),
}

# The shapes that are painted for each word of a name. The picture is also drawn without each, to
# see what difference it makes.
MARKINGS = {
    "merle": ".merle path:last-child",
    "brindle": "use[href='#stripes']",
    "points": "use[href='#points']",
    "mask": "use[href='#mask']",
}

SCRIPT = """
const svg = document.querySelector("svg"), origin = svg.getBoundingClientRect()
const box = element => {
  const { left, top, right, bottom } = element.getBoundingClientRect()
  return [left - origin.left, top - origin.top, right - origin.left, bottom - origin.top]
}
const draw = image => {
  const canvas = new OffscreenCanvas(image.width, image.height)
  const pen = canvas.getContext("2d", { willReadFrequently: true })
  pen.drawImage(image, 0, 0)
  return pen
}
// How many of a portrait's pixels differ at all, and how many are clearly lighter or darker.
const difference = (pens, x, y) => {
  const [one, other] = pens.map(pen => pen.getImageData(x + 16, y + 12, 200, 200).data)
  let changed = 0, clear = 0
  for (let at = 0; at < one.length; at += 4) {
    const steps = [0, 1, 2].map(channel => one[at + channel] - other[at + channel])
    changed += steps.some(step => step != 0)
    clear += Math.abs(steps[0] + steps[1] + steps[2]) / 3 > 12
  }
  return { changed, clear }
}
onload = () => {
  const [pen, ...without] = [...document.images].map(draw)
  const cards = [...svg.querySelectorAll(".outcome")].map(card => {
    const { e: x, f: y } = card.transform.baseVal[0].matrix
    const pixels = ([left, top, width, height]) =>
      [...pen.getImageData(x + left, y + top, width, height).data]
    return {
      frame: box(card.querySelector("rect")),
      labels: [...card.querySelectorAll("text")].map(text => [text.textContent, box(text)]),
      areas: Object.fromEntries(Object.entries(AREAS).map(([name, area]) => [name, pixels(area)])),
      markings: without.map(other => difference([pen, other], x, y)),
    }
  })
  document.body.textContent = JSON.stringify(cards)
}
"""

picture = open("litter.svg").read()
with open("page.html", "w") as page:
    page.write(f"<body style='visibility: hidden'>{picture}<img src='litter.svg'>")
    for word, shapes in MARKINGS.items():
        with open(f"no-{word}.svg", "w") as variant:
            style = f"<style>.outcome {shapes} {{ display: none }}</style>"
            variant.write(picture.replace("<defs>", style + "<defs>"))
        page.write(f"<img src='no-{word}.svg'>")
    page.write(f"<script>const AREAS = {json.dumps(AREAS)};{SCRIPT}</script>")

cards = browser.answer_of("page.html")
assert len(cards) == 168


def colors(card, area):
    data = card["areas"][area]
    return [data[at:at + 3] for at in range(0, len(data), 4)]


def median(card, area):
    return [sorted(channel)[len(channel) // 2] for channel in zip(*colors(card, area))]


def distance(one, other):
    return max(abs(a - b) for a, b in zip(one, other))


def share(card, area, test):
    return sum(map(test, colors(card, area))) / len(colors(card, area))


def is_tan(color):
    return color[0] > 170 and color[0] > color[1] > color[2] and color[0] - color[2] > 60


def pigment(color):
    red, green, blue = color
    if max(color) < 56:
        return "black"
    if blue > red:
        return "blue"
    return "liver" if red - blue > 45 else "lilac"


def pigment_in(name):
    if "liver" in name or "lilac" in name:
        return "liver" if "liver" in name else "lilac"
    is_blue_merle = "blue" in name and "merle" in name and "hidden" not in name
    return "blue" if "slate" in name or ("blue" in name and not is_blue_merle) else "black"


by_name = {}
for card in cards:
    words = [text for text, _ in card["labels"][1:] if not text.startswith("Health")]
    by_name[" ".join(words)] = card
assert len(by_name) == 168

backdrop = median(cards[0], "corner")
for name, card in by_name.items():
    # The labels are inside the card and below the portrait, and each is below the one before.
    left, top, right, bottom = card["frame"]
    above = top + 212
    for text, box in card["labels"]:
        assert left <= box[0] and box[2] <= right and box[3] <= bottom, (name, text)
        assert above < box[1] + (box[3] - box[1]) / 4, (name, text)
        above = box[3]

    # A double merle has white letters on a red banner, and any other card is blank there.
    red = share(card, "foot", lambda color: color[0] > 150 and max(color[1:]) < 80)
    white = share(card, "foot", lambda color: min(color) > 170)
    assert (red > 0.6 and white > 0.03) if "double" in name else white == 1, name

    # No marking spills off the dog.
    assert all(color == backdrop for color in colors(card, "corner")), name

    assert pigment(median(card, "nose")) == pigment_in(name), name

    # Each marking in the name can be seen, and most of a merle's patches stand out.
    markings = dict(zip(MARKINGS, card["markings"]))
    for word, pixels in markings.items():
        if word in name and "hidden" not in name:
            assert pixels["clear"] > 300, (name, word, pixels)
    assert markings["merle"]["clear"] >= 0.7 * markings["merle"]["changed"], (name, markings)

    if "tan points" in name:
        assert is_tan(median(card, "chest")), name
        assert not is_tan(median(card, "throat")) or "merle" in name, name
    if "brindle points" in name:
        assert 0.1 < share(card, "chest", is_tan) < 0.9, name

    # A sable's ears have dark tips.
    if "sable" in name and "merle" not in name and "brindle" not in name:
        assert sum(median(card, "ear")) < sum(median(card, "throat")) - 60, name

    # A mask darkens the muzzle of the same coat.
    if "mask" in name and "merle" not in name and "brindle" not in name:
        bare = by_name[re.sub(" (with|and) a mask", "", name)]
        assert sum(median(card, "muzzle")) < sum(median(bare, "muzzle")) - 100, name

    # Hidden merle leaves no trace on the fur.
    if "hidden" in name:
        plain = by_name[name.split(" (")[0]]
        pairs = zip(colors(card, "forehead"), colors(plain, "forehead"))
        assert all(distance(one, other) < 8 for one, other in pairs), name

# A solid dog has its pigment's color all over. Its merle has patches of that color, and its double
# merle has fewer.
for solid, merle in [("black", "blue"), ("liver", "liver"), ("blue", "slate"), ("lilac", "lilac")]:
    fur = median(by_name[solid], "chest")
    assert pigment(fur) == solid and distance(median(by_name[solid], "throat"), fur) < 12, solid
    single, double = (
        share(by_name[name], "forehead", lambda color: distance(color, fur) < 30)
        for name in [f"{merle} merle", f"double {merle} merle"]
    )
    assert 0.05 < single < 0.9 and double < single, merle
