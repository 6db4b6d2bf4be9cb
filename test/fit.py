#!/usr/bin/env python3
# Has Chromium lay out pictures with long captions and fractions, and checks that none is cut off.
import browser
import coats

LONGEST = "double lilac wolf sable brindle merle with a mask"
TESTS = "Em/Em b/b d/d kbr|KB|ky/kbr aw/aw M/M"
COMMANDS = [
    # One card, so the sheet is as narrow as it gets.
    [f"looks {LONGEST}; {TESTS}"] * 2 + ["--had", ", ".join([LONGEST] * 20)],
    ["looks red", "looks black", "--had", ", ".join(["black", "red", "blue merle", "sable"] * 5)],
    ["looks red; Bb", "looks black", "--had", "black, black, liver"],
    ["looks black; EE KBKB", "looks lilac; EE KBKB", "--had", ", ".join(["black"] * 9)],
    # The card for the rest, with about the most words that it can have.
    ["looks red", "looks blue merle", "--had", "blue merle", "--top", "1"],
    ["looks blue merle", "looks blue merle", "--had", "blue merle", "--top", "1"],
    ["looks red", "looks blue merle", "--had", ", ".join(["black", "sable"] * 10), "--top", "1"],
]

SCRIPT = """
const box = element => element.getBoundingClientRect().toJSON()
const label = text => ({ text: text.textContent, ...box(text) })
document.body.textContent = JSON.stringify([...document.querySelectorAll("svg")].map(svg => ({
  sheet: box(svg),
  captions: [...svg.querySelectorAll(":scope > text")].slice(1).map(label),
  cards: [...svg.querySelectorAll(".outcome")].map(card => ({
    frame: box(card.querySelector("rect")),
    labels: [...card.querySelectorAll("text")].map(label),
  })),
})))
"""

lists = []
with open("fit.html", "w") as page:
    # This is about the widest font that a reader may have as sans-serif.
    page.write("<style>svg { font-family: 'DejaVu Sans', sans-serif }</style><body>")
    for command in COMMANDS:
        lists.append(coats.run(*command))
        page.write(open("litter.svg").read())
    page.write(f"<script>{SCRIPT}</script>")

pictures = browser.answer_of("fit.html")
assert len(pictures) == len(COMMANDS)


def is_across(label, area):
    return area["left"] < label["left"] and label["right"] < area["right"]


has_fraction = set()
for (mother, father, _, had, *_), (rows, notes), picture in zip(COMMANDS, lists, pictures):
    captions = [f"Mother: {mother}", f"Father: {father}", f"Earlier puppies: {had}", *notes]
    words = " ".join(caption["text"] for caption in picture["captions"])
    assert words.replace("/", "") == " ".join(captions).replace("/", ""), words
    for caption in picture["captions"]:
        assert is_across(caption, picture["sheet"]), caption
        assert caption["bottom"] < picture["cards"][0]["frame"]["top"], caption

    assert len(picture["cards"]) == len(rows)
    for card, row in zip(picture["cards"], rows):
        odds = card["labels"][0]["text"]
        assert odds in [f"{row.fraction} ({row.percent})", row.percent], row
        assert all(is_across(label, card["frame"]) for label in card["labels"]), row
        middles = [(label["top"] + label["bottom"]) / 2 for label in card["labels"]]
        assert all(label["bottom"] < below for label, below in zip(card["labels"], middles[1:])), row
        has_fraction.add("/" in odds)

assert has_fraction == {True, False}
