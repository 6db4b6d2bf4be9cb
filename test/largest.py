#!/usr/bin/env python3
# Runs the largest commands, and checks each list's sums, and its lines against its cards.
from fractions import Fraction
from xml.etree import ElementTree

import coats
from coats import UNKNOWN

SEVEN = "black, red, liver merle, sable, brindle, lilac with tan points, blue sable"
TWENTY = f"{SEVEN}, {SEVEN}, black, blue, double blue merle, black, black, black"

# As many characters of a fraction and its percentage as fit across a card.
ODDS_WIDTH = 23


def total(rows):
    return sum(row.chance for row in rows)


def double_merles(rows):
    return [row for row in rows if row.has_warning]


def check_cards(rows):
    """The picture is well-formed, and its cards say what the list says, in the same order."""
    cards = ElementTree.parse("litter.svg").findall("*[@class='outcome']")
    assert len(cards) == len(rows)
    for card, row in zip(cards, rows):
        both = f"{row.fraction} ({row.percent})"
        odds = both if len(both) <= ODDS_WIDTH else row.percent
        warning = coats.WARNING if row.has_warning else ""
        assert " ".join(card.itertext()).split() == f"{odds} {row.name} {warning}".split(), row

        is_coat = "other coats" not in row.name
        has_portrait = card.find(".//{*}use") is not None
        has_patches = card.find(".//*[@class='merle']") is not None
        assert has_portrait == is_coat, row
        assert has_patches == (is_coat and "merle" in row.name and "hidden" not in row.name), row


def checked_run(*arguments):
    rows, notes = coats.run(*arguments)
    assert total(rows) == 1
    assert all(row.fraction == f"{row.chance.numerator}/{row.chance.denominator}" for row in rows)
    check_cards(rows)
    return rows, notes


def check_rest(row, rest):
    assert row.name.startswith(f"{len(rest)} other ")
    assert row.has_warning == bool(double_merles(rest))
    if risk := total(double_merles(rest)):
        tenths = int(risk * 1000 + Fraction(1, 2))
        percent = "<0.1" if risk * 1000 < 1 else f"{tenths // 10}.{tenths % 10}"
        assert f"({percent}% of all puppies)" in row.name


# The largest cross has every coat.
rows, _ = checked_run(UNKNOWN, UNKNOWN)
assert len(rows) == 168 and total(double_merles(rows)) == Fraction(1, 4)

# The most work that a command can ask for: twenty puppies, of parents that may be anything.
for mother in [UNKNOWN, "looks red"]:
    rows, _ = checked_run(mother, UNKNOWN, "--had", TWENTY)
    chances = [row.chance for row in rows]
    assert chances == sorted(chances, reverse=True)

# With --top, the largest lists keep their first lines and their notes, and the rest add up.
for had in ["black", TWENTY]:
    family = ["looks red", UNKNOWN, "--had", had]
    everything, all_notes = checked_run(*family)
    for top in [1, 10, 160, 999]:
        rows, notes = checked_run(*family, "--top", str(top))
        assert notes == all_notes

        least = everything[:top][-1].chance
        rest = [row for row in everything if row.chance < least]
        if len(rest) <= 1:
            assert rows == everything
        else:
            assert rows[:-1] + rest == everything
            check_rest(rows[-1], rest)
