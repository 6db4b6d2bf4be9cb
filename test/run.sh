#!/bin/sh
# Runs the built program, $PROGRAM, in an empty folder.
set -eu

# The largest cross has every coat, and its printed fractions add up to exactly one.
unknown='Em|E|e/Em|E|e B|b/B|b D|d/D|d KB|kbr|ky/KB|kbr|ky Ay|aw|at|a/Ay|aw|at|a M|m/M|m'
"$PROGRAM" "$unknown" "$unknown" > list
python3 - <<'PYTHON'
from fractions import Fraction
from xml.etree import ElementTree

rows = open("list").read().split("\n\n")[0].splitlines()
assert len(rows) == 168
assert sum(Fraction(row.split()[0]) for row in rows) == 1
assert sum(Fraction(row.split()[0]) for row in rows if "Health warning" in row) == Fraction(1, 4)

# The picture is well-formed, and its cards say what the list says, in the same order.
cards = ElementTree.parse("litter.svg").findall("*[@class='outcome']")
assert len(cards) == len(rows)
for card, row in zip(cards, rows):
    label = " ".join(card.itertext()).replace("(", "").replace(")", "")
    assert label.split() == row.translate(str.maketrans("", "", "()[]")).split(), row
    has_patches = card.find(".//*[@class='merle']") is not None
    assert has_patches == ("merle" in row and "hidden" not in row), row
PYTHON

code=0
"$PROGRAM" 'E/e B/x' "$unknown" > list 2> error || code=$?
test "$code" = 2
test ! -s list
grep -q "mother's genotype, position 7" error

# A run replaces the picture of that name without asking, even through a link.
black='EE BB DD KBKB aa mm'
ln -s litter.svg link.svg
"$PROGRAM" "$black" "$black" --out link.svg > list
test -L link.svg
test "$(grep -c "class='outcome'" litter.svg)" = 1

# But links to any other name save nothing, whether they lead to a file, no file or a stream.
mkdir links
(
    cd links
    mkdir pics
    echo 'my notes' > notes.txt
    ln -s ../notes.txt pics/up.svg
    ln -s pics/up.svg litter.svg
    ln -s missing.txt missing.svg
    ln -s /dev/stdout stream.svg
    before=$(ls -R)
    for out in '' --out=pics/up.svg "--out=$PWD/litter.svg" --out=missing.svg --out=stream.svg; do
        code=0
        "$PROGRAM" "$black" "$black" ${out:+"$out"} > ../list 2> ../error || code=$?
        test "$code" = 1
        test "$(cat ../list)" = '1/1  100.0%  black'
        grep -q "the picture wasn't saved: .* is a link .*\.svg" ../error
        test "$(cat notes.txt)" = 'my notes'
        test "$(ls -R)" = "$before"
    done
)

# The most work that a command can ask for: twenty puppies, of parents that may be anything.
had='black, red, liver merle, sable, brindle, lilac with tan points, blue sable'
had="$had, $had, black, blue, double blue merle, black, black, black"
for mother in "$unknown" 'looks red'; do
    "$PROGRAM" "$mother" "$unknown" --had "$had" > list
    python3 - <<'PYTHON'
from fractions import Fraction

rows = open("list").read().split("\n\n")[0].splitlines()
chances = [Fraction(row.split()[0]) for row in rows]
assert sum(chances) == 1 and chances == sorted(chances, reverse=True)
assert [row.split()[0] for row in rows] == [str(chance) for chance in chances]
PYTHON
done

# With --top, the largest lists keep their first lines and their notes, and the rest add up.
for puppies in black "$had"; do
    "$PROGRAM" 'looks red' "$unknown" --had "$puppies" > all
    for top in 1 10 160 999; do
        "$PROGRAM" 'looks red' "$unknown" --had "$puppies" --top "$top" > list
        python3 - "$top" <<'PYTHON'
import sys
from fractions import Fraction
from xml.etree import ElementTree

(everything, all_notes), (rows, notes) = (open(f).read().split("\n\n") for f in ["all", "list"])
everything, rows = ([row.split() for row in text.splitlines()] for text in [everything, rows])
assert notes == all_notes and sum(Fraction(row[0]) for row in rows) == 1

least = Fraction(everything[:int(sys.argv[1])][-1][0])
rest = [row for row in everything if Fraction(row[0]) < least]
if len(rest) <= 1:
    assert rows == everything
else:
    assert rows[:-1] + rest == everything and rows[-1][2:4] == [str(len(rest)), "other"]
    assert ("warning:" in rows[-1]) == any("warning:" in row for row in rest)
    if risk := sum(Fraction(row[0]) for row in rest if "warning:" in row):
        tenths = int(risk * 1000 + Fraction(1, 2))
        percent = "<0.1" if risk * 1000 < 1 else f"{tenths // 10}.{tenths % 10}"
        assert f"({percent}% of all puppies)" in " ".join(rows[-1])

cards = ElementTree.parse("litter.svg").findall("*[@class='outcome']")
assert len(cards) == len(rows)
for card, row in zip(cards, rows):
    words = " ".join(row[1:]).translate(str.maketrans("", "", "()[]")).split()
    label = " ".join(card.itertext()).translate(str.maketrans("", "", "()")).split()
    assert label in [words, row[:1] + words], row
    assert (card.find(".//{*}use") is None) == ("other" in row), row
PYTHON
    done
done
