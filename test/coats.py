# Runs the built program, $PROGRAM, and reads the list that it prints.
import os
import subprocess
from collections import namedtuple
from fractions import Fraction

# A dog that may have any allele, so two of them can have all 168 coats.
UNKNOWN = "Em|E|e/Em|E|e B|b/B|b D|d/D|d KB|kbr|ky/KB|kbr|ky Ay|aw|at|a/Ay|aw|at|a M|m/M|m"

WARNING = "Health warning: may be deaf or blind"

# A line of the list. `fraction` and `percent` are as they were printed.
Row = namedtuple("Row", "chance fraction percent name has_warning")


def read_row(line):
    fraction, percent, words = line.split(maxsplit=2)
    name = words.removesuffix(f"  [{WARNING}]")
    return Row(Fraction(fraction), fraction, percent, name, has_warning=name != words)


def run(*arguments):
    """Returns the rows and the notes. The picture is left in litter.svg."""
    command = [os.environ["PROGRAM"], *arguments]
    printed = subprocess.run(command, check=True, stdout=subprocess.PIPE, text=True).stdout
    rows, notes = printed.split("\n\n")
    return [read_row(line) for line in rows.splitlines()], notes.splitlines()
