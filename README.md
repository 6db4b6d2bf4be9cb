# Shelter Coat Color Predictor

`coats` takes two dogs' coat genotypes or looks, mother first. It lists every coat that a puppy may
have, with its exact chance, and saves an SVG picture with a labeled portrait of each.

    stet build -o tmp/coats
    tmp/coats "E/E B/b D/D ky/ky at/at M/m" "E/E B/B|b D/D ky/ky at/at M/m"

prints

    7/16  43.8%  blue merle with tan points
    7/32  21.9%  black with tan points
    7/32  21.9%  double blue merle with tan points  [Health warning: may be deaf or blind]
    1/16   6.3%  liver merle with tan points
    1/32   3.1%  double liver merle with tan points  [Health warning: may be deaf or blind]
    1/32   3.1%  liver with tan points

    Each puppy's chance of being a double merle is 1/4.
    The alternatives of each either-or are counted as equally likely.

and saves litter.svg, which a browser can show. `--out FILE` gives the picture another name.

The picture is an SVG, so its name must end in `.svg`, in any mix of capitals. Any other is refused.
A run replaces the SVG of that name without asking, even through a link. But if the name leads,
through one link or several, to one that doesn't end in `.svg`, the picture can't be saved. The list
is still printed, no file is made or changed, and the exit code is 1.

## Typing a genotype
Give all six loci, in any order, inside one pair of quotes. Capitals matter.

| Locus | Alleles, most dominant first |
|-|-|
| extension | `Em` mask, `E` normal, `e` recessive red |
| brown | `B` black, `b` liver |
| dilute | `D` full color, `d` dilute |
| dominant black | `KB` solid, `kbr` brindle, `ky` lets agouti show |
| agouti | `Ay` sable, `aw` wolf sable, `at` tan points, `a` recessive black |
| merle | `M` merle, `m` not merle |

Write a pair as `B/b` or `Bb`. If you don't know an allele, keep the slash and put a bar between the
alternatives: `B/B|b` is one `B`, and one that's either `B` or `b`. Anything else is rejected with its
position.

## Looks and earlier puppies
    tmp/coats "looks red; B/b" "looks black" --had "black, black, liver"

Either parent may be the word `looks` and a coat's name, as the list prints it. Capitals and extra
spaces in these don't matter. A semicolon and one to six tested loci may follow, typed as above.
Hidden merle can't be seen, so no name has a "(hidden …)" part, and a red fits a dog with no, one or
two `M`. An unknown name is rejected with its position, and a guide to how names are made.

**A look is taken at its word, though faint merle is easily missed.** A dog that's given as "sable"
is counted as having no merle, so no risk of double merles is shown for it. A plain sable is any name
with "sable" and without "merle". The list and the picture have the note

    Merle is easily missed on a sable. These chances hold only if none was missed.

if a parent looks plain sable and its typed alleles don't rule out `M`, or if an earlier puppy is a
plain sable and some possible coat carries merle, hidden or not, whatever `--top` shows. **Merle can
be missed on other coats too, and they get no note.**

`--had` gives up to 20 puppies of these same two parents, by those names, with commas between. It may
be repeated, and works with plain genotypes too. **Give whole litters, since picking unusual puppies
skews the chances.**

Each allele of a locus that isn't typed starts as an either-or of all that locus's alleles, whatever
the breed. Only the genotypes that fit the look are kept, so a black dog is `B/b` two times in three.
Each pair of genotypes is then weighed by its chance of having had the puppies, and the list gives
the chances for the next puppy. Tests that can't fit the look are refused, and so are puppies that no
such pair could have had.

## Just the likeliest coats
    tmp/coats "looks black" "looks black" --top 2

begins

    820/1323  62.0%  black
    205/2646   7.7%  blue
    205/2646   7.7%  liver
    298/1323  22.5%  53 other coats

`--top N` shows the N likeliest coats, and any with exactly the same chance as the Nth. The last line
has the total chance and the count of the rest. If that would be one coat or none, all are shown. The
notes are about the whole litter, as without `--top`. The picture has a card for each line, and the
one for the rest has no portrait.

If the rest include double merles, their line and their card say how many, give the total chance of
just those, and have the warning:

    5/8  62.5%  5 other coats, including 2 double merles (25.0% of all puppies)  [Health warning: may be deaf or blind]

N is a whole number from 1 to 999, in digits. If `--top` is repeated, each N must be good, and the
last is used.

## What's proved, and what's tested
The proofs cover any run that finishes. They don't rule out a crash.

### Reading a genotype
Proved:
- An accepted genotype is read as just the alleles that were typed, with each locus given once.
- A valid genotype is never rejected, or taken for a look. Given two, and no `--had`, on a command
  line that's accepted, the command succeeds unless printing or saving fails, or the picture's name
  can't be followed to one that ends in `.svg`.
- Unless the text starts with the word `looks`, a rejection has the position of the first mistake,
  and the kind of mistake that's there. A bad pair with no slash, such as `Bx`, counts as one unknown
  allele.
- Nothing is listed or saved unless both parents and all the puppies were accepted.

The proofs take the table of alleles and their symbols as given. That table is only tested, and so
is printing a rejection, with its message and the caret under the mistake.

### Reading looks and puppies
Proved:
- A parent is only accepted if some genotype fits it, and a family only if some pair of genotypes
  does. Tests are found to fit a look just when some genotype fits both.
- Once they're read, earlier puppies are refused just when no pair of genotypes that fits the parents
  could have had them all. The puppy that's picked out is the first that can't go with those before
  it.
- A red's name, for a parent or a puppy, is read as saying nothing about merle.

These are only tested: finding the word `looks`, the names, the semicolon and the commas; that each
of the 160 names gives its own look, and no other name is accepted; the limit of 20; and the
positions and messages of these refusals. The loci after a semicolon are read by the same proved code
as a genotype, but it's only tested that they, and all the puppies, are then kept for the litter.

### The command line
Proved:
- The picture is only ever saved under a name that ends in `.svg`, once any links have been followed,
  and nothing else is saved. This doesn't cover a link that another program makes at that name in
  the moment before the save.
- A command that's refused, with exit code 2, lists nothing and changes no file.
- The search for mistyped options never refuses a valid genotype, `--out`, `-o`, `--had`, `--top`
  or `--help`.

These are only tested:
- That the picture gets the name that you gave, and that a wrong name is refused with its message.
- Following links, and the message and exit code when they lead elsewhere.
- That a mistyped option is named, with the one that's close, and is told from a mistyped genotype
  that starts with two dashes.
- That a file that's joined to `-o`, with or without `=`, is refused, and that an option with one
  dash is told that it needs two.
- Reading the N of `--top`: its digits, its range, its refusal, and that the last is used.

### The litter
Proved:
- Each coat's chance is the one that Mendel's laws give, with an either-or shared evenly. Every pair
  of genotypes that fits the looks and tests counts, by its exact chance of having had the earlier
  puppies, and no other pair does. The chances add up to exactly one, and reducing one to a fraction
  rounds nothing.
- A coat is an outcome just when such a pair can have it, and only once. The likeliest come first.
- A puppy's coat follows the order of dominance above. It's red just when it has two `e` alleles,
  and is then given no dark markings. Brown and dilute decide the pigment of every coat, red or not.
- A puppy counts as a double merle, which needs the warning, just when it has two `M` alleles.
- Two `e/e` parents have only red puppies, and two `M/M` parents have only double merles.
- If both parents may have `M`, even in an either-or or under a red coat, some outcome is a double
  merle, whatever puppies they've had. This doesn't cover faint merle: a look that is neither red nor
  merle counts as having no `M`.
- If the typed alleles of both parents rule out `M`, no outcome is a merle.
- For a parent that's given as looking red, the chance of hiding merle is exact. Only its typed
  alleles can make that zero, and its mate and its puppies can't.

The laws and the weights are written out in src/rules/mendel.stet, and dominance in `by_dominance` in
src/coat.stet. As a check on both, crosses are also tested against Punnett squares, and families
against a model that tries each pair in turn.

### The likeliest coats
A row is what a line and a card are made from: one coat, or the rest. Proved, with any N or none:
- The coats that are shown keep their order and their chances. The rest come last, with the sum of
  theirs, and the rows' chances add up to exactly one.
- Each possible coat is either shown or among the rest, and only once. No other coat is either.
- The N likeliest coats are shown, with any that tie with the Nth, and the others are the rest. If
  that leaves fewer than two, or there's no `--top`, every coat is shown.
- If both parents may have `M`, some row has a double merle, and so the warning, however small N is.

### The list and the picture
Proved:
- The list and the picture are made from the rows for the parents, puppies and N that were read.
- Each row has a printed line with its name, and a card.
- A line ends with the warning just when it's for a double merle, or for the rest when they include
  one. That row's card has the warning too.
- The places that the cards are given don't overlap, are on the sheet, and are below the captions.
- Merle patches are painted on a card just when it's for one coat that has an `M` and isn't red.
  Their shapes are only tested.

The picture's proofs stop at its markup, before that's turned into a file. These are only tested:
- That each line and card shows its own row's chance, as a fraction and a percentage, and that each
  card shows its name.
- The order of ties, and the notes and captions. That includes the total chance of a double merle,
  which parent a note on hidden merle is given to, and when there's the note on sables.
- The words for the rest, with their counts and the percentage of their double merles, and that
  their card has no portrait.
- The names and the colors, on all 168 possible coats, and that a card with no double merle has no
  warning.
- That each dark marking is clearly darker than what it's painted on, and that a merle's stripes and
  tips are a faded shade of its own pigment.
- That the saved file holds the picture, that each shape it refers to exists, and that the sheet and
  the cards are drawn at the sizes that the places assume.
- What a reader sees. test/picture.py has Chromium draw all 168 cards, and looks at their noses,
  markings, labels and warnings. It draws them again without each marking, to check that every one
  that a card names can be seen. test/fit.py has it lay out long captions and fractions, and checks
  that none is cut off. Both are skipped on a machine that has no Chromium.
