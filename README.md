# Shelter Coat Color Predictor

`coats` is for shelter staff and breeders who are asked what colors a litter might be. You tell it
what the mother and the father look like, or what their DNA tests say. It lists every coat that a
puppy may have, with its exact chance, and saves a picture with a labeled portrait of each. It also
warns you if a puppy may be a double merle, since those may be deaf or blind.

## Predicting a litter from looks
Build the program once. Then give it the mother and the father, in that order, each in quotes.

    $ stet build -o tmp/coats
    $ tmp/coats "looks lilac with tan points" "looks lilac with tan points"
    64/81  79.0%  lilac with tan points
      1/9  11.1%  creamy red with a lilac nose
     8/81   9.9%  lilac

    Untested alleles start out equally likely, whatever the breed.
    Saved the picture as litter.svg

Each line gives one puppy's chance of having that coat. Open litter.svg in a browser to see them.

After the word `looks` comes a coat's name, as the list prints it, such as "black", "blue merle" or
"sable with a mask". Capitals and extra spaces don't matter. If a name is unknown, the program
points to it and explains how names are made.

Keep these cautions in mind:
- **"Red" always means recessive red.** Some breeds call liver "red". Type such a dog as "liver".
- **A red coat hides merle.** A dog that looks red may have no, one or two copies of merle, unless
  you give its test. Leave out the "(hidden …)" part of a name, since that can't be seen.
- **A look is taken at its word, though faint merle is easily missed.** A dog that you give as
  "sable" is counted as having no merle, so no risk of double merles is shown for it. A plain sable
  is any name with "sable" and without "merle". If a parent is one and its tests don't rule out
  merle, the list and the picture say "Merle is easily missed on a sable. These chances hold only if
  none was missed." They also say so if an earlier puppy is one and some possible coat carries
  merle, hidden or not, whatever `--top` shows. **Merle can be missed on other coats too, and they
  get no such note.**
- **The program knows nothing of breeds.** Each allele (version of a gene) that you don't give
  starts out equally likely, and only the combinations that fit the look are kept. So a black dog is
  taken to carry liver two times in three.

## Showing just the likeliest coats
Looks alone often allow dozens of coats. `--top N` shows the N likeliest, and any that have exactly
the same chance as the last of them.

    $ tmp/coats "looks blue merle" "looks blue merle" --top 2
    410/1323  31.0%  blue merle
    205/1323  15.5%  black
    205/1323  15.5%  double blue merle  [Health warning: may be deaf or blind]
    503/1323  38.0%  165 other coats, including 55 double merles (9.5% of all puppies)  [Health warning: may be deaf or blind]

    Each puppy's chance of being a double merle is 1/4.
    Untested alleles start out equally likely, whatever the breed.
    Saved the picture as litter.svg

The last line adds up the rest, and its warning is for just the double merles among them. If only
one coat would be left, it's shown too. The notes under the list are always about the whole litter.
The picture has a card for each line, and the one for the rest has no portrait.

N is a whole number from 1 to 999, in digits. If you repeat `--top`, each N must be good, and the
last is used.

## Giving DNA tests
A dog has two alleles at each of six places, called loci. Together they're its genotype.

| Locus | Alleles, most dominant first |
|-|-|
| extension | `Em` mask, `E` normal, `e` recessive red |
| brown | `B` black, `b` liver |
| dilute | `D` full color, `d` dilute |
| dominant black | `KB` solid, `kbr` brindle, `ky` lets agouti show |
| agouti | `Ay` sable, `aw` wolf sable, `at` tan points, `a` recessive black |
| merle | `M` merle, `m` not merle |

To give a parent by its genotype, type all six loci in any order, inside one pair of quotes.

    $ tmp/coats "E/E B/b D/D ky/ky at/at M/m" "E/E B/B|b D/D ky/ky at/at M/m"
    7/16  43.8%  blue merle with tan points
    7/32  21.9%  black with tan points
    7/32  21.9%  double blue merle with tan points  [Health warning: may be deaf or blind]
    1/16   6.3%  liver merle with tan points
    1/32   3.1%  double liver merle with tan points  [Health warning: may be deaf or blind]
    1/32   3.1%  liver with tan points

    Each puppy's chance of being a double merle is 1/4.
    The alternatives of each either-or are counted as equally likely.
    Saved the picture as litter.svg

Write a pair as `B/b` or `Bb`. Here capitals matter. If you don't know an allele, keep the slash and
put a bar between the alternatives. So `B/B|b` is one `B`, and one that's either `B` or `b`.
Anything else is refused with its position, including any other allele, such as grizzle, cocoa or a
length of merle.

If you have just some tests, put one to six loci after a look and a semicolon, as in the next
example. Tests that can't fit the look are refused.

## Giving earlier puppies
Puppies that these same two parents have had say something about what they carry. Name them after
`--had`, with commas between, and the list gives the chances for the next puppy.

    $ tmp/coats "looks black; E/E KB/KB" "looks liver" --had "black, black, liver"
    401/856  46.8%  black
    401/856  46.8%  liver
     27/856   3.2%  blue
     27/856   3.2%  lilac

    Untested alleles start out equally likely, whatever the breed.
    Saved the picture as litter.svg

**Give whole litters, since picking unusual puppies skews the chances.** You may give up to 20
puppies in all. `--had` may be repeated, and works with genotypes too. Puppies that the parents
couldn't have had are refused.

## Saving the picture
`--out FILE` gives the picture another name. The picture is an SVG, so its name must end in `.svg`,
in any mix of capitals, and any other is refused.

**A run replaces the picture of that name without asking,** even through a link. But if the name
leads, through one link or several, to one that doesn't end in `.svg`, the picture can't be saved.
Whenever it can't be saved, the list is still printed, no file is made or changed, and the exit code
is 1.

## What's proved, and what's only tested
The compiler proves these for every run that finishes. The proofs don't rule out a crash.

- **A genotype is never guessed at.** A valid one is read as just the alleles that you typed. Any
  other is refused at its first mistake, unless it starts with the word `looks`.
- **Impossible families are refused.** A parent is only accepted if some genotype fits both its look
  and its tests. Once they're read, earlier puppies are refused just when no such parents could have
  had them all.
- **The chances are right.** Each is the one that Mendel's laws give for the parents and puppies
  that were read, and they add up to exactly one. Every possible coat is listed once, the likeliest
  first, and no other is. `--top` loses no coat and changes no chance.
- **Coats follow the order of dominance above.** A puppy is red just when it has two `e` alleles,
  and brown and dilute decide the pigment of every coat. Merle patches are painted just on a coat
  that has an `M` and isn't red.
- **No double merle goes without its warning,** in the list or the picture, even among the rest. If
  both parents may have `M`, there's a warning, whatever puppies they've had. This doesn't cover
  faint merle, since a look that's neither red nor merle counts as having no `M`.
- **Only a test can clear a red dog of merle.** Its chance of hiding merle is exact, and neither its
  mate nor its puppies can make that zero.
- **Only the picture is saved, and only under a name that ends in `.svg`** once links are followed.
  This doesn't cover a link that another program makes at that name in the moment before the save. A
  command that's refused, with exit code 2, lists nothing and changes no file.

The proofs take the rules in src/rules/, the table of alleles and the order of dominance
(`by_dominance` in src/coat.stet) as given. As a check on those, litters are also tested against
Punnett squares, and against a slow model that tries each pair of parents in turn.

The rest is only tested:
- Tests check how the options, the looks and the puppies' names are read, including the limit of 20,
  and that each DNA test and each puppy that you typed is then counted.
- They check all the wording: the coats' names, the chances as they're printed, the order of ties,
  the notes, the picture's captions, and the messages that refuse a command. That includes the total
  chance of a double merle, in its note and among the rest, and which parent a note is about.
- They check that links are followed, and that the file gets the name that you gave and holds the
  picture.
- They check how the picture looks, since the proofs stop at its SVG source. That covers the colors,
  markings and labels of all 168 coats, and that long captions fit. The tests that draw it are
  skipped on a machine that has no Chromium.

`stet prove --list-claims` lists all that's proved, and `stet test --scripts` runs the tests.
