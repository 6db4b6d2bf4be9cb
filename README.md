# Shelter Coat Color Predictor

`coats` takes two dogs' coat genotypes, mother first. It lists every coat that a puppy may have, with
its exact chance, and saves an SVG picture with a labeled portrait of each.

    stet build -o tmp/coats
    tmp/coats "E/E B/b D/D ky/ky at/at M/m" "E/E B/B|b D/D ky/ky at/at M/m"

prints

    7/16  43.8%  blue merle with tan points
    7/32  21.9%  black with tan points
    7/32  21.9%  double blue merle with tan points  [Health warning: may be deaf or blind]
    1/16   6.3%  liver merle with tan points
    1/32   3.1%  double liver merle with tan points  [Health warning: may be deaf or blind]
    1/32   3.1%  liver with tan points

    Each puppy's chance of being a double merle is 1/4.
    The alternatives of each either-or are counted as equally likely.

and saves litter.svg, which a browser can show. `--out FILE` gives the picture another name.

## Typing a genotype
Give all six loci, in any order, inside one pair of quotes. Capitals matter.

| Locus | Alleles, most dominant first |
|-|-|
| extension | `Em` mask, `E` normal, `e` recessive red |
| brown | `B` black, `b` liver |
| dilute | `D` full color, `d` dilute |
| dominant black | `KB` solid, `kbr` brindle, `ky` lets agouti show |
| agouti | `Ay` sable, `aw` wolf sable, `at` tan points, `a` recessive black |
| merle | `M` merle, `m` not merle |

Write a pair as `B/b` or `Bb`. If you don't know an allele, keep the slash and put a bar between the
alternatives: `B/B|b` is one `B`, and one that's either `B` or `b`. Anything else is rejected with its
position.

## What's proved, and what's tested
Proved, for any run that finishes:
- The chances of any two parents' outcomes add up to exactly one, and reducing a chance to a
  fraction rounds nothing.
- Parents with no merle allele, even in an either-or, have no merle outcome.
- A puppy is classed as red just when it has two `e` alleles, and is then given no dark markings.
  Brown and dilute decide the pigment of every coat, red or not.
- A puppy is given merle patches just when it has an `M` and isn't red, and the code that draws
  patches doesn't run for a portrait that was given none.
- A puppy is marked for the health warning just when it has two `M` alleles.

Only tested:
- That each chance is the right one and no outcome is missing, against Punnett squares on generated
  parents.
- Reading genotypes, and the positions of mistakes.
- The names, the shades of fur and nose, and that the list and the picture show the right warning
  and markings, on all 168 possible coats.
