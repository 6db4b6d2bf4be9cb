# Notes

## Rules that must always hold
1. The chances are exact fractions, and those on the lines add up to exactly one. `--top` changes no
   coat's chance.
2. Each chance is the one that Mendel's laws give. Every pair of dogs that fits all that I typed
   counts, by its exact weight, and no other pair does. A coat is listed just when such a pair can
   have it, and is then either shown or counted among the rest, never both.
3. A recessive red puppy is red whatever agouti and dominant black say, and brown and dilute still
   change its nose and shade.
4. Merle patches appear only on a puppy that carries merle.
5. Every double merle has a health warning, in the list and in the picture. If it's counted among
   the rest, their line and their card have the warning, with the chance of just the double merles
   among them.
6. A genotype that I mistype is rejected with the position of my mistake, and is never guessed at.
7. A coat's card shows the colors and markings that its name speaks of, and nothing covers any
   card's name or its warning.
8. The picture is only ever saved under a name that ends in `.svg`, even through a link, and a
   refused command changes no file.
9. A red dog is never taken to be free of merle because of its looks or its puppies. Only its typed
   alleles can clear it.

## Other rules that a user would notice
- The alternatives of an either-or are equally likely, and independent of any other's, so `B/B|b`
  passes on `b` one time in four. The list says so whenever an either-or was typed.
- A recessive red hides merle and is painted plain, even as a double merle. It's still an outcome of
  its own, named "hidden merle", and a hidden double merle keeps its warning.
- Of a chain of links, only the name that was given and the one at the end need to end in `.svg`. A
  link that can't be followed, such as a loop or one to standard output, saves nothing.
- Puppies with the same coat and the same number of merle alleles are one outcome, whatever else
  they carry. Outcomes with the same chance are listed by name.
- "Blue merle" is a black dog with merle, as breeders use it, so a dilute one is a "slate merle".
- Brindle and a mask are only named and painted where there's tan fur for them to show on.
- A percentage is rounded to a tenth, and one below that is shown as "<0.1%". One above 99.9% that
  isn't certain is shown as ">99.9%". The list's fractions are whole, however long.
- The notes come in this order, each only where it applies: double merles, the mother's chance of
  hiding merle, the father's, merle that's missed on a sable, either-ors, and untested alleles. The
  chance of hiding merle is only for a parent that's given as looking red. It's the chance of having
  an `M`, given all that was typed, and is left out at zero.
- A parent is read as a look if its first letters and digits are just `looks`, in any capitals. In a
  look or a puppy's name, tabs and line breaks count as spaces.
- Loci may be separated by commas as well as spaces. An either-or may have more than two
  alternatives, but can't repeat one.
- A position counts characters from 1 within that parent's text, or that `--had`'s. A missing locus
  is reported just past the end, and so is a semicolon with no loci. A bad pair with no slash, such
  as `Bx`, is reported at its start.
- An unknown or missing name is reported where it starts, past any spaces. So that's 7 for
  "looks chocolate", and 6, just past the end, for "looks". An empty `--had` has a missing name, and
  so does a comma with none before or after it. A missing name gets the guide to names too.
- Tests that can't fit the look are reported at the semicolon, if they have no mistake of their own.
  If they require an `M`, and the look is neither red nor merle, a line under the caret adds that
  the look needs "merle", however faint that is. An `M` that's only in an either-or isn't required.
- The first mistake in each parent, and the first among the puppies, is reported, with exit code 2,
  and nothing is listed or saved. A 21st puppy is such a mistake. If there's none, but no pair that
  fits could have had all the puppies, the first that can't go with those before it is refused in
  the same way, by its name, its number and its position.
- An argument that starts with a dash is read as a genotype, as `-top3` and `-tpo` are, unless it's
  one of the options, `-h`, or one of these mistakes, which exit with 2. Nothing is such a mistake
  after `--`, or as an option's value, and only the first kind is after `--help` or `-h`.
  - Two dashes, a letter of any alphabet, and then only letters and dashes up to the end or an `=`,
    are an unknown option, and the first is named. An option is suggested if, leaving aside capitals
    and dashes, it's one slip from what was typed, or either begins the other.
  - `-top`, `-had` and `-out`, alone or with `=` and any value, and `-help` alone, are told that the
    option needs two dashes.
  - Anything else that starts with `-o`, such as `-orex.svg` or `-o=rex.svg`, is told that `-o`
    needs a space before its file. `-o =rex.svg` saves as "=rex.svg".
- A picture's name that doesn't end in `.svg` is a wrong command line, with exit code 2, and the
  ending is never added. If `--out` is repeated, each name must have it, and the last is used.
- The number of `--top` may have leading zeros, but no sign or spaces. A missing number is refused
  with the range too, and so is an option or a parent in its place.
- If the list can't be printed, no picture is saved.
- The picture's captions give each parent's look and tests, the earlier puppies as they were
  ordered, and the notes. A long caption goes on to more lines. A card whose fraction is too long
  for it has just the percentage.
- A portrait is an illustration: every patched merle has blue eyes, and a coat always gets the same
  patches. Merle fades the fur, but not the points, their stripes or a mask. A merle's other stripes
  and its tips are a faded shade of its own pigment, partway to the color of its fur.
