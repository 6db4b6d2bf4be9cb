# Notes

## Open questions about the spec
None.

## Rules that must always hold
1. The chances are exact fractions, and they add up to one.
2. Each chance is the one that Mendel's laws give, and no possible puppy is left off the list.
3. A recessive red puppy is red whatever agouti and dominant black say, and brown and dilute still
   change its nose and shade.
4. Merle patches appear only on a puppy that carries merle.
5. Every double merle has a health warning, in the list and in the picture.
6. A genotype that I mistype is rejected with the position of my mistake, and is never guessed at.
7. A card shows the colors and markings that its name speaks of, and nothing covers its name or its
   warning.
8. The picture is only ever saved under a name that ends in `.svg`, and a refused command changes no
   file.

## Other rules that a user would notice
- The alternatives of an either-or are equally likely, and independent of any other's, so `B/B|b`
  passes on `b` one time in four. The list says so whenever an either-or was typed.
- A recessive red hides merle and is painted plain, even as a double merle. It's still an outcome of
  its own, named "hidden merle", and a hidden double merle keeps its warning.
- There are sixteen alleles, which README.md lists. Any other, such as grizzle, cocoa or a length of
  merle, is rejected as unknown.
- A run replaces the SVG of that name without asking. If the name is a link, the file that it leads
  to is replaced, whatever that file is called.
- Puppies with the same coat and the same number of merle alleles are one outcome, whatever else
  they carry. Outcomes are listed likeliest first, and ties by name.
- "Blue merle" is a black dog with merle, as breeders use it, so a dilute one is a "slate merle".
  "Red" always means recessive red, and never liver.
- Brindle and a mask are only named and painted where there's tan fur for them to show on.
- A percentage is rounded to a tenth, and one below that is shown as "<0.1%".
- Loci may be separated by commas as well as spaces. An either-or may have more than two
  alternatives, but can't repeat one.
- A position counts characters from 1 within that parent's genotype. A missing locus is reported
  just past the end, and a bad pair with no slash, such as `Bx`, at its start.
- The first mistake in each parent is reported, with exit code 2, and nothing is listed or saved.
- An argument looks like an option if it's two dashes, a letter, and then only letters and dashes up
  to its end or an `=`. A letter may be of any alphabet. If it isn't one of the options, the first
  such is named as unknown, with exit code 2, even beside `--help`. That doesn't apply after `--`, or
  to the file of `--out` or `-o`.
- An option is suggested if, leaving aside capitals and dashes, it's one slip from what was typed, or
  either begins the other.
- Any other argument that starts with a dash is read as a genotype, unless it's one of the options.
  So `-o` needs a space before its file.
- A picture's name that doesn't end in `.svg` is a wrong command line, with exit code 2, and the
  ending is never added. If `--out` is repeated, each name must have it, and the last is used.
- If the picture can't be saved, the list is still printed, any earlier picture is left as it was,
  and the exit code is 1. If the list can't be printed, no picture is saved.
- A portrait is an illustration: every patched merle has blue eyes, and a coat always gets the same
  patches. Merle fades the fur, but not the points, their stripes or a mask. A merle's other stripes
  and its tips are a faded shade of its own pigment, partway to the color of its fur.
