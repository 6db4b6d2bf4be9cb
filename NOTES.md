# Notes

## Open questions about the spec
- **How likely is each side of an either-or?** The spec only says that the outcomes "split
  accordingly". Each alternative counts as equally likely, and independent of the others, so
  `B/B|b` passes on `b` one time in four. The list says so whenever an either-or was typed.
- **Does a recessive red puppy show merle?** The spec says that red "masks other loci", and real
  merle only marks dark pigment. So it's painted plain red, even as a double merle. It's still an
  outcome of its own, named "hidden merle", and a hidden double merle still has the warning.
- **Which alleles are "usual"?** The sixteen in README.md. Rarer ones, such as grizzle, cocoa and
  the lengths of merle, are rejected as unknown.

## Rules that must always hold
1. The chances are exact fractions, and they add up to one.
2. Each chance is the one that Mendel's laws give, and no possible puppy is left off the list.
3. A recessive red puppy is red whatever agouti and dominant black say, and brown and dilute still
   change its nose and shade.
4. Merle patches appear only on a puppy that carries merle.
5. Every double merle has a health warning, in the list and in the picture.
6. A genotype that I mistype is rejected with the position of my mistake, and is never guessed at.
