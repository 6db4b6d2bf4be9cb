# Reviews

## 2027-01-07, after `--top`
One small bug, in an error message. No wrong chance, lost warning or crash was found.

### What was tried
- 1,500 random families against a model written apart from the program, with looks, tests,
  either-ors, up to 20 puppies and `--top`. Every list and note matched byte for byte, as did the
  cards' words and which cards have patches. The 94 impossible families were refused at the right
  puppy.
- Each of the 160 looks, as both parents and as a puppy, against the same model.
- Odd values and places for `--top`, mistyped options, malformed genotypes and names, text that isn't
  UTF-8, and arguments of 120 KB.
- Saving to a folder, a missing folder, links and a loop of links, six runs saving to one name at
  once, and a full or closed standard output.
- Four pictures in Chromium, three of them with a card for the rest.
- The heaviest commands, with 20 puppies and nothing known of the parents, which take about 0.5 s.

### Bugs
1. **`-top 3` is told that its number is wrong.** This is minor, since the command is rightly refused.
   - Input: `coats "looks black" "looks black" -top 3`, or `-top=3`.
   - Right answer: a message about the missing dash, since 3 is a good N. `-had black` gets "--had
     needs two dashes", and `-out` and `-help` get the like. NOTES.md says that such an argument is
     read as a genotype, which isn't what any of the four does.
   - What it did: exit code 2, with "coats: --top: N must be a whole number from 1 to 999 (see
     --help)". No other number helps, and nothing says what to change.

### For the owner to decide
README.md or NOTES.md names each of these, but each could hurt a user.
1. **Faint merle gets no caution in the output.** `"looks sable" "looks blue merle"` lists no double
   merle. If that sable is a faint merle, the chance is 1/4. README.md says so, but the list, the
   picture and the help don't. Giving the test, as in `"looks sable; M/m"`, is refused with "these
   tests can't fit a dog of that look", and no hint to type "sable merle". Someone who then drops the
   test gets the list with no warning.
2. **A link lets the picture replace a file that isn't an SVG.** With `l.svg` a link to `notes.txt`,
   `-o l.svg` replaced the notes without asking, and said "Saved the picture as l.svg".
3. **The warning for the rest stands beside the chance of all of them.** With
   `"looks red" "looks blue merle" --top 1` and 20 black puppies, the last line and card have 50.2%
   and "may be deaf or blind". The chance of a double merle is 1/2097156, which only a note gives. An
   adopter could take it for one in two. This bears on the open question in NOTES.md.
4. **"Red" is always recessive red, and only NOTES.md says so.** Some breeds call liver "red". Two
   such dogs typed as `"looks red"` get only red puppies, with a 1/4 chance of a double merle. Typed
   as `"looks liver"`, they get 69.7% liver and no merle.
