# Reviews

## 2027-01-07, after `--top`
One small bug, in an error message. No wrong chance, lost warning or crash was found.

### What was tried
- 1,500 random families against a model written apart from the program, with looks, tests,
  either-ors, up to 20 puppies and `--top`. Every list and note matched byte for byte, as did the
  cards' words and which cards have patches. The 94 impossible families were refused at the right
  puppy.
- Each of the 160 looks, as both parents and as a puppy, against the same model.
- Odd values and places for `--top`, mistyped options, malformed genotypes and names, text that isn't
  UTF-8, and arguments of 120 KB.
- Saving to a folder, a missing folder, links and a loop of links, six runs saving to one name at
  once, and a full or closed standard output.
- Four pictures in Chromium, three of them with a card for the rest.
- The heaviest commands, with 20 puppies and nothing known of the parents, which take about 0.5 s.

### Bugs
1. **`-top 3` is told that its number is wrong.** This is minor, since the command is rightly refused.
   - Input: `coats "looks black" "looks black" -top 3`, or `-top=3`.
   - Right answer: a message about the missing dash, since 3 is a good N. `-had black` gets "--had
     needs two dashes", and `-out` and `-help` get the like. NOTES.md says that such an argument is
     read as a genotype, which isn't what any of the four does.
   - What it did: exit code 2, with "coats: --top: N must be a whole number from 1 to 999 (see
     --help)". No other number helps, and nothing says what to change.

### For the owner to decide
README.md or NOTES.md names each of these, but each could hurt a user.
1. **Faint merle gets no caution in the output.** `"looks sable" "looks blue merle"` lists no double
   merle. If that sable is a faint merle, the chance is 1/4. README.md says so, but the list, the
   picture and the help don't. Giving the test, as in `"looks sable; M/m"`, is refused with "these
   tests can't fit a dog of that look", and no hint to type "sable merle". Someone who then drops the
   test gets the list with no warning.
2. **A link lets the picture replace a file that isn't an SVG.** With `l.svg` a link to `notes.txt`,
   `-o l.svg` replaced the notes without asking, and said "Saved the picture as l.svg".
3. **The warning for the rest stands beside the chance of all of them.** With
   `"looks red" "looks blue merle" --top 1` and 20 black puppies, the last line and card have 50.2%
   and "may be deaf or blind". The chance of a double merle is 1/2097156, which only a note gives. An
   adopter could take it for one in two. This bears on the open question in NOTES.md.
4. **"Red" is always recessive red, and only NOTES.md says so.** Some breeds call liver "red". Two
   such dogs typed as `"looks red"` get only red puppies, with a 1/4 chance of a double merle. Typed
   as `"looks liver"`, they get 69.7% liver and no merle.

## 2027-01-07, a second look after `--top`
One more small bug, in the picture's name. No wrong chance, lost warning or crash was found. The code
hasn't changed since the review above, so its bug and its four questions still stand.

### What was tried
- 400 families built from known genotypes, and then given by their looks, some tests and up to 19 of
  their own puppies. None was refused, and each true coat was listed. The chances didn't change when
  the parents were swapped, or the puppies were shuffled or split over several `--had`. Any two next
  puppies were as likely in either order, and a second run saved the same picture.
- 12,000 random command lines of options, values and stray dashes, reading each different result.
- Text as it might be pasted: curly quotes, no-break spaces, a byte order mark, terminal escapes, a
  second semicolon and missing quotes. Each was refused.
- Saving under odd and 255-byte names, to a named pipe, over a private file and a hard link, past a
  limit on file size, in a deleted folder, and with standard error closed or full.
- 150 runs that were sent Ctrl-C, TERM or KILL near their end. The picture was always the whole old
  one or the whole new one. Some left a hidden file behind, and those didn't pile up.
- All 168 cards, looked at beside their names. A `--top 3` picture prints on one page in Chromium.

### Bugs
1. **`-o=rex.svg` saves the picture as `=rex.svg`.** This is minor, since the message gives the name
   that was used, but `--out=rex.svg` works, so it's an easy thing to type.
   - Input: `coats "looks black" "looks black" -o rex.svg`, and then
     `coats "looks blue merle" "looks blue merle" -o=rex.svg`.
   - Right answer: a refusal with exit code 2 and nothing saved, as `-orex.svg` gets, since NOTES.md
     says that `-o` needs a space before its file. Saving as rex.svg would be fair too.
   - What it did: exit code 0, a new file named `=rex.svg`, and `Saved the picture as "=rex.svg"`.
     rex.svg still shows the first litter, with no health warning. With `-o=pics/rex.svg`, nothing is
     saved, and it says "no such file or folder" though pics exists.

### For the owner to decide
1. **Faint merle in the earlier puppies can all but clear a red parent.** This adds to question 1
   above, which is about a parent's look. `"looks red" "EE BB DD kyky AyAy mm"` gives the mother a 3/4
   chance of hiding merle, and `--had` with six "sable" puppies brings that down to 1/33. If just one
   of them is really a sable merle, the right chance is 1/1. Sable is the coat on which merle is most
   easily missed, and a breeder could take 1/33 as a reason to pair her with a merle. README.md warns
   that a look is taken at its word, but not that a puppy's look lowers this number, and the output
   gives no caution.
