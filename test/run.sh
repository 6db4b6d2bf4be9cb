#!/bin/sh
# Runs the built program, $PROGRAM, in an empty folder, to check its exit codes and links on a
# real disk.
set -eu

black='EE BB DD KBKB aa mm'

# A mistake is reported on standard error, and nothing is listed.
code=0
"$PROGRAM" 'E/e B/x' "$black" > list 2> error || code=$?
test "$code" = 2
test ! -s list
grep -q "mother's genotype, position 7" error

# A run replaces the picture of that name without asking, even through a link.
"$PROGRAM" 'looks black' 'looks black' > list
ln -s litter.svg link.svg
"$PROGRAM" "$black" "$black" --out link.svg > list
test -L link.svg
test "$(grep -c "class='outcome'" litter.svg)" = 1

# But links to any other name save nothing, whether they lead to a file, no file or a stream.
mkdir links
(
    cd links
    mkdir pics
    echo 'my notes' > notes.txt
    ln -s ../notes.txt pics/up.svg
    ln -s pics/up.svg litter.svg
    ln -s missing.txt missing.svg
    ln -s /dev/stdout stream.svg
    before=$(ls -R)
    for out in '' --out=pics/up.svg "--out=$PWD/litter.svg" --out=missing.svg --out=stream.svg; do
        code=0
        "$PROGRAM" "$black" "$black" ${out:+"$out"} > ../list 2> ../error || code=$?
        test "$code" = 1
        test "$(cat ../list)" = '1/1  100.0%  black'
        grep -q "the picture wasn't saved: .* is a link .*\.svg" ../error
        test "$(cat notes.txt)" = 'my notes'
        test "$(ls -R)" = "$before"
    done
)
