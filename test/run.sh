#!/bin/sh
# Builds the example course with the built program, $PROGRAM, in an empty folder.
set -eu
example=$(dirname "$0")/../example

"$PROGRAM" "$example" out > summary 2> warnings
diff /dev/null warnings
diff - summary <<END
engineers: 49 questions, 59 of 59 reviews, 2 requests
buyers: 51 questions, 59 of 59 reviews, 2 requests
receptionists: 48 questions, 59 of 59 reviews, 3 requests
END

# An edition's code covers every lesson and its code. These are from before there were gap hints.
grep -q 'edition ab7b13<' out/engineers-key.html
grep -q 'edition 2574ce<' out/buyers-key.html
grep -q 'edition fb457f<' out/receptionists-key.html

# Each group gets its own vocabulary.
grep -q Ersatzteil out/engineers-key.html
test "$(grep -c Ersatzteil out/buyers-key.html)" = 0
grep -q '^receptionists,5,word,warten,to wait,practice,1,Bitte warten Sie hier!' out/requests.csv

# Files that have been made private stay so.
umask 022
chmod 600 out/*
"$PROGRAM" "$example" out > /dev/null
test "$(ls -lA out | grep -c '^-rw-------')" = 10

# A rebuild changes nothing.
"$PROGRAM" "$example" again > /dev/null
diff -r out again

"$PROGRAM" --help | grep -q usage

# Lessons that have been handed out are the same with half of the bank gone.
cp -r "$example" course
chmod -R u+w course
echo "handed out: 6" >> course/outline.txt
head -n 37 "$example/sentences.csv" > course/sentences.csv
"$PROGRAM" course again > summary 2> warnings
test "$(grep -c ', 0 requests, 6 lessons kept$' summary)" = 3
grep -q 'no longer in the bank' warnings
diff -r -x requests.csv out again
