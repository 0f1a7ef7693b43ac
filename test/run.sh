#!/bin/sh
# Runs the built program, $PROGRAM, in an empty folder.
set -eu

mkdir course
printf 'title: T\ngroups: buyers\nlesson: One\n' > course/outline.txt
echo word,meaning > course/words.csv
echo sentence,translation,grammar > course/sentences.csv
"$PROGRAM" course out
test -s out/buyers-workbook.html
"$PROGRAM" --help | grep -q usage
