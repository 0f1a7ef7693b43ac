#!/bin/sh
# Runs the built program, $PROGRAM, in an empty folder.
set -eu

mkdir course
printf 'title: T\ngroups: buyers\nlesson: One\n' > course/outline.txt
"$PROGRAM" course
"$PROGRAM" --help | grep -q usage
