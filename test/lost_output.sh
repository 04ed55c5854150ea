#!/bin/sh
# Gives the built program, $PROGRAM, a full or closed standard output when a student is to leave.
set -e

cp -R "$(dirname "$0")/../sample" book
"$PROGRAM" arrange book > /dev/null
cp -R book/pages before
sed -i 2d book/roster.csv

for redirection in '> /dev/full' '>&-'; do
  code=0
  eval '"$PROGRAM" arrange book' "$redirection" 2> /dev/null || code=$?
  test "$code" = 3
  diff -r before book/pages
done

"$PROGRAM" arrange book > out
head -n 1 out | grep -q '^No longer in the book: '
