#!/bin/sh
# Takes the sample books through the steps in README.md, with the built program, $PROGRAM.
set -e

cp -R "$(dirname "$0")/../sample" book
"$PROGRAM" arrange book > /dev/null
"$PROGRAM" proofed book 1 2 3 late > /dev/null

echo '111,Bell,Jo,photos/111.jpg' >> book/roster.csv
"$PROGRAM" arrange book > out
diff - out <<'END'
Wrote page 3
Wrote page 2
Wrote page 1
Pages that need fresh proofs: 1 2 3
END

"$PROGRAM" proofed book 1 2 3 > /dev/null
"$PROGRAM" send book 2 > out
echo 'Sent page 2' | diff - out
echo '112,Fox,Sam,photos/112.jpg' >> book/roster.csv
"$PROGRAM" arrange book > out
diff - out <<'END'
Wrote the late page
On the late page: Fox, Sam (112)
Pages that need fresh proofs: late
END

cp -R "$(dirname "$0")/../sample-grades" grades
{
  "$PROGRAM" arrange grades
  "$PROGRAM" proofed grades --section 'Grade 9'
  "$PROGRAM" send grades --section 'Grade 9'
  echo '9,Adams,Lee,photos/9.jpg,Grade 10' >> grades/roster.csv
  echo '10,Dean,Sam,photos/10.jpg,Grade 9' >> grades/roster.csv
  "$PROGRAM" arrange grades --section 'Grade 10'
} > out
diff - out <<'END'
Wrote page 1
Wrote page 2
Wrote page 3
Wrote page 4
Wrote the late page
On the late page, from Grade 9: Ito, Ann (5)
Pages that need fresh proofs: 1 2 3 4 late
Pages that need fresh proofs: 3 4 late
Sent page 1
Sent page 2
Wrote page 4
Wrote page 3
Pages that need fresh proofs: 3 4 late
END
