#!/bin/sh
# Takes the sample book through the steps in README.md, with the built program, $PROGRAM.
set -e

cp -R "$(dirname "$0")/../sample" book
"$PROGRAM" arrange book > /dev/null
"$PROGRAM" proofed book 1 2 3 late > /dev/null

echo '111,Bell,Jo,photos/111.jpg' >> book/roster.csv
"$PROGRAM" arrange book > out
diff - out <<'END'
Wrote page 3
Wrote page 2
Wrote page 1
Pages that need fresh proofs: 1 2 3
END

"$PROGRAM" proofed book 1 2 3 > /dev/null
"$PROGRAM" send book 2 > out
echo 'Sent page 2' | diff - out
echo '112,Fox,Sam,photos/112.jpg' >> book/roster.csv
"$PROGRAM" arrange book > out
diff - out <<'END'
Wrote the late page
On the late page: Fox, Sam (112)
Pages that need fresh proofs: late
END
