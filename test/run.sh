#!/bin/sh
# Tests the built program, $PROGRAM, on real files. It runs in an empty folder.
set -eu

printf '. .\n \\\n. .\n' > slope
"$PROGRAM" slope --shape rectangle:2x1 --out pictures
grep -q 'M44 44L60 60' pictures/pattern.svg

code=0
"$PROGRAM" missing --shape oval:4x4 --out pictures 2> err || code=$?
test "$code" = 2
grep -q 'no such file or folder' err

"$PROGRAM" --help | grep -q usage
