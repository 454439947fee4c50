#!/bin/sh
# Tests the built program, $PROGRAM, on real files. It runs in an empty folder.
set -eu

printf '. .\n \\\n. .\n' > slope
"$PROGRAM" slope --shape rectangle:2x1 --out pictures
grep -q 'M44 44L60 60' pictures/pattern.svg

code=0
"$PROGRAM" missing --shape oval:4x4 --out pictures 2> err || code=$?
test "$code" = 2
grep -q 'no such file or folder' err

"$PROGRAM" --help | grep -q usage
"$PROGRAM" --help | grep -q -e '--outline  '

# A copied and moved folder is still the program's own, but a pipe isn't, and mustn't hang the run.
cp -r pictures copied
mv copied moved
"$PROGRAM" slope --shape oval:1x1 --out moved
mkfifo moved/journey-007.svg
code=0
"$PROGRAM" slope --shape oval:1x1 --out moved 2> err || code=$?
test "$code" = 2
grep -q 'moved/journey-007.svg: .* move it or choose another folder' err

# This chart of 2 MB describes a million million squares, which no machine has room for.
{ printf '#'; yes '' | head -n 1000000; printf '%1000000s#\n' ''; } > corners
code=0
timeout 20 "$PROGRAM" slope --region corners --out unmade 2> err || code=$?
test "$code" = 2
grep -q '500,000' err
test ! -e unmade

printf '.-.\n|X|\n.-.\n' > full
"$PROGRAM" full --shape rectangle:300x300 --min-stitches 1000000 --out pictures > summary
printf '0 stitches in 0 journeys, 1 part dropped\nDropped: 360,600 stitches at (0,0)-(1,0)\n' |
  cmp - summary

# This is about as large as a tablecloth, and has half a million stitches in one part.
printf '. . .\n / \\\n. . .\n \\ /\n. . .\n' > diamonds
"$PROGRAM" diamonds --shape rectangle:1000x500 --out pictures > summary
grep -qx '500,000 stitches in 1 journey, 0 parts dropped' summary
grep -q '>500000</text>' pictures/journey-001.svg
rm -r pictures

# A checkerboard's outline is about as long as any can be. Its 250,000 squares all meet at corners,
# and each has four sides and a slope.
row="$(yes '#.' | head -n 500 | tr -d '\n')"
yes "$(printf '%s\n.%s' "$row" "$row")" | head -n 500 > checks
timeout 60 "$PROGRAM" slope -r checks --outline -m 2000000 -o pictures > summary
grep -qx 'Journey 1: 1,250,000 stitches, from hole (0,0)' summary
rm -r pictures

# Splitting the largest lattice has to take seconds, and not minutes.
lattice="$(dirname "$0")/../examples/lattice.motif"
timeout 60 "$PROGRAM" "$lattice" -s rectangle:1000x500 --count 14 --thread 50 -o pictures > summary
grep -q '^389,276 stitches in [45],[0-9][0-9][0-9] journeys, 0 parts dropped$' summary
rm -r pictures
