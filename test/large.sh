#!/bin/sh
# Runs a very long notebook, and some very long lines, through the built program, $PROGRAM.
set -eu
options=

# Converts the file "in" with $options, and checks the exit code, the output and the last message.
expect_run() {
  code=0
  "$PROGRAM" $options in > out 2> err || code=$?
  [ "$code" = "$1" ] || { echo "expected exit code $1, but got $code"; exit 1; }
  cmp expected out
  [ "$(tail -n 1 err)" = "$2" ] || { echo "expected '$2', but got: $(tail -n 1 err)"; exit 1; }
}

repeat() {
  awk -v count="$1" -v text="$2" 'BEGIN { while (count--) printf "%s", text }'
}

# A flag after a million lines has the right line number.
{ repeat 1000000 'Stop 1: N30E 45SE L S60E 45 # wet\n'; echo 'N30E 45NE'; } > in
{ repeat 1000000 'Stop 1: 45/120 L 120 45  # wet\n'; echo '! N30E 45NE'; } > expected
expect_run 1 'outcrop: 1 line flagged'
grep -q '^in:1000001:8: ' err

# Finding each flag's column mustn't mean counting from the start of the line again.
{ printf 'flat'; repeat 200000 ' L 120 45'; echo; } > in
{ printf '! 00/000'; repeat 200000 ' L 120 45'; echo; } > expected
expect_run 1 'outcrop: 1 line flagged'
[ "$(grep -c 'leaves its plane by 45°' err)" = 200000 ]
grep -q '^in:1:1799997: ' err

# Nor may the search for a measurement in a label start again at each of its words.
{ repeat 200000 '1 2 L N '; echo '030 45NE: flat'; } > in
{ printf '! '; cat in; } > expected
expect_run 1 'outcrop: 1 line flagged'
grep -q '^in:1:1600001: this looks like a measurement' err

# A number can have any count of zeros after its two decimals.
{ printf '45/120.'; repeat 1000000 '0000000000'; echo; } > in
echo '45/120' > expected
expect_run 0 ''

# A plane reaches any distance, and its label mustn't be copied for each line that continues it.
{ repeat 1000000 'long name '; echo ': 45/120'; repeat 500000 'L 120 45\n# wet\n'; } > reached
{ cat reached; echo 'L 300 45'; } > in
{ cat reached; echo '! L 300 45'; } > expected
expect_run 1 'outcrop: 1 line flagged'
grep -q '^in:1000002:1: .* by 90°.* (the plane is on line 1)$' err

# Nor may a rake copy the label of the plane that it continues.
options=--right-hand
{ repeat 1000000 'long name '; echo ': 030/45'; repeat 1000000 'R 150\n'; } > in
{ repeat 1000000 'long name '; echo ': 45/120'; repeat 1000000 'L 187.79 20.7\n'; } > expected
expect_run 0 ''

# One line can hold any number of rakes.
{ printf '030/45'; repeat 200000 ' R 30'; echo; } > in
{ printf '45/120'; repeat 200000 ' L 052.21 20.7'; echo; } > expected
expect_run 0 ''

# Only the first ten of a million unchecked lines are listed, and the warning about rakes is last.
{ repeat 1000000 'L 120 45  #note: wet\n'; echo '45/120 R 90'; echo 'Date: 6/1'; } > in
{ repeat 1000000 'L 120 45  #note: wet\n'; echo '45/120 L 120 45'; echo '! Date: 6/1'; } > expected
expect_run 1 'outcrop: rakes are now L lines, so mend planes in your original notes'
grep -q '^outcrop: 1,000,000 lineations .* (lines 1, 2, 3, 4, 5, 6, 7, 8, 9, 10 and more)$' err

# A comment is searched once, to its very end, and not again from each colon or #.
{ repeat 1000000 '#a: flatter '; echo 'flat'; } > in
{ printf '! '; cat in; } > expected
expect_run 1 'outcrop: 1 line flagged'
grep -q '^in:1:1: this looks like a station' err

# A million lines are corrected, and a second run leaves them alone.
options='--declination 12E'
repeat 500000 'Stop 1: N30E 45SE L S60E 45 # wet\nR 30NE\n' > in
repeat 500000 'Stop 1: 45/132T L 132T 45  # wet\nL 064.21T 20.7\n' > expected
expect_run 0 ''
cp expected in
expect_run 0 ''

# One line can mix any number of compass bearings and true ones.
{ printf '45/120'; repeat 200000 ' L 120 45 L 132T 45'; echo; } > in
{ printf '45/132T'; repeat 400000 ' L 132T 45'; echo; } > expected
expect_run 0 ''
