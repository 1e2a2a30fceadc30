#!/bin/sh
# Gives settings for the whole of the old machine's 64 KiB, and checks them against thousands of
# jumps. Each port has to send what a copy of the image does that was edited by hand.
set -eu

assemble() { tr ';' '\n' > source; "$PROGRAM" assemble source -o "$1" > labels; }

# Prints options that set every byte of a file, with this many in each.
settings_for() {
  od -An -v -tu1 "$1" | awk -v size="$2" '{
    for (i = 1; i <= NF; i++) { printf "%s%d", (at % size ? "," : " --set " at + 0 "="), $i; at++ }
  }'
}

compare() {
  "$PROGRAM" translate image -o firmware -e 0 --find-targets --listing > without
  "$PROGRAM" translate image -o firmware -e 0 --find-targets --listing "$@" > with
  cmp without with
  "$PROGRAM" run-old edited < input > old
  "$PROGRAM" run firmware < input > new
  test -s old
  cmp old new
}

awk 'BEGIN { for (i = 0; i < 6000; i++) printf "b" }' > input

# A few instructions send all of the memory after them.
dump='page: lda (at),x;out;inx;jnz page;inc at + 1;jnz page;halt;at: .word 0'
echo "$dump" | assemble image
{
  echo "$dump;.org 256"
  awk 'BEGIN { for (i = 256; i < 65536; i++) print ".byte " i % 251 }'
} | assemble edited
compare $(settings_for edited 16384)
test "$(wc -c < new)" -eq 65536
compare $(settings_for edited 4)

# Each of 5,000 jumps has the two rows of its table swapped.
chain() {
  awk -v swap="$1" -v end="$2" 'BEGIN {
    for (i = 0; i < 5000; i++) {
      next_one = "c" (i < 4999 ? i + 1 : end)
      print "c" i ": in;out;and #2;tax;jmi w" i ",x"
      print "w" i ": .word " (swap ? "c5000, " next_one : next_one ", c5000")
    }
    print "c5000: halt;.org 0xffff;halt"
  }'
}

chain 0 5000 | assemble image
chain 1 5000 | assemble edited
compare $(settings_for edited 16384)
test "$(wc -c < new)" -eq 5000

# The last of them gains a target as well.
chain 1 0 | assemble edited
code=0
"$PROGRAM" translate image -o refused -e 0 --find-targets $(settings_for edited 16384) 2> error || code=$?
test "$code" -eq 1
test ! -e refused
grep -qF 'the jump at 0xea59' error
