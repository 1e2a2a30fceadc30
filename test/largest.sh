#!/bin/sh
# Translates images that fill the old machine's 64 KiB, and compares their output on both machines.
set -eu

# Takes the assembly source on standard input, how many bytes the firmware should send, and any more
# options for translate.
compare() {
  sent=$1
  shift
  cat > source
  "$PROGRAM" assemble source -o image > labels
  test "$(wc -c < image)" -eq 65536
  "$PROGRAM" run-old image < /dev/null > old
  test "$(wc -c < old)" -eq "$sent"
  for option in --listing --any-target; do
    "$PROGRAM" translate image -o firmware -e 0 "$option" "$@" > summary
    "$PROGRAM" run firmware < /dev/null > new
    cmp old new
  done
}

# Every flag is read all the time, which makes the most new code.
awk 'BEGIN {
  for (i = 0; i < 13107; i++) print "adc #" i * 37 % 256 "\nout\ntfa\nrol"
  print "halt"
}' | compare 13107

# Branches go back and forth between the two ends, across all of the new code.
awk 'BEGIN {
  n = 7281
  for (i = 0; i < n; i++) {
    to = "b" (i < (n - 1) / 2 ? n - 1 - i : n - i)
    if (i == (n - 1) / 2) to = "end"
    print "b" i ": sbc #" i % 256 "\nout\njv " to "\njmp " to
  }
  print ".org 0xffff\nend: halt"
}' | compare 7281

# Each branch is just short enough until the next one grows, so the linker needs many passes.
awk 'BEGIN {
  print "sec"
  for (i = 0; i < 1500; i++) {
    print "jnc end" i
    if (i > 0) print "end" i - 1 ":"
    for (j = 0; j < 29; j++) print "inx"
    print "lda #2\nout"
  }
  for (j = 0; j < 40; j++) print "inx"
  print "end1499: halt\n.org 0xffff\nhalt"
}' | compare 1500

# Each branch is always taken, and is followed by a variable that has to be marked.
marks=$(awk 'BEGIN { for (i = 0; i < 5957; i++) print "--data", 11 * i + 10 }')
awk 'BEGIN {
  for (i = 0; i < 5957; i++) {
    print "c" i ": inc v" i "\nlda v" i "\nout\njnc c" i + 1
    print "v" i ": .byte " i % 256
  }
  print "c5957: halt\n.org 0xffff\nhalt"
}' | compare 5957 $marks 2> warnings
test "$(grep -c 'at 0x000a, and 5,956 more, is marked as data' warnings)" -eq 2
