#!/bin/sh
# Surveys images that fill the old machine's 64 KiB, each in a shape that could make a survey slow.
set -eu

# Takes the assembly source on standard input, and the last line that survey should print.
check() {
  { cat; printf '.org 0xffff\nhalt\n'; } | tr ';' '\n' > source
  "$PROGRAM" assemble source -o image > labels
  "$PROGRAM" survey image -e 0 > report 2> warnings
  test "$(tail -n 1 report)" = "jumps: $1"
}

# The same, and the port has to send what the original does.
port() {
  check "$1"
  test ! -s warnings
  "$PROGRAM" translate image -o firmware -e 0 --find-targets > summary 2> warnings
  "$PROGRAM" run-old image < input > old
  "$PROGRAM" run firmware < input > new
  test -s old
  cmp old new
}

awk 'BEGIN { for (i = 0; i < 30000; i++) printf "a" }' > input

# Each jump is only found by way of the one before, so there are thousands of rounds.
awk 'BEGIN {
  for (i = 0; i < 5000; i++) print "c" i ": in;out;and #2;tax;jmi w" i ",x;w" i ": .word c" i + 1 ", 0"
  print "c5000: halt"
}' | port '5000 settled, 0 open'

# Each round adds one target to the same jump.
awk 'BEGIN {
  for (i = 0; i < 9000; i++) print "c" i ": lda #<c" i + 1 ";ldx #>c" i + 1 ";jmp go"
  print "c9000: halt;go: sta 0xfff0;stx 0xfff1;call send;jmi 0xfff0;send: out;ret"
}' | port '1 settled, 0 open'

# Each round reopens the jump before.
awk 'BEGIN {
  for (i = 1; i <= 7000; i++) print "c" i ": out;sta w" i - 1 ";jmi w" i ";w" i ": .word c" i + 1
  print "c7001: halt;w0: .byte 0"
}' | port '1 settled, 6999 open'

# All 256 values of an index are held through 15,000 forks before it's limited.
awk 'BEGIN {
  print "in;tax"
  for (i = 0; i < 15000; i++) print "in;jz c" i ";c" i ":"
  print "cpx #98;jnc 0;jmi table,x;table:"
  for (i = 0; i < 50; i++) print ".word 0"
}' | check '1 settled, 0 open'

# Indexes are held across 2,000 routines, which all share a long ending.
awk 'BEGIN {
  for (i = 0; i < 2000; i++) print "in;and #2;tax;call r" i ";jz c" i ";jmi table,x;c" i ":"
  print "halt;table: .word 0, 0"
  for (i = 0; i < 2000; i++) print "r" i ": jmp ending"
  print "ending:"
  for (i = 0; i < 30000; i++) print "nop"
  print "out;ret"
}' | port '2000 settled, 0 open'

# 256 vectors are all stored at the start, and only used at the end.
awk 'BEGIN {
  for (i = 0; i < 256; i++) print "lda #<c" i ";sta " 64000 + 2 * i ";lda #>c" i ";sta " 64001 + 2 * i
  for (i = 0; i < 14000; i++) print "in;jz f" i ";f" i ":"
  for (i = 0; i < 256; i++) print "in;jnz d" i ";jmi " 64000 + 2 * i ";d" i ":"
  for (i = 0; i < 256; i++) print "c" i ": out"
  print "halt"
}' | port '256 settled, 0 open'

# 1,800 vectors are each held across the same long routine.
awk 'BEGIN {
  for (i = 0; i < 1800; i++) {
    v = 60000 + 2 * i
    print "c" i ": lda #<c" i + 1 ";sta " v ";lda #>c" i + 1 ";sta " v + 1 ";call r;jmi " v
  }
  print "c1800: halt;r:"
  for (i = 0; i < 30000; i++) print "nop"
  print "out;ret"
}' | port '1800 settled, 0 open'

# A routine can turn any index into any other, in every part of it.
awk 'BEGIN {
  print "in;tax;call r;cpx #1;jnc 0;jmi table,x;table: .word 0;r:"
  for (i = 0; i < 13000; i++) print "in;jz c" i ";inx;c" i ":"
  print "ret"
}' | check '1 settled, 0 open'

# So can each of 1,000 routines in a row.
awk 'BEGIN {
  for (i = 0; i < 1000; i++) print "call r" i
  print "cpx #1;jnc 0;jmi table,x;table: .word 0"
  for (i = 0; i < 1000; i++) print "r" i ": in;jz c" i ";inx;jmp r" i ";c" i ": ret"
}' | check '1 settled, 0 open'

# 1,000 commands are each held across two loops, and then shifted in a counted one.
awk 'BEGIN {
  for (i = 0; i < 1000; i++) {
    print "c" i ": in;out;tax;call fill;p" i ": dex;jnz p" i ";and #0x20;ldx #4;s" i ": shr;dex;jnz s" i
    print "tax;jmi w" i ",x;w" i ": .word 0, c" i + 1
  }
  print "c1000: halt;fill: sta 0xf000,x;inx;dec 0xf100;jnz fill;ret"
}' | port '1000 settled, 0 open'

# 1,000 vectors are held across a routine with 5,000 table jumps, which is too much to follow.
awk 'BEGIN {
  for (i = 0; i < 1000; i++) {
    v = 62000 + 2 * i
    print "lda #<e;sta " v ";lda #>e;sta " v + 1 ";call r;in;jz c" i ";jmi " v ";c" i ":"
  }
  print "e: halt;r: in;and #254;tax"
  for (i = 0; i < 5000; i++) print "in;jz d" i ";jmi t,x;d" i ":"
  print "ret;t:"
  for (i = 0; i < 128; i++) print ".word h" i
  for (i = 0; i < 128; i++) print "h" i ": ret"
}' | check '5000 settled, 1000 open'
grep -q 'too many to follow' warnings

# So is a long routine that can turn any index into any other, and is called from 1,000 places.
awk 'BEGIN {
  for (i = 0; i < 1000; i++) print "call r"
  print "cpx #1;jnc 0;jmi table,x;table: .word 0;r:"
  for (i = 0; i < 12000; i++) print "in;jz c" i ";inx;c" i ":"
  print "ret"
}' | check '0 settled, 1 open'
grep -q 'too many to follow' warnings

# An entry point after the calls spares the survey from following them.
"$PROGRAM" survey image -e 0 -e 3000 > report 2> warnings
test "$(tail -n 1 report)" = 'jumps: 1 settled, 0 open'
test ! -s warnings
