#!/bin/sh
# Surveys full images that each use up the effort in their own way, and checks README.md's limits of
# about 10 s and 1 GB. It needs GNU time, and a machine that's otherwise idle:
#     stet build && PROGRAM=$PWD/tmp/main slow/limits.sh
set -eu
folder=$(mktemp -d)
trap 'rm -r "$folder"' EXIT
cd "$folder"

# Takes a name, and an awk program that prints the source. In that, `pairs` gives A and X every pair
# of values, and `handlers` prints a table `t` of 128.
check() {
  awk '
    function repeat(count, lines,  i, one) {
      for (i = 0; i < count; i++) { one = lines; gsub(/@/, i, one); print one }
    }
    function pairs(  i) {
      print "in;tax"
      for (i = 1; i < 256; i *= 2) { print "dec 65000;jz p" i; repeat(i, "inx"); print "p" i ":" }
    }
    function handlers() { print "t:"; repeat(128, ".word h@"); repeat(128, "h@: ret") }
    BEGIN {'"$2"'}' | tr ';' '\n' > source
  "$PROGRAM" assemble source -o image > labels
  env time -o used -f '%e %M' "$PROGRAM" survey image -e 0 > report 2> warnings
  grep -q 'too many to follow' warnings
  awk -v name="$1" '{ print name ": " $1 " s, " int($2 / 1024) " MB"; exit $1 > 11 || $2 > 1.1e6 }' used
}

check 'vectors held across table jumps' '
  repeat(1000, "u@ = @ + @;v@ = u@ + 62000;lda #<e;sta v@;lda #>e;sta v@ + 1;call r;in;jz c@;jmi v@;c@:")
  print "e: halt;r: in;and #254;tax"; repeat(5000, "in;jz d@;jmi t,x;d@:"); print "ret"; handlers()'
test "$(tail -n 1 report)" = 'jumps: 5000 settled, 1000 open'

check 'an index that a loop holds across table jumps' '
  print "in;and #254;tax;l: call r;jv l;jmi t,x;r:"; repeat(8000, "in;jz d@;jmi t,x;d@:"); print "ret"
  handlers()'

check 'pairs in a straight line' 'pairs(); repeat(60000, "inx"); print "and #2;tax;jmi 0,x"'

check 'pairs at many calls' '
  pairs(); repeat(9000, "jv c@;call r;c@:"); print "and #2;tax;jmi 0,x;r: inx;ret"'

check 'deep calls' '
  print "in;tax;call r;cpx #2;jnc 0;jmi 0,x;r:"; repeat(12000, "inx;call r@;ret;r@:"); print "ret"'

check 'vectors stored from one register' '
  repeat(15000, "tax;txa"); repeat(3000, "jv c@;stx 60000 + @;jmi 60000 + @;c@:"); print "halt"'

check 'vectors that nothing stores' '
  repeat(30000, "nop"); repeat(5000, "jv c@;jmi 60000 + @;c@:"); print "halt"'

check 'vectors that found code joins' '
  print "jc c;jmi w;c:"; repeat(4000, "jv c@;jmi 60000 + @;c@:"); print "halt;w: .word found;found:"
  repeat(5000, "call r;jz c"); print "r: ret"'
