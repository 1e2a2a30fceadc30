#!/bin/sh
# Ports the example panel with the built program, and runs it on both machines.
set -eu

"$PROGRAM" assemble "$(dirname "$0")/../examples/panel.asm" -o panel.a8 > labels
"$PROGRAM" translate panel.a8 -o panel.r32 -e 0 -e 0x1a -e 0x51 -e 0x60 -e 0x7a > summary

# Every reading for every command, in more input than is read at once.
awk 'BEGIN { for (i = 0; i < 30000; i++) printf "%c%d\n", 65 + i % 5, i * 7 % 301 }' > readings
"$PROGRAM" run-old panel.a8 < readings > old
"$PROGRAM" run panel.r32 < readings > new
cmp old new
test "$(wc -l < new)" -eq 24000

# Without an entry point for the bilge, the jump to it is an error.
"$PROGRAM" translate panel.a8 -o partial.r32 -e 0 > summary
code=0
echo B1 | "$PROGRAM" run partial.r32 2> error || code=$?
test "$code" -eq 1
grep -qF 'jump to 0x0051' error

# A file with no end is refused, and doesn't fill the memory.
code=0
"$PROGRAM" run /dev/zero 2> error || code=$?
test "$code" -eq 2
