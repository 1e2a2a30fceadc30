#!/bin/sh
# Ports a panel with 200 channels, and replays a log of a million readings on both machines. This
# is the load that refit is tuned on, so run it in an empty folder to get files to time.
set -eu
export LC_ALL=C

awk 'BEGIN {
  print "reading = 0xc000\nvector = 0xc002\ngain = 0xc004\nproduct = 0xc005\nscaled = 0xc006"
  print "change = 0xc008\nmessage = 0xc00a\nalarms = 0xc00c"

  print "main: in\ntax\nin\nsta reading\nin\nsta reading + 1\ncpx #200\njnc main"
  print "lda lows,x\nsta vector\nlda highs,x\nsta vector + 1\njmi vector"

  # Multiplies the reading by A, into three bytes.
  print "scale: sta gain\nlda #0\nsta scaled\nsta scaled + 1\nldx #8"
  print "bit: lda gain\nshr\nsta gain\njnc shift"
  print "lda scaled\nadd reading\nsta scaled\nlda scaled + 1\nadc reading + 1\nsta scaled + 1"
  print "shift: lda scaled + 1\nror\nsta scaled + 1\nlda scaled\nror\nsta scaled"
  print "lda product\nror\nsta product\ndex\njnz bit\nret"

  print "say: sta message\nstx message + 1\ninc alarms\nldx #0"
  print "letter: lda (message),x\njz said\nout\ninx\njmp letter"
  print "said: lda scaled + 1\nout\nlda #10\nout\njmp main"

  for (i = 0; i < 200; i++) {
    fast = 49408 + 8 * i; slow = fast + 2; drift = fast + 4; count = fast + 6
    gain = 64 + i * 37 % 192
    print "channel" i ": lda #" gain "\ncall scale"
    print "lda " fast "\nadd scaled\nsta " fast "\nlda " fast + 1 "\nadc scaled + 1"
    print "ror\nsta " fast + 1 "\nlda " fast "\nror\nsta " fast
    for (j = 0; j <= i % 2; j++) {
      from = j ? "change" : fast
      print "lda " from "\nadd " slow "\nsta change\nlda " from " + 1\nadc " slow + 1
      print "ror\nsta change + 1\nlda change\nror\nsta change"
    }
    print "sta " slow "\nlda change + 1\nsta " slow + 1
    print "lda scaled\nsub " slow "\nsta " drift "\nlda scaled + 1\nsbc " slow + 1 "\nsta " drift + 1
    print "jv alarm" i
    high = int(gain * 118); low = int(gain * 14)
    print "lda " fast "\nsub #" high % 256 "\nlda " fast + 1 "\nsbc #" int(high / 256) "\njnc alarm" i
    print "lda " fast + 1 "\ncmp #" int(low / 256) "\njc alarm" i
    print "inc " count "\njnz main\ninc " count + 1 "\njmp main"
    print "alarm" i ": lda #0\nsta " count "\nsta " count + 1
    print "lda " drift "\nsub " fast "\nsta change\nlda " drift + 1 "\nsbc " fast + 1 "\nsta change + 1"
    print "lda #" i "\nout\nlda change + 1\nout"
    print "lda #<text" i "\nldx #>text" i "\njmp say"
  }

  for (i = 0; i < 200; i++) print (i ? "" : "lows: ") ".byte <channel" i
  for (i = 0; i < 200; i++) print (i ? "" : "highs: ") ".byte >channel" i
  for (i = 0; i < 200; i++) print "text" i ": .byte \"ALARM: channel " i " is out of its limits: \", 0"
}' > source

# The channels come in no order, and one reading in a hundred is wild.
awk 'function next_number(limit) { seed = seed * 48271 % 2147483647; return seed % limit }
BEGIN {
  seed = 1
  for (i = 0; i < 1000000; i++) {
    reading = next_number(100) ? next_number(32768) : next_number(65536)
    printf "%c%c%c", next_number(200), reading % 256, int(reading / 256)
  }
}' > log
test "$(wc -c < log)" -eq 3000000

"$PROGRAM" assemble source -o image > labels
awk '$2 ~ /^(main|channel)/ { print "-e", $1 }' labels > entries
"$PROGRAM" translate image -o by_hand $(cat entries) > summary
"$PROGRAM" translate image -o firmware -e 0 --find-targets > summary 2> warnings
test ! -s warnings
cmp by_hand firmware
"$PROGRAM" run-old image < log > old
"$PROGRAM" run firmware --stats < log > new 2> stats
cmp old new
