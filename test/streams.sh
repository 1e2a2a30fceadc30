#!/bin/sh
# Tries the commands that save a file with real pipes and devices, which a simulated machine lacks.
set -eu

# The firmware sends the byte after its image, which is zero unless something was added to it.
printf 'lda after\nout\nhalt\nafter:\n' > source

mixed='refit: the output would be mixed with what refit prints'

"$PROGRAM" assemble source -o /dev/stdout 2> error | cat > piped
test ! -s piped
test "$(cat error)" = "$mixed"
