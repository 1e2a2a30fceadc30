#!/bin/sh
# Tries the commands that save a file with real pipes and devices, which a simulated machine lacks.
set -eu

# The firmware sends the byte after its image, which is zero unless something was added to it.
printf 'lda after\nout\nhalt\nafter:\n' > source

mixed='refit: the output would be mixed with what refit prints'

"$PROGRAM" assemble source -o /dev/stdout 2> error | cat > piped
test ! -s piped
test "$(cat error)" = "$mixed"

"$PROGRAM" assemble source -o image > printed

# The second entry point is an illegal instruction, so that translate prints to both streams.
for command in 'assemble source' 'translate image -e 0 -e 0x100 --listing'; do
  "$PROGRAM" $command -o expected > printed 2> error
  "$PROGRAM" $command -o /dev/null > /dev/null 2>&1

  # However the output is named, and whatever else leads there, a command that succeeds has
  # delivered just its file. Each of these ends up at descriptor 3, which is a file or a pipe.
  for output in '/dev/stdout >&3' '/dev/fd/1 >&3' '/dev/stderr 2>&3' '/dev/fd/2 2>&3' \
    '/dev/stdout >&3 2>&3' '/dev/fd/3 >&3' '/dev/fd/3 2>&3' '/dev/fd/3'; do
    for sink in '> delivered' '| cat > delivered'; do
      eval "{
        code=0
        \"\$PROGRAM\" $command 3>&1 > printed 2> error -o $output || code=\$?
        echo \$code > code
      } $sink"

      if [ "$(cat code)" -ne 2 ] && ! { [ "$(cat code)" -eq 0 ] && cmp -s expected delivered; }; then
        echo "$command -o $output $sink: exit code $(cat code), without just the file"
        exit 1
      fi
    done
  done
done
