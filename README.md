# refit

refit moves firmware to a new processor when its source code is gone. It translates the binary image
of an old 8-bit accumulator machine, the A8, for a register machine with no condition flags, the
R32. Both machines are invented. [MACHINES.md](MACHINES.md) describes them, and refit can run
either.

## Port an image
You need the image and its *entry points*, which are the addresses that the firmware starts at. Run
these commands from the top of the project. They build refit, and make an image of an alarm panel to
try it on:

    $ stet build
    ...
    $ cp tmp/main tmp/refit && cd tmp
    $ ./refit assemble ../examples/panel.asm -o panel.a8 > labels

Translate the image, with an `-e` for each entry point:

    $ ./refit translate panel.a8 -o panel.r32 -e 0 --find-targets
    A8:  106 instructions in 262 bytes
    R32: 162 instructions in 504 bytes, with the address table
    instructions that only imitate flags: 8

An indirect jump, whose address is read from memory, can only go to an entry point. So
`--find-targets` *surveys* the image to find where those jumps go, and makes each target one.

Then send the same readings to the original and to the port, and compare their answers:

    $ printf 'B130\nD200\nD255\n' | ./refit run-old panel.a8
    ALARM: bilge water high
    00200
    00455
    $ printf 'B130\nD200\nD255\n' | ./refit run panel.r32
    ALARM: bilge water high
    00200
    00455

`run` and `run-old` start at address 0, or at the one that `-e` gives. `--max-steps N` limits a run,
and `--stats` counts its instructions. `translate --listing` prints the new code beside the old, and
`translate --any-target` lets an indirect jump go to any translated instruction, at a cost in size.

### Give each ship its own settings
Sister ships can share one image, and get their own limits and messages as it's ported. This gives a
tank's alarm a lower limit, another message, and a count that starts at 4:

    $ ./refit assemble ../examples/tank.asm -o tank.a8 > labels
    $ ./refit translate tank.a8 -o tank.r32 -e 0 --find-targets \
        --set 0x28=0x33 --set 0x2a=0x66,0x75,0x6c,0x6c --set 0x1000=4,0
    ...
    $ printf '2345' | ./refit run tank.r32
    .5 full
    6 full
    7 full

`--set ADDRESS=BYTES` puts bytes at the address and those after it, up to 0xffff, even past the
image's end. The option can be repeated, and where two settings overlap, the later one wins. They
change only the memory that the port starts with.

## What to do about a refusal or a warning
A refusal saves nothing, and exits with 1, as does a mistake in assembly source or a run that ends
in an error. An option or a file that can't be used exits with 2. After a warning, the port is still
saved.

### An instruction "writes into code"
Firmware that changes its own instructions can't be ported. But refit takes what follows every
branch and every call for code, so a variable after a call that never returns is refused too. If the
address that's written is really a variable, mark it with `--data`:

    $ ./refit assemble ../examples/counter.asm -o counter.a8 > labels
    $ ./refit translate counter.a8 -o counter.r32 -e 0
    refit: refused: `inc 0x0017` at 0x0006 writes into code
    $ ./refit translate counter.a8 -o counter.r32 -e 0 --data 0x17
    refit: warning: the instruction at 0x0017 is marked as data, and would stop the firmware if reached
    ...
    $ printf 'ab!' | ./refit run counter.r32
    12F

`--data` can be repeated, and also takes a range with both ends included, such as `0x17-0xffff`. The
firmware can read and write marked bytes freely.

A write through an index or a pointer is only caught as the port runs, which then stops with "write
into the code". That may need the same cure.

### An instruction "is marked as data"
An instruction with a marked byte isn't translated, and nothing is followed on from it. The warning
is expected if the firmware never gets there, as above. If it does get there, it stops and names the
address, and the mark was wrong. An `-e` can't name such an instruction, so remove the `-e` or the
mark.

### "An illegal instruction may be reached"
This usually means that data was taken for code. `--listing` shows what leads there, and `--data`
marks it. If the firmware does get there, the port stops just as the original would.

### A jump "is open"
A jump is *settled* if all its targets are known, and otherwise *open*. refit never guesses a
table's length, so this jump, whose index comes straight from the input, is open:

    $ ./refit assemble ../examples/tables.asm -o tables.a8 > labels
    $ ./refit translate tables.a8 -o tables.r32 -e 0x3b --find-targets
    refit: warning: the jump at 0x003e is open, and would stop the firmware if its target isn't an entry point
    ...
    $ printf '\001' | ./refit run tables.r32 -e 0x3b
    refit: stopped: jump to 0x0010, which isn't a translated entry point

Find its targets by hand, and give each an `-e`. `--listing` shows which table it reads, and a run
that stops names one target. Then run `survey`, since the new code may have jumps of its own:

    $ ./refit survey tables.a8 -e 0x3b -e 0x10
    jump 0x000d: 0x0010 0x0016
    jump 0x002e: 0x0035 0x0100
    jump 0x003e: open
    unreached 0x0041-0x00ff
    unreached 0x0106-0x0115
    jumps: 2 settled, 1 open

The `unreached` bytes are neither code nor marked, so any missing code is among them. `survey` takes
`--data` too, and has a `write` line for each direct write into code. The jump stays open, since
refit can't tell that you've given all its targets.

### "The paths were too many to follow"
A survey's effort is limited to about 10 s and 1 GB. Past that, it leaves open each jump that it
hadn't finished with, and **it may reopen a jump that an earlier round settled.** At worst, only the
jumps through a constant word stay settled. Treat the rest like any open jump.

It takes a tangle to get there, such as an index that's changed by a recursive routine, or is held
across a routine with thousands of table jumps. An `-e` just after such a call, and before the index
is limited, spares the survey from following it.

### "--set changes the code"
A setting can't change a translated instruction, even an operand such as the limit in `cmp #120`,
since the new code would go on using the old value. **Marking the operand with `--data` is no way to
set it,** because the firmware then stops there. Edit a copy of the image, and translate that.

### "--set may send the jump" where survey doesn't list
With `--find-targets`, a setting is refused if it may give a settled jump another target, through
its table, its mask or its bound. Checking that can take a second survey, so **a harmless setting
may be refused for lack of effort.**

To redirect a jump, give an `-e` for each target in place of `--find-targets`, or add
`--any-target`, which skips the check. **`--any-target` only lets a jump go to code that's
translated, so a new handler needs an `-e` too.**

### A refusal that only comes with `--find-targets`
A settled jump's list can hold addresses that it never goes to, and `--find-targets` takes them for
code. That can get a variable or a setting refused. This jump has just two handlers, at 0x13 and
0x15:

    $ ./refit assemble ../examples/rounds.asm -o rounds.a8 > labels
    $ ./refit survey rounds.a8 -e 0
    jump 0x0010: 0x0000 0x0013 0x0015 0x1500 0x6968
    write 0x0018: 0x1500
    ...
    $ ./refit translate rounds.a8 -o rounds.r32 -e 0 --find-targets
    refit: refused: `inc 0x1500` at 0x0018 writes into code

Leave out `--find-targets`, and give an `-e` for each real target. If you miss one, the firmware
stops there and names it.

    $ ./refit translate rounds.a8 -o rounds.r32 -e 0 -e 0x13 -e 0x15
    ...
    $ printf 'a\200' | ./refit run rounds.r32
    12

## What's proved, and what's only tested
The proofs take refit's own models of the two machines to be right, and don't rule out a panic
unless they say so. `stet prove --list-claims` lists them.

### Proved of a translation
- **Each instruction's new code does what the old instruction did.** If the machines agree before it
  on A, X, memory, the serial line, the return stack and the flags that will be read, they agree
  after it. They also go to the same old address, or stop for the same reason. The two exceptions
  are a write into code and a marked instruction, where the new machine stops, and writes and sends
  nothing.
- The old machine's sums and differences have the right carry and overflow.
- A flag is never dropped if some path from an entry point goes on to read it.
- A jump to a fixed address lands at that address's new code. So does an indirect jump to an entry
  point, and one to any other address stops with an error that names it.
- The code is the entry points, all that they run on, jump or call to by a fixed address, and
  nothing else. An instruction is left out just when one of its bytes is marked.
- Translating the code fails just when an entry point is left out or the code writes directly into
  itself. Nothing is saved then, or if a setting would change a translated instruction.
- What's saved is the whole translation of the image as it was read. Its memory starts as that
  image, with the last byte that's set for each address, and just the translated instructions are
  protected from writes.
- A command that has saved its file doesn't go on to fail.

Each of these is proved by itself. That they add up to a whole run that matches the original's is
only tested.

### Proved of a survey
- It keeps each entry point that was given, and adds none that has a marked byte.
- Given the code, it finds just the direct writes into it, and just the bytes that are neither code
  nor marked.
- If what it knows is true before an instruction, it's true after it, and after a loop has made it
  forget a part. That supposes that the bytes which it takes for constants never change, and that no
  write through a pointer changes the word that the jump reads.

A survey just chooses entry points, so even a wrong one leaves all that's proved of a translation
true.

### Proved of `run`
- A protected byte keeps its first value. Part of this is checked on every call, since `run` panics
  if it has compiled a block that would store straight into one.
- For speed, `run` guesses that some other bytes never change. A wrong guess never stops the
  firmware as a write into code.
- However it simplifies arithmetic or a branch's test, that comes to what the plain machine would
  get. That each value is made only from earlier ones is checked on every call.
- No bytes can crash the readers of R32 instructions and firmware files.

### Only tested
- Whole ports are compared with their originals, an instruction at a time, on over a thousand
  generated programs, and on as many again with wrong marks.
- Hundreds of generated programs are run to see that a settled jump goes only where it's listed,
  even with settings that were taken, or after a survey has run out of effort. Others check which
  jumps are settled, and that their lists are exact.
- A survey's memory is tested at a hundredth of the effort. slow/limits.sh measures its time and
  memory at full size, and isn't run with the tests.
- Compiled blocks are compared with the plain machine, for their output, memory, steps and reason to
  stop.
- Tests check that the output is compact, that a flag which nothing can read is dropped, and that
  settings change nothing but the starting memory.
- The rest is only tested too. That includes the models of the machines, the assembler, the options,
  all that's printed, that a good translation does get saved, and what a failed save leaves.

## The survey's fine print
A survey works in rounds. Each adds the targets of the jumps that are settled so far, and follows
the code there, until it finds no more. A full 64 KiB image usually takes a second or two at most.

A jump is settled if it goes through a constant word, or a constant table of words with a limited
index. It's also settled if it goes through a *vector*, which is a word whose two bytes were stored
on the way there, from constants or from constant tables with the same limited index.

An index is *limited* if it's a constant, if `and` has masked it with a constant, or if `jc` or
`jnc` has kept it below the constant of a `cmp` or `cpx`. It has to be limited on every path, and
other comparisons only narrow it. Before or after, it may be copied between A and X, shifted, have a
constant added or subtracted, or be held across a call.

- A loop that steps the index is followed exactly if the other register counts its rounds from a
  constant. Before the index is limited, that's for up to eight rounds.
- An index loses its limit if a loop can step it past 255 or below 0, by adding, by subtracting or
  by shifting a constant left. So a search through a list leaves its jump open, unless the index is
  masked or bounded each time round, or afterwards. A loop is let off if it makes no calls and the
  survey knows which way each of its branches goes.
- Nothing is known at an entry point, given or found, so an `-e` between a limit and its jump opens
  the jump. A loop can still hold its index across a routine that takes a settled jump, so as to
  call each handler in turn. Once it's changed after that, it has to be limited again.
- An index that's read from a variable has to be limited again.
- A byte isn't constant if it's past the image's end, or if reached code could write it, directly or
  with any X. So found code can reopen a jump. The targets that were already found stay entry
  points.
- Writes through a pointer are taken to leave tables and vectors alone. But in firmware with such a
  write, an index, a mask, a bound or a table's address that's read from memory isn't a constant.
- A list has too many targets if the survey can't tell which of an index's values really occur. That
  can happen if a loop keeps its count in a variable, or an untrusted bound leaves only a wide mask.
  It can in a loop over handlers too, if they jump back instead of returning, or save the index in a
  variable, or if the firmware has a write through a pointer.
- A target whose instruction has a marked byte is listed, but doesn't become an entry point.
- With `--any-target`, an open jump can land past a limit, so a settled jump may then go somewhere
  that isn't listed.

## Inside refit
**A translation** starts in translator.stet. It finds the code (program.stet) and the flags that can
be read (liveness.stet), and then writes each instruction's new code (lowering.stet) and links it.
Most flags cost nothing, since a branch can test the registers that they came from. In the panel's
listing, this compare has gone:

    0x0054  cmp #120
    0x0056  jc 0x006c         0x00d8  blt a, 120, 0x0101

The panel spends under 5% of its instructions on flags, and a full image translates in about 0.02 s.

**A survey** starts in survey.stet. tracer.stet finds what each jump needs (needs.stet), and carries
each possible value forward to it (cases.stet). loop_rules.stet says what's forgotten in a loop,
effort.stet prices the work, and tracer_stages.stet says what still runs once the effort is spent.

**`run`** starts in fast_machine.stet. After 20,000 instructions, it compiles the code as it's
reached (recorder.stet), turns arithmetic on bytes back into arithmetic on words (symbolic.stet),
and runs the result as blocks of ops (micro_ops.stet). It's tuned on the load in test/voyage.sh,
whose 393 million instructions take about 0.07 s. Branches that the data decides cost the most. Code
that only runs once takes about five times as long as plain steps would, and a full image can take
about 20 MB.

**The main claims** are on `Program.new`, `find_wanted`, `piece_is_exact`, `Linker.link`,
`indirect_jump_is_exact`, `translator.translate`, `settings.install` and `main.translate`. A
survey's are on `Survey.new` and in cases_proofs.stet, and those of `run` are on
`fast_machine.Machine` and `Values.compute`.

**The tests** run with `stet test --scripts`. They write A8 code as snippets (snippets.tests), and
the files whose names end in samples.tests make up firmware for them.
