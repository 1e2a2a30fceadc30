# refit

Translates firmware for an old 8-bit accumulator machine, the A8, into firmware for a newer register
machine with no condition flags, the R32. It needs only the binary image and its entry points.

Both machines are invented. [MACHINES.md](MACHINES.md) describes them, and refit can run either.

## Try it
Build it with `stet build`, which writes tmp/main. This makes an image of an alarm panel, ports it,
and sends it three readings:

    $ cp tmp/main tmp/refit && cd tmp
    $ ./refit assemble ../examples/panel.asm -o panel.a8 > labels
    $ ./refit translate panel.a8 -o panel.r32 -e 0 --find-targets
    A8:  106 instructions in 262 bytes
    R32: 162 instructions in 504 bytes, with the address table
    instructions that only imitate flags: 8
    $ printf 'B130\nD200\nD255\n' | ./refit run panel.r32
    ALARM: bilge water high
    00200
    00455

| Command | Does |
|-|-|
| `translate IMAGE -o FILE -e ADDRESS...` | Translates all the code that the entry points lead to. `--find-targets` adds the entry points that `survey` finds, `--listing` prints it beside the old code, `--data RANGE` marks addresses that aren't code, and `--set ADDRESS=BYTES` gives bytes for the memory to start with |
| `survey IMAGE -e ADDRESS...` | Lists where each indirect jump can go, the direct writes into code, and the bytes that aren't reached. It takes `--data` too |
| `run FILE`, `run-old IMAGE` | Runs it on the R32 or the A8, with the serial line on standard input and output. They take `-e ADDRESS` (0 by default), `--max-steps N` and `--stats` |
| `assemble SOURCE -o IMAGE` | Makes an A8 image to try, and prints its labels |

Give an `-e` for each address that the firmware starts at. An indirect jump can only go to an entry
point, given or found, and a jump to any other address stops with an error that names it. With
`--any-target`, a jump can go to any translated instruction, and the output is larger.

A direct write into code gets the translation refused. One through an index or a pointer stops the
translated firmware just before the write.

The exit code is 1 for a refusal, a mistake in the source or a run that ends in an error, and 2 for
an option or a file that can't be used.

## Each ship's own settings
Sister ships can share one image and one translation, and get their own limits, calibration and
messages as it's ported. This gives a tank's alarm a lower limit, another message, and a count that
starts at 4:

    $ ./refit assemble ../examples/tank.asm -o tank.a8 > labels
    $ printf '2345' | ./refit run-old tank.a8
    ...1 high
    $ ./refit translate tank.a8 -o tank.r32 -e 0 --find-targets \
        --set 0x28=0x33 --set 0x2a=0x66,0x75,0x6c,0x6c --set 0x1000=4,0
    A8:  17 instructions in 38 bytes
    R32: 31 instructions in 93 bytes, with the address table
    instructions that only imitate flags: 0
    $ printf '2345' | ./refit run tank.r32
    .5 full
    6 full
    7 full

In `--set ADDRESS=BYTES`, the bytes are numbers from 0 to 255 with commas between them, written as
for `-e`. They go at the address and those after it, and can't run past 0xffff. The option can be
repeated, and where two overlap, the later one wins. An address may be marked by `--data`, or be past
the image's end, where the other bytes still start as zero.

Only the starting memory differs. The new code, the listing, the summary and the warnings are the
same as without the option, and the image's file isn't changed. So two kinds of setting, which would
need other code, are refused:

    $ ./refit translate tank.a8 -o tank.r32 -e 0 --find-targets --set 0x0b=33
    refit: refused: --set changes the code at 0x000b
    $ ./refit translate tank.a8 -o tank.r32 -e 0 --find-targets --set 0x26=0x10
    refit: refused: --set may send the jump at 0x0007 where survey doesn't list

- **A change to a translated instruction,** even just to an operand such as the limit in `cmp #120`.
  The new code would go on using the old value. That takes an edited image, and its own translation.
- **With `--find-targets`, a change that may give a settled jump another target,** through its table,
  its mask or its bound. One that keeps to the listed targets is taken, though checking it can take
  as long again as the survey did. To redirect a jump, give an `-e` for each target in place of
  `--find-targets`, or add `--any-target`.

## Where the indirect jumps go
`survey` works out where each indirect jump can go, and follows the code there too, until it finds
no more:

    $ ./refit survey panel.a8 -e 0
    jump 0x0010: 0x001a 0x0051 0x0060 0x007a
    unreached 0x0106-0x0161
    jumps: 1 settled, 0 open

So `--find-targets` made the same file as `-e 0x1a -e 0x51 -e 0x60 -e 0x7a` would have. The
`unreached` bytes are neither code nor marked, and here they're the panel's tables and messages. A
line such as `write 0x0006: 0x0017` is a direct write into code, which gets a translation refused.

### An open jump
A jump is *settled* if all its targets are known, and otherwise *open*. refit never guesses a
table's length, so this jump, whose index comes straight from the input, is open:

    $ ./refit assemble ../examples/tables.asm -o tables.a8 > labels
    $ ./refit survey tables.a8 -e 0x3b
    jump 0x003e: open
    unreached 0x0000-0x003a
    unreached 0x0041-0x0115
    jumps: 0 settled, 1 open
    $ ./refit translate tables.a8 -o tables.r32 -e 0x3b --find-targets
    refit: warning: the jump at 0x003e is open, and would stop the firmware if its target isn't an entry point
    ...
    $ printf '\001' | ./refit run tables.r32 -e 0x3b
    refit: stopped: jump to 0x0010, which isn't a translated entry point

Find its targets by hand, and give each an `-e`. `--listing` shows which table or vector it reads,
any missing code is among the `unreached` bytes, and a run that stops names one target. Then survey
again, since the new code may have jumps of its own:

    $ ./refit survey tables.a8 -e 0x3b -e 0x10
    jump 0x000d: 0x0010 0x0016
    jump 0x002e: 0x0035 0x0100
    jump 0x003e: open
    ...
    $ ./refit translate tables.a8 -o tables.r32 -e 0x3b -e 0x10 --find-targets
    ...
    $ printf '\001' | ./refit run tables.r32 -e 0x3b
    s

The jump stays open and the warning stays, since refit can't tell that you've given them all.

### A list with too many targets
The survey can't always tell which of a limited index's values really occur, and it doesn't guess.
So **a settled jump's list can hold addresses that it never goes to.** They come from past the
table's end, or from halves of two rows. This jump has two handlers, but the loop that shifts its
index keeps its count in a variable, so it might go round any number of times:

    $ ./refit assemble ../examples/rounds.asm -o rounds.a8 > labels
    $ ./refit survey rounds.a8 -e 0
    jump 0x0010: 0x0000 0x0013 0x0015 0x1500 0x6968
    write 0x0018: 0x1500
    ...

The same can happen if a write through a pointer makes a bound in memory untrusted, and leaves only a
wide mask. It can in a loop over handlers too, if they jump back instead of returning, or save the
counter in a variable, or the firmware has a write through a pointer.

`--find-targets` takes each of those addresses for code, often with a warning of illegal
instructions. That can get working firmware refused, if one is a variable. It can get a setting
refused too, if its bytes were read as a row, as this message's were, or taken for code:

    $ ./refit translate rounds.a8 -o rounds.r32 -e 0 --find-targets
    refit: refused: `inc 0x1500` at 0x0018 writes into code
    $ ./refit translate rounds.a8 -o rounds.r32 -e 0 --find-targets --data 0x1500 --set 0x22=72
    refit: refused: --set may send the jump at 0x0010 where survey doesn't list

Marking the variable with `--data` cures just the first. To cure both, leave out `--find-targets`, and
give an `-e` for each real target in the survey's lists. If you miss one, the firmware stops there
and names it.

    $ ./refit translate rounds.a8 -o rounds.r32 -e 0 -e 0x13 -e 0x15 --set 0x22=72
    ...
    $ printf 'a\200' | ./refit run rounds.r32
    12

### What can be settled, and the limits
A jump is settled if it goes through:
- a constant word, or a constant table of words with a limited index;
- a vector whose two bytes were stored on the way there, from constants, or from constant tables
  with the same limited index.

An index is *limited* if it's a constant, if `and` has masked it with a constant, or if `jc` or `jnc`
has kept it below the constant of a `cmp` or `cpx`. It has to be limited on every path. Other
comparisons only narrow it. Before or after, it may be copied between A and X, shifted, have a
constant added or subtracted, or be held across a call. Those steps may be in a loop, whose rounds
are followed exactly if the other register counts them from a constant. Before the limit, that's for
up to eight rounds.

**An index loses its limit if a loop can count it past 255 or below 0.** So the counter of a search
through a list that ends with 0 leaves its jump open, unless it's masked or bounded each time round,
or afterwards. Counting means adding, subtracting, or shifting a constant left. A loop is let off if
it makes no calls and the survey knows which way each of its branches goes, as in taking a remainder.

- Nothing is known of A, X, flags or variables at an entry point, given or found. So an `-e` between
  a limit and its jump opens the jump.
- A loop can still hold its index across a call to a routine that takes a settled jump, so as to call
  each handler in turn. Once it's changed after that, it has to be limited again.
- An index that's read from a variable has to be limited again.
- A byte isn't constant if it's past the image's end, or if reached code could write it, directly or
  with any X. So an indexed write up to 255 bytes before a table opens its jump. Found code can
  reopen a jump in that way, and the targets already found stay entry points.
- Writes through a pointer are taken to leave tables and vectors alone. If one doesn't, the jump
  still arrives at its address's translation, or stops and names it. In firmware with such a write,
  an index, a mask, a bound or a table's address that's read from memory, as in `cmp limit` or
  `jmi (base),x`, doesn't count as a constant.
- A target whose instruction has a marked byte is listed, but doesn't become an entry point.
- With `--any-target`, an open jump can land past a limit, so a settled jump may then go somewhere
  that isn't listed.
- A full 64 KiB image usually takes under a second or two. But a survey's effort is limited, to about
  10 s and 1 GB. Past that it warns that "the paths were too many to follow", and leaves open each
  jump that it hadn't finished with, or at worst each one that isn't through a constant word. It takes
  a tangle to get there, such as an index that's changed by a recursive routine or by thousands of
  routines in a row, or is held across a routine with thousands of table jumps. An `-e` just after
  such a call, and before the limit, spares the survey from following it.

## When data is taken for code
The image can't always settle what's code, and refit doesn't guess. It takes what follows every
branch and every call for code, unless it's marked. So a variable that's just after a branch that's
always taken, or a call that never returns, gets working firmware refused:

    $ ./refit assemble ../examples/counter.asm -o counter.a8 > labels
    $ ./refit translate counter.a8 -o counter.r32 -e 0
    refit: refused: `inc 0x0017` at 0x0006 writes into code

If the address that's written, here 0x0017, is really a variable, mark it with `--data`. The listing
then shows what comes before it, and the port can be compared with the original:

    $ ./refit translate counter.a8 -o counter.r32 -e 0 --data 0x17 --listing
    refit: warning: the instruction at 0x0017 is marked as data, and would stop the firmware if reached
    ...
    0x0014  call 0x0010       0x0030  call 0x0029
    0x0017  not translated    0x0032  or r15, r0, 23
                              0x0035  trap marked, r15
    ...
    $ printf 'ab!' | ./refit run-old counter.a8
    12F
    $ printf 'ab!' | ./refit run counter.r32
    12F

The warning is expected, since refit still can't tell that the call never returns. If another write
is refused, mark that too. A run that stops at a write into the code may need the same cure.

A range is one address, or `FIRST-LAST` with both ends included, as in `--data 0x17-0xffff`. The
option can be repeated, and ranges may overlap or lie past the image's end. The firmware can read
and write marked bytes freely.

An instruction with any marked byte isn't translated, and code isn't followed on from it. An `-e`
can't name one. If a mark is wrong and the firmware does arrive there, it stops with an error that
names the address, having done only what the original did.

## What becomes of the flags
refit first finds which flags can be read after each instruction, through branches, calls, returns
and indirect jumps, and drops the rest. Most of those that are left cost nothing, since the branch
that reads one can test the registers that it came from. In these lines from the panel's listing,
the compare has gone, and the carry is a sum that's above 255:

    0x0054  cmp #120
    0x0056  jc 0x006c         0x00d8  blt a, 120, 0x0101

    0x00fe  add 0x1001        0x01e9  ldb r7, [r0 + 0x1001]
                              0x01ed  add c, a, r7
                              0x01f0  and a, c, 255
    0x0101  jnc 0x00e2        0x01f2  ble c, 255, 0x01b8

In its tests, the panel spends under 5% of its instructions on flags. A full 64 KiB image takes
about 0.02 s to translate.

## How `run` keeps up
After its first 20,000 instructions, `run` compiles the R32's code as it's reached, into blocks of
ops for a small interpreter. The output, the count of instructions and the reason to stop are those
of running an instruction at a time.

| Module | Does |
|-|-|
| fast_machine | Chooses between running a block, recording one and taking plain steps |
| recorder | Follows the plain machine through a block. It unrolls counted loops, and gives each value of an input byte its own block if the byte chooses an indirect jump |
| symbolic | Turns arithmetic on bytes back into arithmetic on words, so a shift-and-add loop becomes a product |
| live_registers, constant_bytes | Find the registers that nothing reads, and the bytes that nothing writes |
| block_writer, batching, micro_ops | Write the ops, and run them |

test/voyage.sh makes the load that it's tuned on: a panel with 200 channels, and a million readings
that take 393 million R32 instructions. That translates in 5 ms and runs in about 0.07 s, each in
under 2 MB. Branches that the data decides cost the most, so multiplying by the reading's bits
instead of a gain's takes 0.3 s. Code that only runs once takes about five times as long as plain
steps would, and a full image of branches or indirect jumps can take about 20 MB.

## What's proved, and what's tested
The proofs don't rule out a panic unless they say so. They take refit's own models of the two
machines, a8_machine and r32_machine, to be right.

### Proved of a translation
- **What's code.** It's the entry points, all that they run on, jump or call to by a fixed address,
  and nothing else. An instruction is left out just when one of its bytes is marked, and then
  nothing is followed on from it.
- **The refusal.** Nothing is saved if an entry point is left out, or if the code writes directly
  into itself. Each of those checks names the lowest entry point or write at fault. Translating the
  code fails for no other reason, though the command can still refuse its settings or its files.
- **What's saved.** It's the whole translation, and reads back as the same firmware. Its memory
  starts as the old image, with any settings put in. Just the translated instructions' bytes are
  protected from writes, so no marked byte is.
- **Settings.** The saved firmware starts with the last byte given for each address, and with every
  other byte as it would have been. Nothing is saved if they'd change a translated instruction. The
  new code is made from the image without them, so it's the same for the same entry points and marks.
  It's only tested that settings don't affect those, and that they're refused if they redirect a
  settled jump.
- **Failures.** A command that has saved its file doesn't go on to fail, so one that can't print saves
  nothing. What's left by a save that itself fails is only tested.
- **Flags.** A flag is never dropped if some path from an entry point goes on to read it. That holds
  through branches, indirect jumps to entry points, and calls of any depth.
- **Each instruction's new code** does what the old instruction did, for all values and addressing
  modes. If the machines agree before it on A, X, memory, the serial line, the return stack and the
  flags that will be read, they agree after it. They also go to the same old address, or stop for the
  same reason. The two exceptions stop the new machine instead: a write to a protected byte, and an
  instruction that was left out. Both name the address, change no memory and send nothing.
- **Linking.** The new instructions are all put in the code, in order, and the new machine reads each
  as it was written. A jump to a fixed old address lands at the start of that address's new code.
- **Indirect jumps.** A jump to an entry point arrives at its new code, and one to any other address
  stops with an error that names it. Looking it up changes no flag, no memory, and neither A nor X.
- **The old machine's arithmetic.** A sum or a difference with its carry is the exact answer, and
  overflow is set just when the signed answer is wrong.

Each of these is proved by itself. That they add up to a whole run that matches the original's, with
each return coming back to the right new code, is only tested.

### Proved of a survey
- **Entry points.** It fails just when a given entry point's instruction has a marked byte. Otherwise
  it keeps each one that was given, and adds none that has a marked byte.
- **Writes and unreached bytes.** Given the code, it finds just the direct writes into it, and just
  the image's bytes that are neither code nor marked.
- **One instruction on the way to a jump.** If what the survey knows of A, X, the flags and a vector
  is true before an instruction, it's true after it. That supposes that the bytes which it takes for
  constants never change, and that no pointer writes the vector. It never rules out a way that a
  branch really goes, or a value that an index really has. What it knows is still true once a loop or
  a routine's jump has made it forget a part.

That it follows every path and every call, so that a settled jump goes only where it's listed, is
only tested. A survey just chooses entry points, so even a wrong one leaves all that's proved of a
translation true.

### Proved of `run`
- **Code never changes.** A protected byte keeps its first value, in plain steps and in compiled
  blocks. Part of this is checked at run time: `run` panics if it has compiled a block that would
  store straight into one.
- **Guesses.** For speed, `run` guesses that some other bytes never change. A wrong guess never stops
  the firmware as a write into code.
- **Symbolic arithmetic.** However `run` simplifies a sum, a difference, a shift, a bit operation, a
  comparison or a branch's test, it comes to what the plain machine would get. That each value is made
  only from earlier ones is checked on every call. Compiling and running the result is only tested.
- No bytes can crash the readers of R32 instructions and firmware files.

### Only tested
- Whole runs of translations. Over a thousand generated programs are run on both machines, an
  instruction at a time, and as many again with wrong marks.
- Which jumps are settled, and their targets. Hundreds of generated programs are run on the old
  machine, and their settled jumps must go only where they're listed, even if the survey ran out of
  effort. Generated dispatches are run on every input, and must take just the listed targets, or be
  open if their index isn't limited. They include counted loops, searches, loops over handlers, and
  indexes that are held across other loops.
- A survey's time and memory. Generated crowded images are surveyed with a hundredth of the effort,
  under a limit on memory. slow/limits.sh measures both at full size, and isn't run with the tests.
- That `--find-targets` makes the same file as an `-e` for each target, and how a survey is printed.
- Which settings may send a settled jump astray. Hundreds of generated programs are run on the old
  machine with settings that were taken, and their settled jumps must still go only where they're
  listed.
- Reading `--set`, and that it has no effect on the entry points, the marks or what's printed.
- That a flag which nothing can read is dropped. The search is compared with one that tries every
  path of small programs, supposing that each branch can go both ways and each call can return. The
  translator also panics if it comes to need a flag that it has dropped.
- That the output is compact, and that each jump is as short as it can be.
- That compiled blocks otherwise do what the plain machine does: recording them, finding the live
  registers, writing and running their ops, and counting their steps. The two are compared on
  generated translations, 16-bit arithmetic, arbitrary R32 code, and near misses of the idioms that
  have shortcuts, for their output, memory, steps and reason to stop. They're also compared at the
  limits on steps and on a block's size.
- That the two machines are as MACHINES.md describes them, apart from the arithmetic above.
- The assembler, the listing, the warnings and the rest of the commands. That includes reading `-e`
  and `--data`, choosing the entry points for `--any-target`, that a good translation does get saved,
  that nothing printed ends up in it, and that a save which fails leaves the earlier file or the
  whole new one.

`stet prove --list-claims` lists the claims. The main ones are on these:

| Rule | Claims |
|-|-|
| What's code, and the refusal | `Program.new`, `node_at`, `translator.translate` |
| What's saved, and settings | `settings.install`, `main.translate` |
| Failures | `main.perform` |
| Flags | `find_wanted`, in the terms of paths.stet, and `add_node` |
| Each instruction's new code | `piece_is_exact` |
| Linking and indirect jumps | `Linker.link`, `translator.translate`, `indirect_jump_is_exact` |
| A survey's entry points, writes and unreached bytes | `Survey.new`, `survey.writes_into_code`, `unreached_spans` |
| One instruction on the way to a jump | `after_is_true`, `takes_is_true`, `split_is_complete`, `forgetting_is_true` |
| Code never changes, and guesses | the type `fast_machine.Machine`, and its `run_turn` |
| Symbolic arithmetic | `Values.compute`, `compare` and `condition`, in the terms of symbolic_meaning.stet |
