# Reviews

## 2027-01-08, of 0a35235
Two bugs, both in `survey` and `--find-targets`. No port that was saved gave a wrong answer.

### What was tried
- Over 100,000 generated programs, ported and run against an A8 written afresh from MACHINES.md. They
  had sums of several bytes, deep calls, `--set`, `--data`, `--any-target`, `--max-steps`, overlapping
  instructions, and code and variables that wrap at 0xffff. The output and the stop always agreed.
- 63,000 generated surveys, each also with settings. No settled jump went where it wasn't listed, and
  no setting was refused where a survey of the edited image kept to the listed targets.
- Malformed settings and those at the limits, 65,535 `--set`s and 50,000 `--data`s.
- Outputs that are the input, links, pipes or devices. Full and closed streams. Empty images, firmware
  that's cut short, and firmware given as an image.
- Large images in shapes that could make a survey or the linker slow.

### Bug 1: a search loop's counter is taken for a limited index, so data is read as a table's rows
This looks a command's letter up in a list that ends with 0, and jumps through a table of two rows.
The `.org` stands for the rest of an image: it takes 256 bytes from the table on.

    $ echo 'start: in;sta 0x1000;ldx #0
    find: lda keys,x;jz start;cmp 0x1000;jz found;inx;jmp find
    found: txa;shl;tax;jmi handlers,x
    one: lda #49;out;jmp start
    two: lda text;out;jmp start
    keys: .byte "AB", 0;handlers: .word one, two;text: .byte "high", 0;.org 0x200' | tr ';' '\n' > a.asm
    $ refit assemble a.asm -o a.a8 > labels
    $ refit survey a.a8 -e 0
    jump 0x0019: 0x0000 0x001c 0x0022 0x6867 0x6968
    unreached 0x0029-0x01ff
    jumps: 1 settled, 0 open
    $ refit translate a.a8 -o a.r32 -e 0 --find-targets --set 0x30=72
    refit: refused: --set may send the jump at 0x0019 where survey doesn't list

**The right answer** is `jump 0x0019: open`, or just `0x001c 0x0022`, which are all that it can take.
X isn't one constant, and no `and`, `cmp` or `cpx` limits it. NOTES.md's rule 11 and README.md say that
a table's length is never guessed. (README.md also lets a constant index have a constant added. If
that's meant to cover a loop with no bound, it should say so, with what follows from it.)

**What it did.** It called the jump settled, with a table of 128 rows. 0x6968 and 0x6867 are the
letters of "high". They become entry points, with a warning of illegal instructions. Changing the
message to "High", which is what `--set` is for, is refused with exit 1. An `-e` for both handlers, or
`--data 0x29-0xffff`, doesn't help while `--find-targets` is given.

It can also get working firmware refused with no settings. Put these in place of the last three lines:

    one: inc count
    two: lda count;out;jmp start
    keys: .byte "AB", 0;handlers: .word one, two;.word count;count: .byte 48;.org 0x200

Given `ABCA`, `run-old` sends `112`, and so does the port with `-e 0 -e 0x1c -e 0x1f`. With
`-e 0 --find-targets`, it's ``refused: `inc 0x002f` at 0x001c writes into code``, though 0x002f is a
variable that nothing runs or jumps to.

### Bug 2: a survey can take over seven times the memory that it's limited to
This holds 1,000 vectors across a routine that has 5,000 table jumps, in 55,390 bytes:

    $ awk 'BEGIN {
      for (i = 0; i < 1000; i++) {
        v = 62000 + 2 * i
        print "lda #<e;sta " v ";lda #>e;sta " v + 1 ";call r;in;jz c" i ";jmi " v ";c" i ":"
      }
      print "e: halt;r: in;and #254;tax"
      for (i = 0; i < 5000; i++) print "in;jz d" i ";jmi t,x;d" i ":"
      print "ret;t:"
      for (i = 0; i < 128; i++) print ".word h" i
      for (i = 0; i < 128; i++) print "h" i ": ret"
    }' | tr ';' '\n' > big.asm
    $ refit assemble big.asm -o big.a8 > labels
    $ refit survey big.a8 -e 0

**The right answer** is to give up within "about 10 s and 1 GB", which README.md promises of any tangle.

**What it did.** It took 7.7 GB and 18 s before it warned and printed its report. With 500 vectors and
2,000 jumps, it took 1.7 GB. Real firmware is unlikely to have this shape.

### Gaps for the owner to decide
1. **A limit that's an operand can't be set** (open question 1). That's the example panel's bilge
   limit: `--set 0x55=100` is refused. Adding `--data 0x55` gets it saved with only a warning, and
   that firmware stops at its first bilge reading.
2. **A ship can't be given another handler** under `--find-targets`, even with an `-e` for it (open
   question 2). README.md's way round, `--any-target`, checks nothing. examples/tables.asm with
   `-e 0 --find-targets --any-target --set 0x108=0x3b` is saved with no warning, and stops at the
   input `B`, since the new target wasn't translated.
3. **A harmless setting can be refused if the survey runs out of effort.** Lowering a bound from 2 to
   1, which only takes a target away, was refused as "may send the jump" in an image that had a tangle
   elsewhere. NOTES.md allows that, but README.md says that a setting which keeps to the listed
   targets is taken.
4. **Running out of effort can reopen a jump that was settled in an earlier round.** A jump whose index
   went through a two-instruction routine was left open by a tangle in one of its own targets.
   README.md only says that of a jump that the survey "hadn't finished with".
5. **A write into code through an index is only found when it happens** (rule 5). `ldx #0`, `lda 0,x`,
   `sta 0,x`, as in a memory test, ports with no warning and then stops.

## 2027-01-08, a second review, of 9872148
Two more bugs, both in `survey` and `--find-targets`. The numbers go on from the first review's. None
was found in `run`, the new code, the listing or the assembler.

### What was tried
- `run`'s compiled blocks, on 81,000 generated programs, of which 78,000 ran past the 20,000 steps
  where compiling starts. They had products, quotients, CRCs, sums of up to eight bytes, dispatches,
  recursion and rare faults. The output, the count of steps and the stop agreed with an R32 written
  afresh from MACHINES.md, and the output with `run-old` for as long as both ran.
- Input that arrives a few bytes at a time, and runs of up to 200 million steps through full images.
- 1,500 listings, with up to 367 KB of new code. Each matched the saved file, disassembled afresh, and
  its old column assembled back to the image's code. The summaries' counts of instructions were right.
- Whether a survey lists too much or settles too little, on some 50 handwritten dispatches. Whether it
  runs out of effort, on 5,000 small programs made of everyday routines.
- Odd assembly text and options. Twenty saves to one file at once, a save that runs out of room, an
  image from a pipe, firmware that's replaced while it runs, and `run` piped into itself.

### Bug 3: an index that's shifted in a counted loop gets false targets, and working firmware is refused
This chooses one of two handlers by the input's top bit, which it shifts down six times:

    $ echo 'start: in;and #0x80;ldx #6
    shift: shr;dex;jnz shift;tax;jmi table,x
    one: lda #1
    two: add #48;out;inc 0x1000;jmp start
    table: .word one, two;text: .byte "high", 0;.org 0x100' | tr ';' '\n' > a.asm
    $ refit assemble a.asm -o a.a8 > labels
    $ refit survey a.a8 -e 0
    jump 0x000b: 0x0000 0x000e 0x0010 0x1000 0x6968
    write 0x0013: 0x1000
    unreached 0x0019-0x00ff
    jumps: 1 settled, 0 open
    $ refit translate a.a8 -o a.r32 -e 0 --find-targets
    refit: refused: `inc 0x1000` at 0x0013 writes into code

**The right answer** is `jump 0x000b: 0x000e 0x0010`, no `write` line, and a saved port. X can only be
0 or 2, and README.md says that a masked index may be shifted. Six `shr`s in a row do get just the two
targets. With `-e 0 -e 0xe -e 0x10` and no `--find-targets`, the port matches `run-old` on all 256 bytes.

**What it did.** It listed three targets that the jump can't take. 0x1000 is half of one row and half
of the next, and 0x6968 is "hi". So the counter at 0x1000 was called code. `--data 0x1000` gets it
saved, but changing the message by `--set 0x1d=72` is then refused. Without the `.org`, the jump is
open. Unlike bug 1's, this index is masked, and its loop has a constant count.

### Bug 4: a 42-byte image uses up a survey's whole effort
This holds a command in A across two plain loops, neither of which changes A:

    $ echo 'start: in;sta 0x1000;in;tax;call fill;call pause;and #2;tax;jmi table,x
    fill: sta 0x2000,x;inx;dec 0x1000;jnz fill;ret
    pause: dex;jnz pause;ret
    one: out
    two: jmp start
    table: .word one, two' | tr ';' '\n' > b.asm
    $ refit assemble b.asm -o b.a8 > labels
    $ refit survey b.a8 -e 0
    refit: warning: the paths were too many to follow, so more jumps may be open
    jump 0x000f: open
    unreached 0x0022-0x0029
    jumps: 0 settled, 1 open

**The right answer** is `jump 0x000f: 0x0022 0x0023`. The mask is two instructions before the jump, on
the only path. The owner allows a survey to give up, but README.md says that "it takes a tangle to get
there", such as recursion or thousands of routines that change the index.

**What it did.** It gave up after over 2 s and 587 MB. The port from `--find-targets` is saved with
warnings, and stops at its first command. 66 of the 5,000 small programs ran out of effort too. This is
the lesser bug, since it warns, and README.md's way round, here `-e 0xc`, works.

### More gaps for the owner to decide
6. **A settled jump's list can hold addresses that it never goes to, and README.md doesn't warn of
   that.** These two follow its rules, but do the same harm as bugs 1 and 3:
   - A loop that calls each handler in turn. X is forgotten at the handlers, so the odd indexes are
     listed too, as 0x1000 and 0x6800. `--find-targets` then refuses `sta 0x1000` as a write into code.

         start: ldx #0;next: call poll;inx;inx;cpx #4;jc next;jmp start
         one: in;two: sta 0x1000;out;ret
         poll: jmi table,x;table: .word one, two;.byte "high", 0

   - A mask that only strips parity, and then a bound in memory. A write through a pointer doesn't
     reopen this jump, as the ticket expects. It stays settled, with 128 rows in place of two. So
     "high" is listed as targets, and `--set 0x1c=72` is refused.

         start: in;and #0x7f;cmp rows;jnc start;shl;tax;jmi table,x
         one: sta (buffer),x;two: out;jmp start
         buffer: .word 0x2000;rows: .byte 2;table: .word one, two;.byte "high", 0;.org 0x200
