# Reviews

## 2027-01-08, of 0a35235
Two bugs, both in `survey` and `--find-targets`. No port that was saved gave a wrong answer.

### What was tried
- Over 100,000 generated programs, ported and run against an A8 written afresh from MACHINES.md. They
  had sums of several bytes, deep calls, `--set`, `--data`, `--any-target`, `--max-steps`, overlapping
  instructions, and code and variables that wrap at 0xffff. The output and the stop always agreed.
- 63,000 generated surveys, each also with settings. No settled jump went where it wasn't listed, and
  no setting was refused where a survey of the edited image kept to the listed targets.
- Malformed settings and those at the limits, 65,535 `--set`s and 50,000 `--data`s.
- Outputs that are the input, links, pipes or devices. Full and closed streams. Empty images, firmware
  that's cut short, and firmware given as an image.
- Large images in shapes that could make a survey or the linker slow.

### Bug 1: a search loop's counter is taken for a limited index, so data is read as a table's rows
This looks a command's letter up in a list that ends with 0, and jumps through a table of two rows.
The `.org` stands for the rest of an image: it takes 256 bytes from the table on.

    $ echo 'start: in;sta 0x1000;ldx #0
    find: lda keys,x;jz start;cmp 0x1000;jz found;inx;jmp find
    found: txa;shl;tax;jmi handlers,x
    one: lda #49;out;jmp start
    two: lda text;out;jmp start
    keys: .byte "AB", 0;handlers: .word one, two;text: .byte "high", 0;.org 0x200' | tr ';' '\n' > a.asm
    $ refit assemble a.asm -o a.a8 > labels
    $ refit survey a.a8 -e 0
    jump 0x0019: 0x0000 0x001c 0x0022 0x6867 0x6968
    unreached 0x0029-0x01ff
    jumps: 1 settled, 0 open
    $ refit translate a.a8 -o a.r32 -e 0 --find-targets --set 0x30=72
    refit: refused: --set may send the jump at 0x0019 where survey doesn't list

**The right answer** is `jump 0x0019: open`, or just `0x001c 0x0022`, which are all that it can take.
X isn't one constant, and no `and`, `cmp` or `cpx` limits it. NOTES.md's rule 11 and README.md say that
a table's length is never guessed. (README.md also lets a constant index have a constant added. If
that's meant to cover a loop with no bound, it should say so, with what follows from it.)

**What it did.** It called the jump settled, with a table of 128 rows. 0x6968 and 0x6867 are the
letters of "high". They become entry points, with a warning of illegal instructions. Changing the
message to "High", which is what `--set` is for, is refused with exit 1. An `-e` for both handlers, or
`--data 0x29-0xffff`, doesn't help while `--find-targets` is given.

It can also get working firmware refused with no settings. Put these in place of the last three lines:

    one: inc count
    two: lda count;out;jmp start
    keys: .byte "AB", 0;handlers: .word one, two;.word count;count: .byte 48;.org 0x200

Given `ABCA`, `run-old` sends `112`, and so does the port with `-e 0 -e 0x1c -e 0x1f`. With
`-e 0 --find-targets`, it's ``refused: `inc 0x002f` at 0x001c writes into code``, though 0x002f is a
variable that nothing runs or jumps to.

### Bug 2: a survey can take over seven times the memory that it's limited to
This holds 1,000 vectors across a routine that has 5,000 table jumps, in 55,390 bytes:

    $ awk 'BEGIN {
      for (i = 0; i < 1000; i++) {
        v = 62000 + 2 * i
        print "lda #<e;sta " v ";lda #>e;sta " v + 1 ";call r;in;jz c" i ";jmi " v ";c" i ":"
      }
      print "e: halt;r: in;and #254;tax"
      for (i = 0; i < 5000; i++) print "in;jz d" i ";jmi t,x;d" i ":"
      print "ret;t:"
      for (i = 0; i < 128; i++) print ".word h" i
      for (i = 0; i < 128; i++) print "h" i ": ret"
    }' | tr ';' '\n' > big.asm
    $ refit assemble big.asm -o big.a8 > labels
    $ refit survey big.a8 -e 0

**The right answer** is to give up within "about 10 s and 1 GB", which README.md promises of any tangle.

**What it did.** It took 7.7 GB and 18 s before it warned and printed its report. With 500 vectors and
2,000 jumps, it took 1.7 GB. Real firmware is unlikely to have this shape.

### Gaps for the owner to decide
1. **A limit that's an operand can't be set** (open question 1). That's the example panel's bilge
   limit: `--set 0x55=100` is refused. Adding `--data 0x55` gets it saved with only a warning, and
   that firmware stops at its first bilge reading.
2. **A ship can't be given another handler** under `--find-targets`, even with an `-e` for it (open
   question 2). README.md's way round, `--any-target`, checks nothing. examples/tables.asm with
   `-e 0 --find-targets --any-target --set 0x108=0x3b` is saved with no warning, and stops at the
   input `B`, since the new target wasn't translated.
3. **A harmless setting can be refused if the survey runs out of effort.** Lowering a bound from 2 to
   1, which only takes a target away, was refused as "may send the jump" in an image that had a tangle
   elsewhere. NOTES.md allows that, but README.md says that a setting which keeps to the listed
   targets is taken.
4. **Running out of effort can reopen a jump that was settled in an earlier round.** A jump whose index
   went through a two-instruction routine was left open by a tangle in one of its own targets.
   README.md only says that of a jump that the survey "hadn't finished with".
5. **A write into code through an index is only found when it happens** (rule 5). `ldx #0`, `lda 0,x`,
   `sta 0,x`, as in a memory test, ports with no warning and then stops.
