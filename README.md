# refit

Translates firmware for an old 8-bit accumulator machine, the A8, into firmware for a newer register
machine with no condition flags, the R32. It needs only the binary image and its entry points.

Both machines are invented. [MACHINES.md](MACHINES.md) describes them, and refit can run either.

## Try it
Build it with `stet build`, which writes tmp/main. This makes an image of an alarm panel, ports it,
and sends it three readings:

    $ cp tmp/main tmp/refit && cd tmp
    $ ./refit assemble ../examples/panel.asm -o panel.a8 > labels
    $ ./refit translate panel.a8 -o panel.r32 -e 0 -e 0x1a -e 0x51 -e 0x60 -e 0x7a
    A8:  106 instructions in 262 bytes
    R32: 162 instructions in 504 bytes, with the address table
    instructions that only imitate flags: 8
    $ printf 'B130\nD200\nD255\n' | ./refit run panel.r32
    ALARM: bilge water high
    00200
    00455

| Command | Does |
|-|-|
| `translate IMAGE -o FILE -e ADDRESS...` | Translates all the code that the entry points lead to. `--listing` prints it beside the old code |
| `run FILE`, `run-old IMAGE` | Runs it on the R32 or the A8, with the serial line on standard input and output. They take `-e ADDRESS` (0 by default), `--max-steps N` and `--stats` |
| `assemble SOURCE -o IMAGE` | Makes an A8 image to try, and prints its labels |

Give an `-e` for each address that the firmware starts at, or that an indirect jump goes to. A jump
to any other stops with an error that names the address. With `--any-target`, a jump can go to any
translated instruction, and the output is larger.

A direct write into code gets the translation refused. One through an index or a pointer stops the
translated firmware just before the write.

The exit code is 1 for a refusal, a mistake in the source or a run that ends in an error, and 2 for
an option or a file that can't be used.

## What becomes of the flags
refit first finds which flags can be read after each instruction, through branches, calls, returns
and indirect jumps, and drops the rest. Most of those that are left cost nothing, since the branch
that reads one can test the registers that it came from. In these lines from the panel's listing,
the compare has gone, and the carry is a sum that's above 255:

    0x0054  cmp #120
    0x0056  jc 0x006c         0x00d8  blt a, 120, 0x0101

    0x00fe  add 0x1001        0x01e9  ldb r7, [r0 + 0x1001]
                              0x01ed  add c, a, r7
                              0x01f0  and a, c, 255
    0x0101  jnc 0x00e2        0x01f2  ble c, 255, 0x01b8

In its tests, the panel spends under 5% of its instructions on flags. A full 64 KiB image takes
about 0.02 s to translate.

## How `run` keeps up
After its first 20,000 instructions, `run` compiles the R32's code as it's reached, into blocks of
ops for a small interpreter. The output, the count of instructions and the reason to stop are those
of running an instruction at a time.

| Module | Does |
|-|-|
| fast_machine | Chooses between running a block, recording one and taking plain steps |
| recorder | Follows the plain machine through a block. It unrolls counted loops, and gives each value of an input byte its own block if the byte chooses an indirect jump |
| symbolic | Turns arithmetic on bytes back into arithmetic on words, so a shift-and-add loop becomes a product |
| live_registers, constant_bytes | Find the registers that nothing reads, and the bytes that nothing writes |
| block_writer, batching, micro_ops | Write the ops, and run them |

test/voyage.sh makes the load that it's tuned on: a panel with 200 channels, and a million readings
that take 393 million R32 instructions. That translates in 5 ms and runs in about 0.07 s, each in
under 2 MB. Branches that the data decides cost the most, so multiplying by the reading's bits
instead of a gain's takes 0.3 s. Code that only runs once takes about five times as long as plain
steps would, and compiled code can take up to 8 MB.

## What's proved, and what's tested
Proved:
- The new code for each load, store, arithmetic, logic, shift, compare, flag and `in` instruction
  leaves A, X, memory and each wanted flag as the old instruction did, unless it stops at a write to
  a protected byte. That holds for all values and addressing modes, given that the flags it needs
  were right before it. Each branch's test passes just when the old branch would be taken.
- On the old machine, a sum or a difference with its carry is the exact answer, and overflow is set
  just when the signed answer is wrong.
- The code that's found has every entry point, and everything that it runs on, jumps or calls to by
  a fixed address. The check for direct writes fails just when one of those instructions writes
  directly to a byte of one of them.
- The new machine reads each instruction as it was encoded, and none changes a protected byte when
  they're run one at a time. This and the first rule are about that plain machine, and not the
  compiled blocks that `run` mostly uses.
- No bytes can crash the readers of R32 instructions and firmware files.

Only tested:
- Finding which flags are wanted. It's compared with a search of every path of small programs. The
  translator also panics if it comes to need a flag that it has just dropped.
- Whole translations, including jumps, calls, returns, the address table, and which bytes are
  protected. Over a thousand generated programs are run on both machines, an instruction at a time.
- That compiled blocks do what the plain machine does, and so that they leave protected bytes alone.
  The two are compared on generated translations, 16-bit arithmetic and arbitrary R32 code, for their
  output, memory, steps and reason to stop.
- The assembler, the file's layout, the commands, and that a failed translation leaves the earlier
  output as it was.
