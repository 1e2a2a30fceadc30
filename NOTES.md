# Notes

## Open questions
None.

## Rules that must always hold
1. Translated firmware sends the same bytes, leaves the same memory and stops for the same reason as
   the original, unless rule 4, 5 or 8 stops it first. With `--set`, that's the original with the
   same bytes put in its memory.
2. Arithmetic wraps exactly as it did on the old machine.
3. Every flag that can be read has its old value, and a flag that nothing can read isn't worked out.
4. An indirect jump arrives at the translation of its address, or stops with an error that names the
   address. It never lands anywhere else, even if it's settled and its table has changed. The
   address table lists only the entry points, given or found, unless `--any-target` is given.
5. Whatever is marked as data, a direct write into an instruction that's translated is refused, and
   no other write ever changes one. A write into code through an index or a pointer stops the
   firmware, even if the byte would keep its value.
6. A refused or failed translation leaves the output file as it was. The one exception is a disk
   that fails in the save's last sync, which may leave the whole new file.
7. However `run` speeds up the firmware, it sends the same bytes and stops for the same reason,
   after the same number of instructions, as running them one at a time would.
8. A byte that's marked as data is never code. An instruction with such a byte isn't translated, and
   firmware that arrives at it stops with an error that names its address. So a wrong mark can stop
   the firmware, but never makes it do anything else that the original wouldn't. Up to that stop, it
   sends the same bytes and leaves the same memory.
9. In firmware made with `--find-targets` and without `--any-target`, from any entry point and on
   any input, a settled jump goes only where `survey` lists, unless a write through a pointer has
   changed its table or vector.
10. `--find-targets` makes the same file as an `-e` for each entry point that `survey` finds, unless
    it refuses settings to keep rule 9.
11. A table's length is never guessed. A jump is open if its index isn't limited on some path. That
    an index which a loop steps can only hold a byte doesn't limit it.
12. Settings change only the starting memory, which has the last byte given for each address. The
    new code, the listing, the summary and the warnings are the same, byte for byte, as without
    them. So they're refused if the memory that they leave has another value in a translated
    instruction, even in an operand, or if it may break rule 9, even where the new target has an
    `-e`.
13. Whatever the image, a survey keeps to the time and memory that README.md gives.

## Other rules
### Translating
- A flag counts as read in any code that's translated, even if that could never run. None counts as
  read at an instruction that isn't translated.
- An instruction that's left out for a mark doesn't make its other bytes code, unless a translated
  one overlaps them. Its stop takes as much new code as an illegal instruction's. The summary counts
  that code on its R32 line, and leaves the instruction and its bytes out of the A8 line.
- An illegal opcode's byte counts as code, so firmware that builds code in empty memory and jumps to
  it is refused or stopped.
- Ranges for `--data` may overlap, or lie past the image's end. A marked byte can be set.
- Only a translation's first fault is named, and only at its lowest address. The order is an `-e`
  whose instruction has a marked byte, which exits with 2, a direct write into code, a byte of code
  that's set, and a jump that settings may send astray.
- Warnings come in this order: a survey that ran out of effort, illegal instructions, marked ones,
  and open jumps. Each of the last three names the lowest address, and counts any others.
- The output keeps the whole old image as data, since firmware may read its own code, and grows with
  zeros to hold the highest byte that's set. The summary's sizes are for the code alone.

### Surveying
- A path that an index's own value rules out gives no targets, and nor does one that holds it across
  a call that never returns. So a jump can be settled with none, as in `jump 0x0010:`.
- An operand such as `#3` is a constant even if something could write it, by rule 5.
- An index that's read from a table, by an index that isn't a constant, has to be limited after
  that.
- A vector is only known from direct stores, and is lost at an `inc`, a `dec` or an indexed write
  that could reach it.
- A loop is judged as a whole, with any that are nested in it. If it can wrap an index for one
  caller or on one path, then every index that it steps there loses its limit.
- A copy of an index stops narrowing it once a loop that forks has stepped either of them.
- A routine that takes a settled jump goes on at its targets. One that takes an open jump may return
  with anything changed, and so may one with any indirect jump, once a write through a pointer is
  reached.
- The jumps are only traced again for settings if those change a byte that the survey relied on.
  That has the same limit on effort, and a settled jump that's then open gets them refused.

### Files and runs
- The output can't be the input, or where standard output or standard error goes, except for
  /dev/null.
- The output is saved last. So if the listing, the summary or the labels can't be printed, as when
  `| head` cuts a long listing short, the command fails and saves nothing.
- A run ends without an error at `halt`, or at an `in` after the input has ended. Without
  `--max-steps`, it has no limit.
- `--stats` doesn't count the instruction that stops the machine, but `--max-steps` has to leave
  room for it. So a run of N instructions needs a limit of N + 1.
