# Notes

## Open questions
- **Where may an indirect jump land?** The spec only says that an untranslated address is an error.
  The address table lists the entry points, so a jump into the middle of a translated routine stops
  with that error too. `--any-target` lists every translated instruction. It isn't the default, since
  it makes the output larger, and saves each flag that's read in a register. The example panel's
  code would be 1,099 bytes instead of 504, with 28 instructions for flags instead of 8.
- **What about a write into code through an index or a pointer?** The spec only refuses direct ones,
  and these can't be seen beforehand. The new machine stops with an error just before such a write,
  since going on would run a stale translation. It does so even if the byte would keep its value, so
  a memory test that writes each byte back stops too. The alternative is to let that write pass.
- **Is it code after a branch that's always taken, or a call that never returns?** It's taken to be.
  So firmware that keeps a variable just after `sec` and `jc`, or after such a call, runs on the old
  machine but is refused, or stopped if it writes there by an index. A flag that's only read there
  is worked out, too. The alternative is an option that marks such addresses as data.

## Rules that must always hold
1. Translated firmware sends the same bytes, leaves the same memory and stops for the same reason as
   the original, unless rule 4 or 5 stops it first.
2. Arithmetic wraps exactly as it did on the old machine.
3. Every flag that can be read has its old value, and a flag that nothing can read isn't worked out.
4. An indirect jump arrives at the translation of its address, or stops with an error that names the
   address. It never lands anywhere else.
5. Firmware that writes directly into its own code is refused, and no other write ever changes code.
6. A refused or failed translation leaves the output file as it was. The one exception is a disk
   that fails in the save's last sync, which may leave the whole new file.
7. However `run` speeds up the firmware, it sends the same bytes and stops for the same reason, after
   the same number of instructions, as running them one at a time would.

## Other rules
- Both sides of every branch are taken to be code, and so is what follows every call, even if it
  could never run. So a direct write to a variable that's placed there is refused too.
- An illegal opcode that may be reached is translated as a stop, with a warning. Its byte counts as
  code, so firmware that builds code in empty memory and jumps to it is refused or stopped.
- A refusal names the direct write with the lowest address.
- The output keeps the whole old image as data, since firmware may read its own code. The summary's
  sizes are for the code alone.
- The output can't be the input, or where standard output or standard error goes, except for
  /dev/null.
- The output is saved last. So if the listing, the summary or the labels can't be printed, as when
  `| head` cuts a long listing short, the command fails and saves nothing.
- A run ends without an error at `halt`, or at an `in` after the input has ended. Without
  `--max-steps`, it has no limit.
- `--stats` doesn't count the instruction that stops the machine, but `--max-steps` has to leave room
  for it. So a run of N instructions needs a limit of N + 1.
