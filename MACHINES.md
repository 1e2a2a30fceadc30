# The two machines
Both are invented. All numbers of more than one byte are stored lowest byte first.

## The old machine: A8
It has an 8-bit accumulator A, an 8-bit index X, 64 KiB of memory for both code and data, a serial
line, and a stack of 32 return addresses that only `call` and `ret` can reach. Addresses wrap from
0xffff to 0. An image is the memory's first bytes, and the rest is zero. At the start, A, X and the
flags are zero.

| Flag | Is set when |
|-|-|
| C, carry | a sum is above 255, a difference is below 0, or a 1 is shifted out |
| Z, zero | the 8-bit result is 0 |
| V, overflow | a sum or difference of signed bytes is outside -128 to 127 |

An instruction is an opcode and up to two bytes of operand. Where the table says *m*, the mode is
added to the opcode.

| Mode | Written | Means |
|-|-|-|
| 0 | `#n` | the byte n, which is only for reading |
| 1 | `a` | the address a |
| 2 | `a,x` | the address a + X |
| 3 | `(a),x` | the 16-bit address that's stored at a, plus X |

| Opcode | Instruction | Does | Reads | Sets |
|-|-|-|-|-|
| 01 | `halt` | stops | | |
| 02 | `ret` | returns from the latest call | | |
| 03 | `jmp a` | jumps | | |
| 04 | `call a` | calls | | |
| 08, 09 | `jnc a`, `jc a` | jumps if C is clear, or set | C | |
| 0a, 0b | `jnz a`, `jz a` | jumps if Z is clear, or set | Z | |
| 0c, 0d | `jnv a`, `jv a` | jumps if V is clear, or set | V | |
| 10 | `nop` | nothing | | |
| 11, 12 | `shl`, `shr` | shifts A by one bit, and brings in 0 | | C Z |
| 13, 14 | `rol`, `ror` | shifts A by one bit, and brings in C | C | C Z |
| 15, 16 | `inx`, `dex` | X + 1, X - 1 | | Z |
| 17, 18 | `tax`, `txa` | copies A to X, or X to A | | Z |
| 19, 1a | `clc`, `sec` | clears or sets C | | C |
| 1b | `tfa` | A = C + 2 Z + 4 V | C Z V | |
| 1c | `taf` | takes C, Z and V from bits 0, 1 and 2 of A | | C Z V |
| 1d | `in` | reads A from the serial line, or stops if the input has ended | | Z |
| 1e | `out` | sends A | | |
| 20, 24 | `sta m`, `stx m` | stores A or X | | |
| 28, 2c | `inc m`, `dec m` | m + 1, m - 1 | | Z |
| 30 | `jmi m` | jumps to the 16-bit address that's stored at m | | |
| 40, 44 | `lda m`, `ldx m` | loads A or X | | Z |
| 48, 4c | `add m`, `adc m` | A + m, A + m + C | C for `adc` | C Z V |
| 50, 54 | `sub m`, `sbc m` | A - m, A - m - C | C for `sbc` | C Z V |
| 58, 5c, 60 | `and m`, `or m`, `xor m` | combines A with m | | Z |
| 64, 68 | `cmp m`, `cpx m` | A - m or X - m, for the flags alone | | C Z |

Any other opcode, including 0, is an illegal instruction of one byte, which stops the machine.

### Assembly language
A line has an optional `label:`, a statement, and an optional `; comment`. A statement is an
instruction or one of these:

    name = value            names a value
    .org value              fills with zeros up to that address
    .byte 1, 'a', "text"    bytes
    .word label, 0x1234     16-bit words

A value is a number, a name or a `'c'`, or the sum or difference of two. With `<` or `>` before it,
it's the low or the high byte of that. `=` and `.org` can only use names from earlier lines.

## The new machine: R32
It has sixteen 32-bit registers, of which r0 is always zero, and no flags. Code is in a read-only
memory of its own. Data is in 64 KiB of memory, where an address is the low 16 bits of its sum, and
where a write to a protected byte stops the machine. The serial line and the return stack are like
the A8's.

In this table, *d* and *s* are registers, and *t* is a register or a constant. Arithmetic wraps at
32 bits, and a shift uses the low five bits of its count. The relations are `eq ne lt ge gt le`, of
unsigned numbers.

| Opcode | Instruction | Does |
|-|-|-|
| 0 to 7 | `add sub and or xor andn shl shr d, s, t` | d = s *op* t. `andn` is s and not t |
| 8 to 13 | `s`*relation* `d, s, t` | d = 1 if s *relation* t, and otherwise 0 |
| 14, 15 | `ldb ldw d, [s + t]` | loads 8 or 16 bits of data |
| 16 | `stb d, [s + t]` | stores the low 8 bits of d |
| 17, 18 | `ldc16 ldc24 d, [s + t]` | loads 16 or 24 bits from the code |
| 19 to 24 | `b`*relation* `s, t, target` | jumps if s *relation* t |
| 25 to 27 | `jmp target`, `call target`, `ret` | as on the A8 |
| 28 | `jr d` | jumps to the code address in d |
| 29, 30 | `in d`, `out d` | reads a byte, or sends d's low byte |
| 31 | `trap reason, d` | stops: 0 halt, 1 illegal, 2 untranslated, 3 marked as data. d holds the A8 address at fault |

The first byte is 8 × opcode + form, and the second is 16 × d + s. The form says where t is:

| Form | 0 | 1 | 2 | 3, 4, 5 | 6 | 7 |
|-|-|-|-|-|-|-|
| t | 0 | 1 | 255 | the next 1, 2 or 4 bytes | the register in the next byte | the register in s's place, and s is d |

A target is a signed distance from the instruction's first byte. It comes last, and has 1, 2 or 4
bytes. A branch's second byte is 16 × s + that size. `jmp` and `call` have the size as their form,
and like `ret` have no register byte. A trap has its reason in the place of s.

### A firmware file
| Bytes | Holds |
|-|-|
| 4 | `R32F` |
| 4 | the code address to boot at. r15 then holds the A8 address to start at, and the rest are zero |
| 4, 4 | the sizes of the code, up to 16 MiB, and of the data, up to 64 KiB |
| | the code, and then the data memory's first bytes |
| 4 each | the first and last address of each protected span, in rising order |
| 4 | the CRC-32 of everything before |
