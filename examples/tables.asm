vector = 0x1000

start:  in
        sub #'A'
        cmp #3
        jnc start
        shl
        tax
        call prompt
first:  jmi commands,x
status: lda #'s'
        out
        jmp start
select: in
        sub #'0'
        tax
        call prompt
        cpx #2
        jnc start
        lda lows,x
        sta vector
        lda highs,x
        sta vector + 1
second: jmi vector
prompt: lda #'>'
        out
        ret
bilge:  lda #'b'
        out
        jmp start

spare:  in
        shl
        tax
loose:  jmi commands,x

masked: in
        and #2
        tax
third:  jmi pair,x
swap:   sta pair
        jmp masked
poke:   inc masked + 2
        jmp masked

        .org 0x100
cargo:  lda #'c'
        out
        jmp start
commands:
        .word select, status, select, spare
lows:   .byte <cargo, <bilge
highs:  .byte >cargo, >bilge
pair:   .word swap, poke
