count = 0x1500
rounds = 0x1501

start:  lda #6
        sta rounds
        in
        and #0x80
shift:  shr
        dec rounds
        jnz shift
        tax
        jmi table,x
one:    lda #1
two:    add #'0'
        out
        inc count
        jmp start
table:  .word one, two
text:   .byte "high", 0
        .org 0x100
