; A tank's level alarm. Each ship has its own limit, message and count of alarms so far.
alarms = 0x1000

start:  in
        cmp limit
        jnc alarm
        jmi normal
dot:    lda #'.'
        out
        jmp start
alarm:  inc alarms
        lda alarms
        add #'0'
        out
        ldx #0
letter: lda text,x
        jz start
        out
        inx
        jmp letter
normal: .word dot
limit:  .byte '5'
text:   .byte " high", 10, 0
