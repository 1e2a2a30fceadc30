; Counts the bytes that it's sent, until a '!'. Its variable follows a call that never returns.
start:  in
        cmp #'!'
        jz fault
        inc count
        lda count
        out
        jmp start
fatal:  lda #'F'
        out
        halt
fault:  call fatal
count:  .byte '0'
