; An alarm panel for the A8. Each line of input is a letter and a number from 0 to 255:
;
;   A0     runs the self-test, which prints a checksum of this image
;   B130   the bilge water is 130 cm deep, and the alarm is at 120
;   C250   the cargo's temperature has changed by a signed byte, here -6 degrees
;   D200   200 liters of diesel were burned. It prints the total so far

reading = 0x1000
digit = 0x1001
message = 0x1002        ; a pointer
number = 0x1004         ; 16 bits
diesel = 0x1006         ; 16 bits
temperature = 0x1008

start:  in
        sub #'A'
        cmp #4
        jnc start       ; skips anything that isn't a command
        shl
        tax
        call read_number
        jc too_large
        jmi handlers,x

too_large:
        lda #<too_large_text
        ldx #>too_large_text
        jmp say

self_test:
        lda #0
        sta message
        sta message + 1
        sta number
        sta number + 1
        tax
sum:    lda (message),x
        add number
        sta number
        jnc summed
        inc number + 1
summed: inc message
        jnz same_page
        inc message + 1
same_page:
        lda message
        sub #<end
        lda message + 1
        sbc #>end
        jc sum
        jmp say_number

bilge:  lda reading
        cmp #120
        jc all_well
        lda #<bilge_text
        ldx #>bilge_text
        jmp say

cargo:  lda temperature
        add reading
        jv off_scale
        sta temperature
all_well:
        lda #<ok_text
        ldx #>ok_text
        jmp say
off_scale:
        lda #<cargo_text
        ldx #>cargo_text
        jmp say

burned: lda diesel
        add reading
        sta diesel
        sta number
        lda diesel + 1
        adc #0
        sta diesel + 1
        sta number + 1

; Prints `number` in five digits, by subtracting powers of ten.
say_number:
        ldx #0
next_digit:
        lda #'0'
        sta digit
subtract:
        lda number
        sub powers,x
        sta reading
        lda number + 1
        sbc powers + 1,x
        jc digit_done
        sta number + 1
        lda reading
        sta number
        inc digit
        jmp subtract
digit_done:
        lda digit
        out
        inx
        inx
        cpx #10
        jnz next_digit
        jmp end_line

; Prints the text whose address is in A and X.
say:    sta message
        stx message + 1
        ldx #0
letter: lda (message),x
        jz end_line
        out
        inx
        jmp letter
end_line:
        lda #10
        out
        jmp start

; Reads digits into `reading`. It returns with the carry set if they don't fit in a byte.
read_number:
        lda #0
more:   sta reading
        in
        sub #'0'
        cmp #10
        jnc done
        sta digit
        lda reading
        cmp #26
        jnc failed
        shl
        shl
        add reading
        shl
        add digit
        jnc more
failed: sec
done:   ret

handlers:       .word self_test, bilge, cargo, burned
powers:         .word 10000, 1000, 100, 10, 1
ok_text:        .byte "ok", 0
bilge_text:     .byte "ALARM: bilge water high", 0
cargo_text:     .byte "ALARM: cargo temperature off scale", 0
too_large_text: .byte "bad reading", 0
end:
