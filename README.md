# refit

Translates firmware for an old 8-bit accumulator machine, the A8, into firmware for a newer register
machine with no condition flags, the R32. It needs only the binary image and its entry points.
