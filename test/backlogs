# Each of these prints the blocks of 5,000 writes, which leave a source of 100,000 blocks in pieces.
shapes='rising falling scattered nested'

rising() { seq 0 2 9998; }
falling() { seq 9998 -2 0; }
scattered() { seq 5000 | awk '{ print $1 * 7919 % 99991 }'; }

nested() {
  seq 0 4999 |
    awk '{ from = int($1 / 50) * 1000; by = $1 % 50 * 9; print from + by "-" from + 999 - by }'
}
