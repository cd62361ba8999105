#!/bin/sh
# Checks a file far larger than any paper's tables: first as an honest author would print it, and
# then with the standard errors of every hundredth pair of rows swapped.
set -eu

# Prints 10,000 entries. Neighbors' errors differ at least threefold, so a swap always shows.
print_tables() {
  awk -v spoil="$1" 'BEGIN {
    srand(1)
    print "table,term,estimate,se,t,lower,upper"
    for (i = 0; i < 10000; i++) error[i] = (1 + rand()) * (i % 2 ? 0.6 : 0.1)
    for (i = 0; i < 10000; i++) {
      t = rand() * 10 - 5
      b = t * error[i]
      size = t < 0 ? -t : t
      stars = size > 2.575829 ? "***" : size > 1.959964 ? "**" : size > 1.644854 ? "*" : ""
      shown = spoil && i % 200 < 2 ? error[i + 1 - 2 * (i % 2)] : error[i]
      f = "%." (2 + i % 5) "f"
      printf "%d,x%d," f "%s,(" f "),%.2f," f "," f "\n", i / 50, i, b, stars, shown, t,
        b - 1.959964 * error[i], b + 1.959964 * error[i]
    }
  }'
}

check() {
  "$PROGRAM" --stars '* p<0.1, ** p<0.05, *** p<0.01' --confidence 95% --df normal "$@" > out
}

print_tables 0 | check
test "$(cat out)" = '10,000 entries: 0 impossible, 10,000 possible.'

code=0
print_tables 1 | check || code=$?
test "$code" = 1
test "$(tail -n 1 out)" = '10,000 entries: 100 impossible, 9,900 possible.'
test "$(grep -c 'have swapped the standard error$' out)" = 100

# No limit is put on a figure's digits.
digits=$(awk 'BEGIN { for (i = 0; i < 250; i++) printf "1729" }')
code=0
printf 'estimate,se,t\n0.%s,0.%s,1.%s\n' "$digits" "$digits" "$digits" | check || code=$?
test "$code" = 1
test "$(tail -n 1 out)" = '1 entry: 1 impossible, 0 possible.'

# This gap takes 20,001 places to see, whatever --decimals asks for.
zeros=$(awk 'BEGIN { for (i = 0; i < 20000; i++) printf "0" }')
code=0
printf 'estimate,se,t\n1.%s0,1.%s0,1.%s9\n' "$zeros" "$zeros" "$zeros" | check --decimals 2 || code=$?
test "$code" = 1
test "$(sed -n 's/.* must be .* to //p' out)" = "1.${zeros}2"
