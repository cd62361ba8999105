#!/bin/sh
# Checks a grid far larger than any paper's, with tabs and in LaTeX: first as an honest author would
# print it, and then with the standard errors of the first two models swapped in every 20th block.
set -eu

# Prints 1,000 blocks of 10 models. Neighbors' errors differ at least threefold, so a swap shows.
print_grid() {
  awk -v spoil="$1" 'BEGIN {
    srand(1)
    for (block = 0; block < 1000; block++) {
      top = "x" block; errors = ""; limits = ""
      for (i = 0; i < 10; i++) error[i] = (1 + rand()) * (i % 2 ? 0.6 : 0.1)
      for (i = 0; i < 10; i++) {
        t = rand() * 10 - 5
        b = t * error[i]
        size = t < 0 ? -t : t
        stars = size > 2.575829 ? "***" : size > 1.959964 ? "**" : size > 1.644854 ? "*" : ""
        shown = spoil && block % 20 == 0 && i < 2 ? error[1 - i] : error[i]
        top = top sprintf("\t%.3f%s", b, stars)
        errors = errors sprintf("\t(%.3f)", shown)
        limits = limits sprintf("\t[%.3f, %.3f]", b - 1.959964 * error[i], b + 1.959964 * error[i])
      }
      print top; print errors; print limits
    }
    print "N\t526"
  }'
}

as_latex() {
  printf '%s' '\begin{tabular}{l*{10}{c}}'
  tr '\t' '&' | sed -e 's/-/$-$/g' -e 's/\*\**/\\sym{&}/g' -e 's/$/ \\\\/'
  printf '%s\n' '\end{tabular}'
}

check() {
  "$PROGRAM" --grid se,ci --stars '* p<0.1, ** p<0.05, *** p<0.01' --confidence 95% --df normal
}

print_grid 0 | check > out
test "$(cat out)" = 'Not checked: line 3001 (N).
10,000 entries: 0 impossible, 10,000 possible.'

code=0
print_grid 1 | check > out || code=$?
test "$code" = 1
test "$(tail -n 1 out)" = '10,000 entries: 100 impossible, 9,900 possible.'
test "$(grep -c 'this entry and line [0-9]*, column [12] have swapped the standard error$' out)" = 100

code=0
print_grid 1 | as_latex | check > latex_out || code=$?
test "$code" = 1
cmp out latex_out
