#!/bin/sh
# Runs the built program, $PROGRAM, on trees far larger than an appliance's.
set -eu

# 100 subsystems, with 1,003 failures in all, that share one power supply.
awk 'BEGIN {
  print "Leak: any of"
  for (s = 0; s < 100; s++) {
    print " s" s ": all of\n  cause" s ": any of"
    for (n = 0; n < 7; n++) print "   c" s "." n
    print "  guard" s ": any of\n   power"
    for (n = 0; n < 3; n++) print "   g" s "." n
  }
  print "power: 2 of\n a\n b\n c"
}' > plant
"$PROGRAM" plant --out sheets > out
grep -qx 'Single failures that are enough by themselves: 0' out
grep -qx 'Pairs in which neither failure is enough alone: 2100' out
test "$(cat sheets/*.svg | grep -c '>power<')" = 101  # 100 triangles, and one branch.

# As a part, the power supply pairs with each of the 700 causes.
"$PROGRAM" plant --part power --out sheets > out
grep -qx 'Pairs in which neither failure is enough alone: 2800' out

# A chain that's 20,000 gates deep, in which each gate has two ways to the next.
awk 'BEGIN {
  for (n = 0; n < 10000; n++) {
    print "g" n ": all of\n a" n ": any of\n  g" n + 1 "\n  x\n b" n ": any of\n  g" n + 1 "\n  y"
  }
}' > chain
"$PROGRAM" chain > out
grep -q 'S1  \[F3\] g10000$' out
grep -q 'P1  \[F1\] x  +  \[F2\] y$' out

# No link of that chain can be a part, since they all share x and y.
"$PROGRAM" chain --part g5000 2> err && exit 1
grep -q '"g5000" can.t be one part, since "[xy]" is inside it' err

# A name takes time in step with its length, whatever it's made of: letters, words, colons, wide
# letters, Hebrew, accents, zero-width spaces or joiners.
for piece in 'a' 'a ' ':' '\346\260\264' '\327\251' '\314\201' '\342\200\213' '\342\200\215'; do
  awk -v piece="$piece" 'BEGIN {
    printf "T: any of\n a"
    for (n = 0; n < 300000; n++) printf "%s", piece
    if (piece == ":") printf "a"  # A name that ends with a colon is refused.
  }' > long_name
  timeout 30 "$PROGRAM" long_name --out sheets > out
  grep -qx 'Single failures that are enough by themselves: 1' out
done

# Close names are found without comparing every pair, which would take minutes for these 30,000
# gates. Their names have no digits, and share their first 40 words. Only the last two are close.
awk 'function name(n,    code, word) {
  for (code = n + 100000; code > 0; code = int(code / 10)) word = word substr("abcdefghij", code % 10 + 1, 1)
  return start word " " word
}
BEGIN {
  for (n = 0; n < 40; n++) start = start "valve "
  for (n = 0; n < 30000; n++) print name(n) ": any of\n " name(n + 1)
  print " " name(n) "s"
}' > alike
timeout 60 "$PROGRAM" alike > out 2> err
test "$(cut -d '"' -f 1 err)" = 'fault-sheets: warning: line 60001: '
