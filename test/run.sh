#!/bin/sh
# Tries the built program's dry run, on a chain that's far longer than any board's.
set -e

for n in $(seq 5000); do
  echo "device d$n ir 128"
  echo "register idcode length 128 opcode 1"
  echo "id $n"
done > long.chain

"$PROGRAM" long.chain read d5000 idcode --dry-run > out
grep -q '^data frame, 640,000 bits: 0*$' out
grep -q '^  *639872  *128  d5000.idcode ' out

"$PROGRAM" --help | grep -q usage
