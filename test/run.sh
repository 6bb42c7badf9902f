#!/bin/sh
# Tries the built program's dry run on very large chains and scripts, and then its help.
set -e

# A chain that's far longer than any board's.
for n in $(seq 5000); do
  echo "device d$n ir 128"
  echo "register idcode length 128 opcode 1"
  echo "id $n"
done > long.chain

"$PROGRAM" long.chain read d5000 idcode --dry-run > out
grep -q '^data frame, 640,000 bits: 0*$' out
grep -q '^  *639872  *128  d5000.idcode ' out

# A write to a chip with far more ids than any has.
{
  echo "device d ir 16"
  echo "register r length 128 opcode 0"
  seq 5000 | sed 's/.*/register id& length 128 opcode &\nid &/'
} > ids.chain

"$PROGRAM" ids.chain write d r 1 --dry-run > out
test "$(grep -c '^data frame' out)" = 5001
test "$(grep -c '^the write goes on' out)" = 1

# A script that's far longer than any bring-up, with the most fields that a set can name.
{
  echo "device d ir 2"
  echo "register r length 128 opcode 1"
  seq 0 127 | sed 's/.*/field f& &/'
} > fields.chain
yes "set d r $(seq -s ' ' -f 'f%g=1' 0 127)" | head -n 2000 > long.steps

"$PROGRAM" fields.chain run long.steps --dry-run > out
test "$(grep -c '^data frame, 128 bits: 1*$' out)" = 2000

# The same script, with a nudge for each field.
sed 's/=/-=/g' long.steps > nudges.steps
"$PROGRAM" fields.chain run nudges.steps --dry-run > out
test "$(grep -c '^data frame, 128 bits: ?*$' out)" = 2000

"$PROGRAM" --help | grep -q usage
