#!/bin/sh
# Runs the built program, $PROGRAM, on a real disk. It starts in an empty folder.
set -eu

mkdir family
cat > family/people.csv <<'END'
name,household,country,ships_abroad,spend_min,spend_max
Ada,Okafor,Nigeria,yes,10,30
Zoë Berg,Berg,Sweden,yes,20,40
END

"$PROGRAM" draw family 2027 --currency EUR > summary
grep -q '2 people, 2 households, 2 countries' summary
grep -q 'present to Zoë Berg' family/2027/notes/Ada.txt
grep -q 'Spend 20 to 30 EUR' 'family/2027/notes/Zoë Berg.txt'
ls -l family/2027/notes/Ada.txt | grep -q '^-rw-------'
