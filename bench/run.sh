#!/bin/bash
# Prints a build's best time of five, and its peak memory, on each net that loads.sh wrote.
# Usage: bench/run.sh PROGRAM FOLDER [NAME...]
set -eu
program=$1 folder=$2
shift 2
[ $# -gt 0 ] || set -- ackermann sort trees product reverse tiny wires islands branches diagrams counter

TIMEFORMAT=%R
for name; do
  net=$folder/$name.net
  peak=$(env time -f %M "$program" "$net" 2>&1 > "$folder/$name.out")
  best=$(for _ in 1 2 3 4 5; do { time "$program" "$net" > /dev/null; } 2>&1; done | sort -n | head -1)
  printf '%-10s %7s s %9s KB\n' "$name" "$best" "$peak"
done
