#!/bin/sh
# Replays a million events on 100,000 ports, and pins 50,000 twins from one draft.
set -e
unset VISUAL

awk 'BEGIN {
  for (round = 0; round < 5; round++) {
    for (i = 0; i < 100000; i++) {
      if (i < 50000) print "plug p" i " clone"
      else print "plug p" (50000 + (i + round) % 50000) " S" i
    }
    for (i = 0; i < 100000; i++) print "unplug p" i
  }
}' > log

EDITOR="sed -i -E 's/^(p[0-9]+) clone = /&board-\1/'" "$PROGRAM" log pins > out 2> err
test "$(wc -l < out)" -eq 500000
test "$(wc -l < pins)" -eq 50000
awk '$4 != ($2 == "clone" ? "board-" $1 : "serial-" $2) { print "wrong name: " $0; exit 1 }' out
