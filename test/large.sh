#!/bin/sh
# Replays a million events on 100,000 ports, and pins 50,000 twins from one draft. Then it
# renames a board on every port, and shortens the names.
set -e
unset VISUAL

awk 'BEGIN {
  for (round = 0; round < 5; round++) {
    for (i = 0; i < 100000; i++) {
      if (i < 50000) print "plug p" i " clone"
      else print "plug p" (50000 + (i + round) % 50000) " S" i
    }
    for (i = 0; i < 100000; i++) print "unplug p" i
  }
}' > log

EDITOR="sed -i -E 's/^(p[0-9]+) clone = /&board-\1/'" "$PROGRAM" log pins > out 2> err
test "$(wc -l < out)" -eq 500000
test "$(wc -l < pins)" -eq 50000
awk '$4 != ($2 == "clone" ? "board-" $1 : "serial-" $2) { print "wrong name: " $0; exit 1 }' out

# The same twins are left blank in the editor, and each has a pin at a port that's not in the log.
sed 's/^p/q/' pins > moved
EDITOR=true "$PROGRAM" log moved > out 2> err
test "$(grep -c ' clone = port-' out)" -eq 250000
test "$(grep -c "isn't used" err)" -eq 50000
test ! -e moved.draft

# Every serial is garbled, which gives the names of a log with no serials, and a warning per port.
LC_ALL=C sed "s/\$/ $(printf '\377\377')/" log > garbled
cut -d ' ' -f 1,2 log > bare
"$PROGRAM" garbled pins > out 2> err
"$PROGRAM" bare pins | cmp - out
test "$(wc -l < out)" -eq 500000
test "$(grep -c 'is garbled' err)" -eq 100000

# The last round stays attached, and its 100,000 boards are all renamed. Its twins have moved from
# the ports that begin with q, and take those pins' names.
head -n 900000 log > attached
"$PROGRAM" attached pins | tail -n 100000 > expected
"$PROGRAM" attached pins --now | cmp - expected
sed -E 's/serial-/dut-/' expected > new
"$PROGRAM" attached moved --rename-from new > out 2> err
cmp new out
test "$(grep -c 'removed the pin q' err)" -eq 50000
test "$(wc -l < moved)" -eq 100000

# In the editor, every one of those pins gets another name.
EDITOR="sed -i 's/ = / = new-/'" "$PROGRAM" attached moved --rename > out 2> err
test "$(grep -c 'changed the pin' err)" -eq 100000
sed 's/ = / = new-/' new | cmp - out
test "$(grep -c ' = new-' moved)" -eq 100000
test ! -e moved.rename

# The 50,000 serials S50000 to S99999 are attached together. Their last five characters tell them
# apart, but with just the last one they all clash, and keep their long names.
"$PROGRAM" log pins > long
"$PROGRAM" log pins --short 5 > out
sed 's/serial-S/serial-/' long | cmp - out
"$PROGRAM" log pins --short 1 > out 2> err
cmp long out
test "$(grep -c 'is used whole' err)" -eq 50000
