#!/bin/sh
# A log in a file is read again when the editor closes, and one from a pipe or standard input isn't.
# This needs real descriptors and pipes, so it runs the built program.
set -e
set -u
unset VISUAL

# This editor names both twins, while another board is plugged in.
cat > editor <<'END'
sed -i -e 's/^1 A = /&left/' -e 's/^2 A = /&right/' "$1"
echo 'plug 3' >> log
END
export EDITOR="sh editor"
ln -s /dev/stdin input

expect_names() {
  for option in --now --rename; do
    printf 'plug 1 A\nplug 2 A\n' > log
    rm -f fifo
    mkfifo fifo
    : > pins
    timeout 20 sh -c "$2 pins $option" > out || { echo "failed: $2 pins $option"; exit 1; }
    printf "1 A = left\n2 A = right\n$1" | diff - out || { echo "after: $2 pins $option"; exit 1; }
  done
}

expect_names '' '"$PROGRAM" < log /dev/stdin'
expect_names '' '"$PROGRAM" < log /dev/fd/0'
expect_names '' '"$PROGRAM" < log input'
expect_names '' 'cat log | "$PROGRAM" /dev/stdin'
expect_names '' 'cat log | "$PROGRAM" 3<&0 /dev/fd/3'
expect_names '' 'cat log > fifo & "$PROGRAM" fifo'
expect_names '' '{ cat log; rm fifo; } > fifo & "$PROGRAM" fifo'

expect_names '3 = port-3\n' '"$PROGRAM" log'
expect_names '3 = port-3\n' '"$PROGRAM" < log log'
expect_names '3 = port-3\n' '"$PROGRAM" 3< log /dev/fd/3'

# A rename that's left as it opened reads the pin file again too, unless that's a pipe.
echo 'plug 1 A' > log
echo '* A = dut' | EDITOR=true "$PROGRAM" log /dev/fd/3 --rename 3<&0 > out
echo '1 A = dut' | diff - out
