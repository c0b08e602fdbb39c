#!/bin/sh
# Tests the output and exit codes of the built program, $PROGRAM. It runs in an empty folder.
set -e
set -u

# Runs a command, saves what it prints in the files out and err, and checks its exit code.
expect_exit() {
  expected_code=$1
  shift
  code=0
  "$@" > out 2> err || code=$?
  if [ "$code" != "$expected_code" ]; then
    echo "$*: expected exit code $expected_code, but got $code: $(cat err)"
    exit 1
  fi
}

expect_text() {
  grep -qF -- "$2" "$1" || { echo "expected '$2' in $1, but got: $(cat "$1")"; exit 1; }
}

printf 'plug 1-1 A\nplug 1-2\n' > log
expect_exit 0 "$PROGRAM" log pins
expect_text out '1-1 A = serial-A'

expect_exit 0 "$PROGRAM" --help
expect_text out usage

# A real editor, whose command has arguments.
unset VISUAL
printf 'plug 1-1 A\nplug 1-2 A\n' > log
printf '1-1 A = left\n1-2 A = right\n' > expected
expect_exit 0 env EDITOR="sed -i -e '/^1-1/s/$/left/' -e '/^1-2/s/$/right/'" "$PROGRAM" log pins
diff expected out
diff expected pins

# A rejected draft is kept beside the pins, wherever they are, and opened again.
mkdir config work
cd work
expect_exit 1 env EDITOR="sed -i -e '/^1-1/s/$/left/' -e 's/^1-2.*/1-1 A = right/'" \
  "$PROGRAM" ../log ../config/pins
expect_text err 'both pin 1-1 A'
expect_text ../config/pins.draft '1-1 A = right'
test ! -e ../config/pins

expect_exit 0 env EDITOR="sed -i 's/^1-1 A = right/1-2 A = right/'" "$PROGRAM" ../log ../config/pins
diff ../expected ../config/pins
test "$(ls -A ../config)" = pins

# The pin file may be a link, which stays one.
ln -s ../config/pins linked
: > ../config/pins
expect_exit 0 env EDITOR="sed -i -e '/^1-1/s/$/left/' -e '/^1-2/s/$/right/'" "$PROGRAM" ../log linked
diff ../expected ../config/pins
test -L linked

# A named pipe in the draft's place is refused, and not waited for.
mkfifo pins.draft
expect_exit 2 timeout 20 env EDITOR=true "$PROGRAM" ../log pins
expect_text err "pins.draft: it's a pipe"

# A rename goes through the link too. One that changes nothing leaves the very same file.
printf '1-1 A = right\n1-2 A = left\n' > swapped
expect_exit 0 "$PROGRAM" ../log linked --rename-from swapped
diff swapped ../config/pins
test -L linked
ln ../config/pins same
touch -t 200001010000 same
expect_exit 0 "$PROGRAM" ../log linked --rename-from /dev/stdin < swapped
diff swapped out
test same -ef ../config/pins
test ../log -nt same
