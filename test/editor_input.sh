#!/bin/sh
# The editor's keys come from the terminal, and never from the command's own input. This needs real
# descriptors, so it runs the built program under util-linux's script and setsid.
set -e
set -u
unset VISUAL

if ! script -qec true /dev/null < /dev/null > /dev/null 2>&1 || ! setsid -w true; then
  echo "needs util-linux's script and setsid" > "$SKIP_FILE"
  exit 0
fi

printf 'plug 1 A\nplug 2 A\n' > log

# This editor names the first board with the first line that it reads.
cat > editor <<'END'
read -r keys
sed -i "s/^1 A = /&$keys/" "$1"
END
export EDITOR="sh editor" SHELL=/bin/sh

expect_name() {
  printf '1 A = %s\n2 A = port-2\n' "$1" | diff - out || { echo "after: $command"; exit 1; }
  rm -f out pins
}

for command in \
  '"$PROGRAM" /dev/stdin pins < log > out' \
  'cat log | "$PROGRAM" /dev/stdin pins > out' \
  'echo other | "$PROGRAM" log pins > out' \
  '"$PROGRAM" log pins <&- > out' \
  '"$PROGRAM" log pins > out'
do
  echo typed | script -qec "$command" /dev/null || true
  expect_name typed

  # With no terminal, the editor gets no keys at all.
  echo other | setsid -w sh -c "$command" || true
  expect_name port-1
done
