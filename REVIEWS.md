# Reviews

## 2027-01-07, at 4046201
One bug, and six gaps for the owner to decide. All were seen in the built program.

### What was tried
- 12,000 random logs and pin files against a model written for this review, with listings, `--now`,
  `--short`, drafts and renames. The names, exit codes, pin files and unused-pin warnings all agreed.
- Every byte value in a serial, and serials or ports with `=`, `#`, `*`, `\` or odd spaces. Files with
  CR LF, a byte order mark or NULs, and files that were cut short.
- A pin file behind a link, a dangling link or a pipe, and one changed or removed during an edit. The
  output piped into `--rename-from`, and sent to a full disk.
- Editors that fail, fork, delete their file, save another encoding or get a signal, and one on a
  terminal with the log piped in. Thirty renames at once, and thirty edits at once, lost no pin.
- 500,000 boards renamed, pinned as twins and rejected, and a serial of 15 MB. None took 5 s.

### Bug: a garbled plug stops the run if the board's unplug has its real serial
    $ printf 'plug 1-1 B\nplug 1-2 A1\377\nunplug 1-2 A17\nplug 1-2 A17\n' > log
    $ : > pins
    $ stable-names log pins
    stable-names: log:3: the serial doesn't match the attached device, 1-2

It exits with 1 and names no board. Nothing says that line 2 is garbled. Every later run on that log
fails too, even after a `reboot` line.

The right answer is exit code 0, the warning for `log:2`, and these lines:

    1-1 B = serial-B
    1-2 = port-1-2
    1-2 A17 = serial-A17

Answer 9 in NOTES.md says that a garbled serial doesn't stop the run, and its ticket's complaint was
that one bad board left the whole rack unnamed. One misread serial is all that's wrong with this log.
It passes if that serial is read rightly, or if the unplug's is the one that's misread.

There's a case for today's answer: a garbled plug counts as one with no serial, and `plug 1-2` and
then `unplug 1-2 A17` is refused too. But that refusal is the program's own choice, and not the
owner's. Rule 8 asks only that the two logs get the same names.

### For the owner to decide
The first two go further than the limits that you accepted.

1. **Quitting the editor without saving carries out a kept rename** (answer 13, which was put to you
   as "saving it unread"). The log is `plug 1 A`, `plug 2 B`, and the pin file is `* A = old`. While
   `--rename` is open, someone changes the file to `* A = new` and `* B = b`, so the rename is
   rejected. Run `--rename` again, see that the lines are stale, and leave vim with `:q!`. It exits
   with 0, and the file is `* A = old` again. The loss of `b` is reported, but that of `new` isn't.
   Should a kept text that wasn't saved again be applied?
2. **A rename can give a twin another's name, though it has no line** (answer 14, which is about a
   blank line). The pins are `1 A = left` and `2 A = right`. The log plugs and unplugs each of those
   in turn, and ends with `3 A` and `4 B` attached, so `3 A` is `port-3`. The one line `4 B = left`
   makes `3 A` be `right`. The only message is that `1 A = left` was removed.
3. **With `--short`, two boards can have one name in turn, with no warning.** `plug 1 AA123456`,
   `unplug 1`, `plug 2 BB123456` with `--short 6` names both `serial-123456`, so a script or a report
   can take one for the other. This belongs with open question 15.
4. **A twin that turns up alone can get the other's name, with no warning** (answer 1). With
   `1 A = left` and `2 A = right`, the log `plug 1 A`, `reboot`, `plug 3 A` names `3 A` `left`. The pin
   file shows that there are two such boards, and this may be either.
5. **A pin that can never apply, or a stray comment, gets no warning** (answers 6 and 8). With
   `plug 1 A`, both `1 = dut` and `* A == dut` give `serial-A`. With `* A = dut`, the line
   `plug 1 A # moved` gives `serial-A%20%23%20moved`.
6. **A last line that's cut short is taken as whole, with no warning.** That can happen if the log is
   read while it's being written. With `plug 1-1 A` and `plug 1-12 B`, an `unplug 1-12` that's cut to
   `unplug 1-1` makes `--now` list the wrong board. A rename's `2 B = right`, cut to `2 B = ri`, is
   saved. Should a last line with no ending get a warning?

Answers 10, 11, 12 and 14 were also tried, and are as NOTES.md gives them.
