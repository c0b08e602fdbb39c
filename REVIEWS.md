# Reviews

## 2027-01-07, at 4046201
One bug, and six gaps for the owner to decide. All were seen in the built program.

### What was tried
- 12,000 random logs and pin files against a model written for this review, with listings, `--now`,
  `--short`, drafts and renames. The names, exit codes, pin files and unused-pin warnings all agreed.
- Every byte value in a serial, and serials or ports with `=`, `#`, `*`, `\` or odd spaces. Files with
  CR LF, a byte order mark or NULs, and files that were cut short.
- A pin file behind a link, a dangling link or a pipe, and one changed or removed during an edit. The
  output piped into `--rename-from`, and sent to a full disk.
- Editors that fail, fork, delete their file, save another encoding or get a signal, and one on a
  terminal with the log piped in. Thirty renames at once, and thirty edits at once, lost no pin.
- 500,000 boards renamed, pinned as twins and rejected, and a serial of 15 MB. None took 5 s.

### Bug: a garbled plug stops the run if the board's unplug has its real serial
    $ printf 'plug 1-1 B\nplug 1-2 A1\377\nunplug 1-2 A17\nplug 1-2 A17\n' > log
    $ : > pins
    $ stable-names log pins
    stable-names: log:3: the serial doesn't match the attached device, 1-2

It exits with 1 and names no board. Nothing says that line 2 is garbled. Every later run on that log
fails too, even after a `reboot` line.

The right answer is exit code 0, the warning for `log:2`, and these lines:

    1-1 B = serial-B
    1-2 = port-1-2
    1-2 A17 = serial-A17

Answer 9 in NOTES.md says that a garbled serial doesn't stop the run, and its ticket's complaint was
that one bad board left the whole rack unnamed. One misread serial is all that's wrong with this log.
It passes if that serial is read rightly, or if the unplug's is the one that's misread.

There's a case for today's answer: a garbled plug counts as one with no serial, and `plug 1-2` and
then `unplug 1-2 A17` is refused too. But that refusal is the program's own choice, and not the
owner's. Rule 8 asks only that the two logs get the same names.

### For the owner to decide
The first two go further than the limits that you accepted.

1. **Quitting the editor without saving carries out a kept rename** (answer 13, which was put to you
   as "saving it unread"). The log is `plug 1 A`, `plug 2 B`, and the pin file is `* A = old`. While
   `--rename` is open, someone changes the file to `* A = new` and `* B = b`, so the rename is
   rejected. Run `--rename` again, see that the lines are stale, and leave vim with `:q!`. It exits
   with 0, and the file is `* A = old` again. The loss of `b` is reported, but that of `new` isn't.
   Should a kept text that wasn't saved again be applied?
2. **A rename can give a twin another's name, though it has no line** (answer 14, which is about a
   blank line). The pins are `1 A = left` and `2 A = right`. The log plugs and unplugs each of those
   in turn, and ends with `3 A` and `4 B` attached, so `3 A` is `port-3`. The one line `4 B = left`
   makes `3 A` be `right`. The only message is that `1 A = left` was removed.
3. **With `--short`, two boards can have one name in turn, with no warning.** `plug 1 AA123456`,
   `unplug 1`, `plug 2 BB123456` with `--short 6` names both `serial-123456`, so a script or a report
   can take one for the other. This belongs with open question 15.
4. **A twin that turns up alone can get the other's name, with no warning** (answer 1). With
   `1 A = left` and `2 A = right`, the log `plug 1 A`, `reboot`, `plug 3 A` names `3 A` `left`. The pin
   file shows that there are two such boards, and this may be either.
5. **A pin that can never apply, or a stray comment, gets no warning** (answers 6 and 8). With
   `plug 1 A`, both `1 = dut` and `* A == dut` give `serial-A`. With `* A = dut`, the line
   `plug 1 A # moved` gives `serial-A%20%23%20moved`.
6. **A last line that's cut short is taken as whole, with no warning.** That can happen if the log is
   read while it's being written. With `plug 1-1 A` and `plug 1-12 B`, an `unplug 1-12` that's cut to
   `unplug 1-1` makes `--now` list the wrong board. A rename's `2 B = right`, cut to `2 B = ri`, is
   saved. Should a last line with no ending get a warning?

Answers 10, 11, 12 and 14 were also tried, and are as NOTES.md gives them.

## 2027-01-07, at fbe3a07
Two small bugs, each of which takes a rare event, and five gaps for the owner to decide. All were seen
in the built program. The code is the same as in the review above, whose bug is still there.

### What was tried
- A disk error, a full disk, Ctrl-C and `kill -9`, injected by strace at the system calls of a draft,
  a kept draft and both kinds of rename. In 3,900 runs, the pin file was always the old or the new one.
- Vim and ed on a real terminal: suspended, in the background, inside `$(…)`, with Ctrl-C and `:cq`,
  and with the terminal closed. Also closed output streams, and a slow reader of the messages.
- A log that changes during an edit or before a kept rename is reopened, and one rename run twice.
- Odd spellings of `--short N`, repeated options, odd values of TMPDIR and VISUAL, and paths with
  newlines or bytes that aren't UTF-8. A save keeps the pin file's owner, mode and attributes.
- Twelve drafts and twelve renames at once, half of them through a link, 15 times. No pin was lost.
- Ten million events, a million reboots, and 300,000 names rotated or blanked. None took 5 s or 1 GB.

### Bug 1: names are thrown away if the editor saves with CR line endings
    $ printf 'plug 1 A\nplug 2 A\n' > log
    $ : > pins
    $ EDITOR="vim -es -c '%s/^1 A = /&left/' -c 'set ff=mac' -c wq" stable-names log pins 2> /dev/null
    1 A = port-1
    2 A = port-2

It exits with 0, pins nothing and keeps no draft, so `left` is in no file. A draft that was kept
earlier is removed too. The only messages are the usual ones for twins with no pin. A `--rename`
that's saved this way does nothing, with no message at all.

The right answer is to pin `left`, or to reject the draft and keep it. Rule 7 says that a name typed
on a board's line is never silently thrown away, and answer 12 is its only exception. Few editors are
set to these endings today, but nothing in README.md or NOTES.md rules them out.

Other files that begin with a comment go the same way. The pin file `# bench\r* A = dut\r` is taken
as having no pins, and `--rename-from` does nothing with `# bench\r1 A = new\r`. Both exit with 0.

### Bug 2: a rename that meets a disk error can remove a pin and never report it
Here the error comes when the folder is synced, just after the pin file has been replaced.

    $ echo 'plug 1 A' > log
    $ echo '* OLD = dut' > pins
    $ echo '1 A = dut' > new
    $ strace -o trace -e inject=fsync:error=EIO:when=2 stable-names log pins --rename-from new
    stable-names: pins: the system reported an error
    $ cat pins
    * A = dut

It exits with 2, and reads as if nothing was saved. A second try exits with 0, and doesn't mention
`* OLD = dut` either. Exit code 2 is right, but the run should also say that it removed that pin, or
may have. NOTES.md says that each removed pin is reported, and that message is its only record.

`--rename` does the same (`when=6`), and says that the draft is kept. Trying that draft again can then
remove a second pin, as in gap 2 below.

### For the owner to decide
1. **A log that changes while the editor is open goes unnoticed.** That's likely, since pulling a
   cable is how one tells twins apart. The log is `plug 1 A`, `plug 2 A`, and the pins are
   `1 A = left` and `2 A = right`. During `--rename`, the log gains `unplug 2` and `plug 3 A`, and you
   change `right` to `dut`. The run prints `2 A = dut` with no warning, but `--now --no-edit` then
   gives `3 A = port-3`. README.md says that the two print the same. Should the log be read again?
2. **The same rename, run twice, can remove two pins.** With `1 A = left`, `* A = dut` and the log
   `plug 1 A`, the line `1 A =` removes `left`, and then `dut` on the second run. With the twins of
   answer 14, the second run removes the pin of the twin that isn't attached. Each removal is
   reported, but a script can't safely retry `--rename-from`.
3. **A kept rename also goes stale when only the log has changed** (answer 13, which is about the pin
   file). With `* A = dut` and twins `1 A` and `2 A`, a rename has a blank for `1 A`. It's rejected
   for a typo on another line. In the next log `1 A` is alone, and so is named `dut`. Mend the typo,
   delete any line for `2 A`, and the blank that you never touched removes `* A = dut`. That's reported.
4. **A rename can make one board into twins** (answers 2 and 6). With an old pin `1 A = dut` and the
   log `plug 3 A`, the line `3 A = probe` adds a second port pin. Move that board to port 1 and then
   to port 4, and one log names it `probe`, `dut` and `port-4`, and says that it shares its serial.
5. **Three small things happen with no message.**
   - If the terminal closes or the run gets SIGTERM while the editor is open, what you saved stays in
     the temporary folder. Nothing says where, and the next run doesn't open it.
   - With `--rename-from a --rename-from b`, the file `a` is ignored.
   - A save parts the pin file from its hard links, which keep the old pins.
