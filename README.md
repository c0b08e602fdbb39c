# stable-names

stable-names gives each board on a test host a name that lasts across reboots and reshuffled cables.
It reads a log of plug and unplug events and a file of the names that you've chosen, which are
called pins. It then prints the name that the board gets at each plug.

    stable-names LOG PINS [--now] [--no-edit] [--short N] [--rename | --rename-from FILE]

Build it with `stet release -o out/stable-names`, and put out/ on your PATH. Then try this:

    $ printf 'plug 1-1 A17\nplug 1-2\nplug 1-4\nunplug 1-1\nplug 1-3 A17\n' > log
    $ echo '1-2 = probe' > pins
    $ stable-names log pins
    1-1 A17 = serial-A17
    1-2 = probe
    1-4 = port-1-4
    1-3 A17 = serial-A17

Each line has a board's port, its serial if it has one, and its name. The board A17 keeps its name
when it moves to another port. The other two have no serial, so they're known by their ports, and
one of them is pinned as `probe`.

With `--now`, you get only the boards that are attached when the log ends, in the order of their
last plugs. Their names still come from the whole log.

    $ stable-names log pins --now
    1-2 = probe
    1-4 = port-1-4
    1-3 A17 = serial-A17

## The log and the pin file

| In the log | Means |
|-|-|
| `plug PORT [SERIAL]` | A board is attached. |
| `unplug PORT [SERIAL]` | It's removed. The serial may be left out, and is ignored if the board has none. |
| `reboot` | Every board is removed. |

| In the pin file | Names |
|-|-|
| `* SERIAL = NAME` | The board with that serial on any port, unless the serial is duplicated |
| `PORT SERIAL = NAME` | The board with that serial at that port. This wins over a `*` pin. |
| `PORT = NAME` | The board with no serial at that port |

A port is one word, and a serial may have spaces in it. A name is a letter or a digit, and then
letters, digits or `- . _ ~ %`, all ASCII.

Both files are UTF-8, and their lines end with LF or CR LF. Blank lines, and lines that begin with
`#`, are skipped. A carriage return with text on both sides of it is a mistake, even in a comment,
in the pin file and in the lines that you write for twins or a rename.

The log is more forgiving, since a comment or a serial there may hold any bytes. A serial with a
control character, or with bytes that aren't UTF-8, is garbled. It counts as left out, and you get a
warning for each port where one is plugged in.

## How a board is named

A pinned name always wins. A board with no pin gets a generated name, which is `serial-` and its
serial. If it has no serial, or its serial is duplicated, the name is `port-` and its port.

A serial is duplicated if the log has it at two ports at once, or at two ports where it's pinned.
Boards with such a serial are called twins.

A generated name that a pin has taken gets a `_` in front, as in `_serial-A17`. If a board gets a
generated name, there's a warning for each pin for its serial whose name isn't printed.

## Naming twins

Twins that have no pin open in your editor (VISUAL or EDITOR), with a line for each. This text is
called a draft. For a log with `plug 2-1 0001` and `plug 2-2 0001`, it has these lines:

    2-1 0001 =
    2-2 0001 =

Write a name after each `=`, or leave it blank to keep the port's name. Your names are added to the
pin file, and used at once. With `--no-edit` the editor never opens, and with `--now` it lists only
the twins that are attached.

If a line is wrong, as with a name before the `=`, or if two lines pin the same device, nothing is
pinned and no names are printed. The draft is kept beside the pin file as PINS.draft. The next run
opens it again, with a line added for each twin that it doesn't mention.

You can pull cables while the editor is open, here or in a rename. The log is read again when the
editor closes, and your lines are judged, and the names printed, by what it has then. If it's
refused or can't be read, no pin is saved and your text is kept. A log from a pipe or standard input
is read only once.

## Renaming

`--rename` opens your editor with a line for each attached board, and its pinned name if it has one.
Comments list the pins that name no attached board. `--rename-from FILE` takes the same lines from a
file. Both then print what `--now --no-edit` would. Here a hub with two twins has been moved:

    $ printf 'plug 3-1 A\nplug 3-2 A\n' > log
    $ printf '1-1 A = left\n1-2 A = right\n' > pins
    $ printf '3-1 A = left\n3-2 A = right\n' > new
    $ stable-names log pins --rename-from new
    stable-names: removed the pin 1-1 A = left
    stable-names: removed the pin 1-2 A = right
    3-1 A = left
    3-2 A = right

A board's own pin is the one that names it before the rename. All lines take effect together, so
names can be swapped.

| If you | Then |
|-|-|
| write a different name | It replaces the name in the board's own pin. |
| name a board with no own pin | A pin is added at the end. It's `* SERIAL` if the serial isn't duplicated and no pin had it, and otherwise it's at the board's port. |
| leave a blank | The board's own pin is removed, and the usual rules name it. |
| write the name of a pin that names no attached board | That pin is removed. |
| give a board no line | It keeps its own pin. |

Each pin that's removed or changed is reported as it was. The pin file's other lines stay as they
are, and it isn't written if nothing changes. If the save fails, the file may be the old one or the
new one, so you're told which pins may have been removed or changed.

Nothing is renamed in any of these cases:
- A line can't be read, or isn't for an attached board.
- Two lines have the same board or the same name.
- A line takes a name that a board with no line keeps.
- The pin file changed while the editor was open.

The editor's text is then kept as PINS.rename. The next `--rename` opens it again, with a line added
for each attached board that it doesn't mention.

If you leave the text exactly as it opened, nothing is renamed either. A new text is dropped, and
the names are printed from the files as they are by then. A kept text stays, and the exit code
is 1. To carry it out, change it (a comment will do). To be rid of it, delete PINS.rename.

`--rename` can't go with `--no-edit` or `--rename-from`.

## Short names

With `--short N`, a name that's generated from a serial uses only its last N characters. N is from 1
to 99. It goes with every other option, and changes no pinned name, no name from a port and no file.

    $ printf 'plug 1-1 066DFF555654725187123456\nplug 1-2 A17\n' > log
    $ : > pins
    $ stable-names log pins --short 6
    1-1 066DFF555654725187123456 = serial-123456
    1-2 A17 = serial-A17

Two boards that are attached together never share a name. So if their short names would be the same,
both keep their long names for the whole log, and you get a warning for each. Use a larger N, or pin
one of them.

## Exit codes

| Code | Means |
|-|-|
| 0 | The names were printed. |
| 1 | The log or the pin file has a mistake, a draft or a rename was rejected, you left a kept rename as it opened, the editor failed, or `--rename` found no editor. |
| 2 | The command line is wrong, or a file can't be read or written. |

## Limits

**Names**
- A twin that turns up alone can get the other's name, with no warning. With `1 A = left` and
  `2 A = right`, the log `plug 1 A`, `reboot`, `plug 3 A` names `3 A` `left`.
- With `--short`, two boards that are never attached together can have one name, with no warning.

**The editor**
- In a draft, a name before the `=` goes unnoticed if the line then spells another board. Say that
  the log has both `1 A` and, at another time, `1 A left`. Typing `left` before the first one's `=`
  makes the second one's blank line. It passes and pins nothing, and `1 A` gets only the usual
  warning for a twin with no pin.
- If the terminal closes or the run gets SIGTERM during an edit, what you saved stays in the
  temporary folder. Nothing says where, and the next run doesn't open it.

**Renames**
- A kept text is reopened as you wrote it, though the pin file or the log may have changed since. It
  can then put old names back, and a blank can remove a pin that it didn't before. So check its
  lines.
- A blank can give one twin the other's name. Say that `1 A = left` and `2 A = right` only take
  turns, and `2 A` is attached. A blank on its line removes `right`, so A no longer counts as
  duplicated, and that board is named `left`. Giving one of those names to another board can do the
  same to a twin that has no pin, even if it has no line.
- The same rename, run twice, can remove a second pin, since a blank removes whichever one names the
  board by then. So a script shouldn't simply retry `--rename-from`.
- Naming a board that has an old pin at another port adds a second port pin. A log that has it at
  both ports then takes it for twins.
- If `--rename-from` is given twice, the first file is ignored.
- An edited `--rename` hangs if the pin file is a named pipe.

**Files**
- There's no warning for a pin that can never apply, such as `* A == dut`, or `1 = dut` for a board
  that has a serial.
- A line can't end with a comment, since a serial may have `#` in it. So `plug 2 A # moved` is a
  board whose serial is `A # moved`, with no warning.
- A form feed, a vertical tab, U+0085, U+2028 and U+2029 don't end a line. If your editor ended
  every line with one of them, a draft or a rename would be one long comment, and its names would be
  dropped.
- A last line that's cut short is taken as whole, as when the log is read while it's being written.
- A save parts the pin file from its hard links, which keep the old pins.

## What's proved

The compiler proves the rules below for any log, pin file, draft and rename, with or without
`--short`. In short, they say which name each board gets, which texts are accepted and what is saved
from them. The next section lists what's only tested.

The proofs are about runs that don't panic or run out of memory. They trust the standard library to
read, write and remove files, run the editor and print. "Your text" is whatever the editor leaves
when it exits with code 0, whether or not you saved it.

### Each board gets the right name
These rules are about one log. Another log can give a board another name, as when it shows a twin.
- Two boards that are attached at the same time never have the same name.
- A board whose serial isn't duplicated has the same name on every port. With no pin and no
  `--short`, it's named from that serial.
- A twin or a board with no serial is named from its port, unless it's pinned there.
- A board that's pinned at its port gets that name. A `*` pin applies unless its serial is
  duplicated, or is pinned at a port where the log has it.
- Pinning twins renames no other board, unless you give one of them that board's generated name.
- With `--short N`, a name that's generated from a serial uses its last N characters, unless two
  attached boards would then share a name. No other name changes, nor which twins need a pin.
- A pin is picked for a warning exactly when no board gets its name, and a board with its serial
  gets a generated one.

### The files are read, and the names printed, in full
- Each event in the log is replayed once, in order, and the pins are exactly the pin file's lines.
- A file passes its checks unless a line is malformed or contradicts earlier ones. An unplug is
  refused for its serial only if it and the board both have one, and they differ.
- A plug or an unplug with a garbled serial is replayed as that line with no serial.
- A pin file, a draft or a rename never passes if a line has a carriage return with text on both
  sides of it.
- A line is printed for each plug, in order, with the board's name. With `--now`, just the attached
  boards are printed, in the order of their last plugs and with those same names.
- After a draft or a rename is saved, the names come from the new pins.
- Before your text is judged, or names are printed after an edit, the log is read again, unless it
  was found to be a pipe or standard input. Both then go by that log. If it's refused or can't be
  read, no pin is saved.

### A draft only adds pins, and isn't lost
These rules are for a run that isn't a rename. With `--now`, only attached twins are asked about.
- If a twin has no pin, no names are printed until the editor has run, unless you have no editor or
  pass `--no-edit`. The editor never takes the command's redirected input for your keys.
- A new draft has a line with no name for each such twin, and no other. A kept draft is reopened
  with one added for each that it doesn't mention.
- A draft passes its checks exactly when all of these hold:
  - The pin file is valid, and every line of the draft can be read.
  - Each line with no name has just the port and serial of a board in the log.
  - No two lines pin the same device or give the same name.
  - Each other line is a pin that's saved already, or gives a twin in the log that has no pin a name
    that no pin has.
- If two lines pin the same device, or a line with no name isn't for a board in the log, nothing is
  pinned, no names are printed, and the draft is kept.
- Your text is kept before the pin file is touched, and is removed only after its pins are saved. A
  draft that another run has kept meanwhile isn't lost.
- Saving only adds to the end of the pin file. The result reads back as the old pins and every name
  that you wrote, and nothing else, whatever characters the ports and serials have.

### A rename does just what its lines say
- Afterward, each board has the name that you wrote on its line, and an attached board with no line
  keeps a name that came from a pin. This says nothing of a board with a blank, or of one with no
  line and a generated name. Either can end up with another pin's name, even its twin's.
- The new pin file is valid, and has just the pins that the table under Renaming gives. A pin is
  changed or removed only if you gave its board another name or a blank, or if it named no attached
  board and you gave its name away.
- The lines pass their checks exactly when each can be read and is for a different attached board,
  no name is on two of them, and none has a name that a board with no line keeps.
- The whole rename is saved in one write, and only if it changes the pin file. That write is made on
  condition that the file hasn't changed since it was read, which for `--rename` is before the edit.
- Once that write has been tried, each pin that it removes or changes is picked for a report. That's
  so even if the write fails, unless it was refused because the file had changed.
- The text that's prepared for the editor has a line for each attached board, with its pinned name
  or a blank. A kept text gets such a line for each board that it doesn't mention.
- If you leave the text as it opened, neither the pin file nor a kept text is written or removed.
  Any other text is kept before the pin file is touched, and that run removes it only after the
  rename is saved.

## What's only tested

**The world outside the program**
- Crashes, failing disks, two runs at once and the running of the editor are only tested. So is
  telling a pipe or standard input from a file.
- Tests show that a kept text doesn't overwrite another file. A PINS.draft or PINS.rename that's a
  link, the log or the pin file is refused. That's checked just before each write, so a link that's
  made in the instant between can be missed.

**What you type and what you're told**
- The command line, the exit codes, the kept files' names and the printing of every warning, report
  and message, with its line number, are only tested.
- So are the characters that a port, a serial or a name may have. The proofs use the program's own
  rules for those, and its own way to write a board in the printed lines.
- Only tests show that a run refuses a file or a text for no reason but the checks above, or a file
  error.

**The rest of a rename**
- Tests show that `--rename` opens the editor with the prepared text and its comments, and so
  reopens a kept text before replacing it.
- They show that the pin file's other lines stay byte for byte and in order, and that new pins go at
  the end.
- They show that a text which is left as it opened has the pin file read again for the names, and
  that an edited one is rejected if the pin file changed, even if it would change no pin.

**Two runs compared**
- Tests show that the pin file and the editor's text are the same with `--short` as without it, and
  that a log with garbled serials gets the same names as one without them.

The command is also compared with a plain model on generated logs, pins, edits and renames, with and
without an editor and `--short`, and with a log that changes during the edit. A script runs a
million events, a draft of 50,000 twins and renames of 100,000 boards through the built program.

## Working on it

Run `stet prove --thorough` for the proofs, and `stet test --thorough --scripts` for the tests.
SPEC.md is the brief, and NOTES.md has the rules that must always hold and the finer ones.

| In src/ | Is |
|-|-|
| main | The command line, and the printing of names |
| lines, devices, event_log, pin_file | The files' formats |
| replay, pins, names, name_promises | The rules for names, and what's promised about them |
| draft, rename | The lines of a draft and of a rename, and what they do to the pins |
| pinning, renaming | The steps of a run that pins twins, and of one that renames |
| log_file, pin_store, kept_text, pipes, editor, messages | The code that reaches files, the editor and standard error |
| proofs/ | The lemmas that the claims need |
| tests/ | Scenarios that run the whole command, by topic, and the plain model |

A module's own tests are beside it, and the scripts in test/ try the built program.
