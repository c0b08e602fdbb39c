# Notes

## Open questions about the spec
The owner has settled the first fifteen, whose answers are the numbered rules in the last section.

16. **Should other line separators be mistakes too, as a carriage return is?** Today a comment may
    hold U+0085, U+2028, U+2029, a form feed or a vertical tab. So if an editor ended every line with
    one of those, a draft or a rename would be one long comment, and its names would be dropped.
    Refusing them would also refuse pin files that are read today.

## Rules that must always hold
1. A board whose serial is unique keeps its name, whatever port I plug it into.
2. A board with no serial, or with a duplicated serial and no pin, is named from its port.
3. Two boards that are attached at the same time never have the same name.
4. A name that I pinned always wins over a generated one.
5. If two of my lines pin the same device, they're rejected, and my draft is kept.
6. Saving new pins never loses or damages the ones that I already had. Only a rename may change or
   remove a pin.
7. A name that I type on a board's line, on either side of the `=`, is never silently thrown away,
   except as in answer 12 below.
8. A log with garbled serials gets the same names as it would with those serials left out.
9. After a rename, each board has the name that I wrote on its line.
10. A rename is saved whole or not at all, and touches only the own pins of boards whose names I
    changed, and pins whose names I gave away.
11. `--now` gives each board the name that it has in the full listing.
12. `--short` changes no pinned name and no name that comes from a port.
13. The pin file ends up the same with `--short` as without it.
14. A `--rename` whose text I leave as it opened never changes the pin file.
15. Unless it's killed, a rename reports every pin that it removed or changed.

## Other rules that a user would notice
The owner has settled these, which keep the numbers that they had as questions.

1. **A serial is duplicated** if it's attached at two ports at once anywhere in the log, and then for
   the whole log. Twins that are never attached together look like one board, unless they're pinned.
2. **Pinned twins may take turns.** If a serial is pinned at two ports, and the log shows it at both
   but never at once, it counts as duplicated, and each port gets its pin.
3. **A `reboot` line** in the log unplugs everything, since a host that goes down logs no unplugs.
4. **A rejection covers the whole draft.** Nothing is pinned until all of it is accepted.
5. **A `*` pin doesn't survive a twin.** With `* A = dut` and two boards A, both are named from their
   ports until they're pinned there, and a warning says that `dut` is unused.
6. **A port's pin doesn't follow its board into a new log.** With `1 A = left`, a log that has A only
   at port 3 gives `serial-A`. When a board with a serial is printed with a generated name, there's
   one warning for each pin for that serial whose name isn't printed at all, going by the pins after
   any edit. It gives the pin's port or `*`, its serial and its name. Other unused pins get none.
7. **A draft's line with no name** has to be for a board that the log plugs in, with just that port
   and serial, though it may have been pinned since. Any other rejects the draft, even if it's left
   over in a kept one. The message says that the name goes after the `=`, or to delete the line.
8. **A line can't end with a comment,** since a serial may have `#` in it. So `plug 2 A # moved` is a
   board whose serial is `A # moved`, with no warning.
9. **A garbled serial doesn't stop the run.** That's one in the log that, once trimmed, has a control
   character or bytes that aren't UTF-8. Its plug or unplug counts as that line with no serial. Each
   port that has such a plug gets one warning, with the first one's line and none of its bytes. A
   comment in the log may hold any bytes, but bad ones elsewhere are a mistake on their line. An
   unplug with any serial removes a board that has none, and that serial affects no name.
10. **The editor opens even with no terminal,** for editors with windows and for scripts. What it
    prints then comes before the names on standard output, so use `--no-edit` in a cron job.
11. **Two runs can edit at once,** and no name is lost. But their joined draft may stay after both
    are accepted, with some lines twice, for the next edit to clean up.
12. **A misplaced name that spells another board passes** in a draft, as that board's blank line.
13. **A kept rename is reopened as it was written,** even if the pin file has changed since. It's
    carried out only if it's changed in the editor, where a comment will do.
14. **A rename may hand one twin the other's name,** if they only take turns and its line is blank.
15. **With `--short`, attached boards whose serials end alike keep their long names,** for the whole
    log, and each gets a warning. So a board's name can differ between a log that has the other board
    and one that doesn't.

The owner has also accepted the limits that README.md lists.

These are the owner's rules for line endings, and for a log that changes during an edit.

- In a pin file, a draft or a rename, a carriage return with text on both sides of it is a mistake on
  its line, even in a comment. That isn't so in a log.
- A draft or a rename is judged, and the names are printed, by the log as it is when the editor
  closes. The editor isn't reopened, and no warning is repeated.
- If the log is by then refused or unreadable, the run stops with the usual exit code, saves no pins
  and keeps the text.
- A log from a pipe or standard input is read only once.

These are the owner's rules for `--now` and for renames.

- `--now` prints the boards that are attached when the log ends, in the order of their last plugs.
  Only an attached twin opens the editor, is listed there or gets the twin's warning. Drafts and the
  other warnings still go by the whole log.
- A rename has a line for each attached board, and all take effect together. A board's own pin is the
  one that names it beforehand. A new name goes into that pin, a blank removes it, and a board with
  no line keeps it. A pin that names no attached board is removed if its name is written.
- A named board with no own pin gets one at the file's end. It's `* SERIAL` if the serial isn't
  duplicated and no pin had it, and otherwise it's at the board's port.
- Each pin that's removed or given another name is reported as it was. The pin file's other lines
  stay byte for byte, and it isn't written if nothing changes. Then the run prints what
  `--now --no-edit` would.
- If the pin file can't be saved, the run exits with 2, and reports each pin that it may have removed
  or changed.
- Text that's left exactly as it opened renames nothing. A kept text stays as it was, and the run
  exits with 1 and says to change it or delete it. A new text isn't kept, and the run prints what
  `--now --no-edit` would, even if a file has changed meanwhile.
- A rename is rejected whole for a line that can't be read or isn't for an attached board, two lines
  for one board, one name on two lines, a name that a board with no line keeps, or a pin file that
  changed while the editor was open.
- `--rename` keeps rejected text as PINS.rename, with all the care that PINS.draft gets, and reopens
  it with a line for each attached board that it doesn't mention. No other run touches that file,
  and no rename touches PINS.draft.

These are the owner's rules for `--short N`, where N is from 1 to 99.

- A name that's generated from a serial uses its last N Unicode characters, spaces included, which
  are cut before they're percent-encoded. Answer 15 has the one exception.
- The name gets a `_` if a pin has taken it. A pin that has only the long name makes no difference.
- The printed lines, the editor, the pin file and the messages still have the whole serial.

The rest are the program's own choices.

- `--short` counts code points, so a combining accent is a character of its own.
- The warning for a serial that `--short` leaves whole goes by the whole log, even with `--now`.
- A log that contradicts itself is refused: a plug on a taken port, an unplug of an empty one, or an
  unplug whose serial differs from the board's, if both have one. So a log has to begin with a plug
  for each board that's already there.
- Ports and serials are compared exactly, case included. A port can't be `*`, or begin with `#` or a
  byte order mark.
- A port can't have control characters, and nor can a serial in the pin file or a draft. They include
  a tab, Unicode's line and paragraph separators, and marks that change the direction of text.
- Spaces and tabs don't count as text beside a carriage return.
- A log that's refused gets just that message, and no warnings about garbled serials.
- A generated name is percent-encoded, so the serial `a/b` gives `serial-a%2Fb`.
- A board with a unique serial that's pinned at one of the ports it uses in the log has that name on
  all of them.
- A name belongs to one pin, even if the two boards are never attached together. To move a name from
  a `*` pin to one of two twins, use a rename.
- A missing pin file has no pins, and a message says so. It's created when a draft is accepted, or
  when a rename adds a pin.
- A draft lists only the twins that have no pin, and can pin only those. To change a pin, use a
  rename or edit the pin file.
- The editor reads its keys from the terminal, even if the command's input is redirected, as with
  `/dev/stdin` for a log. With no terminal, its input is empty.
- A log that's named by its own path is read again after an edit, even if it's standard input too.
- Since a draft goes by the whole log, it still pins a twin at a port that it left during the edit.
  At its new port, that twin gets the usual warning.
- With no editor set, twins are named from their ports. Each twin without a pin gets a warning.
- A run that stops for a rejected draft or a failed editor prints no names. If the editor failed
  after a save, the message says which temporary file has the text.
- A kept draft is reopened only while there's a conflict, with a line added for each new one. If two
  runs keep drafts at once, the file has both. A draft that can't be saved goes to standard error.
- PINS may be a link, but PINS.draft has to be a plain file that's neither the log nor the pin file.
  Otherwise a run that needs the editor stops with exit code 2, and doesn't replace or remove it.
- A rename changes just the name in a pin's line, and keeps its spacing and its line ending. A byte
  order mark stays at the file's start, even if the first pin is removed.
- The pin file has changed if its bytes have, even in a comment. That rejects a `--rename` whose
  text was edited, even if it would change no pin. `--rename-from` is judged again against the new
  file, so two can run at once.
- A kept rename that's left as it opened gives exit code 1 whatever has become of the log, which
  isn't read again. The lines that were added for the editor aren't kept.
- Any error in saving a rename gets those "may have" reports, even if the pin file is still as it
  was.
- A FILE for `--rename-from` that isn't UTF-8 is unreadable, like such a pin file, and gives 2.
