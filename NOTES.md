# Notes

## Rules that must always hold
1. A board whose serial is unique keeps its name, whatever port I plug it into.
2. A board with no serial, or with a duplicated serial and no pin, is named from its port.
3. Two boards that are attached at the same time never have the same name.
4. A name that I pinned always wins over a generated one.
5. If two of my lines pin the same device, they're rejected, and my draft is kept.
6. Saving new pins never loses or damages the ones that I already had. Only a rename may change or
   remove a pin.
7. A name that I type on a board's line, on either side of the `=`, is never silently thrown away.
   The one exception is a name before the `=` in a draft that makes the line spell another board in
   the log. That passes as the other board's blank line.
8. A log with garbled serials gets the same names as it would with those serials left out.
9. After a rename, each board has the name that I wrote on its line.
10. A rename is saved whole or not at all, and touches only the own pins of boards whose names I
    changed, and pins whose names I gave away.
11. A `--rename` whose text I leave as it opened never changes the pin file.
12. Unless it's killed, a rename reports every pin that it removed or changed.
13. `--now` gives each board the name that it has in the full listing.
14. `--short` changes no pinned name and no name that comes from a port, and the pin file ends up
    the same with it as without it.

## Other rules that a user would notice

### The files
- A log that contradicts itself is refused: a plug on a taken port, an unplug of an empty one, or an
  unplug whose serial differs from the board's, if both have one. So a log has to begin with a plug
  for each board that's already there.
- Ports and serials are trimmed, and then compared exactly, case included. A port can't be `*`, or
  begin with `#` or a byte order mark.
- Control characters include a tab, Unicode's line and paragraph separators, and marks that change
  the direction of text. They're a mistake in a port, and in a serial anywhere but the log. In the
  log, bytes that aren't UTF-8 are a mistake on their line, except in a comment or a serial.
- A port's warning for a garbled serial is given once, even if the log is read again. It has the
  line of the first such plug, and none of its bytes. A log that's refused gets no such warnings.
- Spaces and tabs don't count as text beside a carriage return.
- A missing pin file has no pins, and a message says so. It's created when a draft is accepted, or
  when a rename adds a pin.
- A pin file, or a FILE for `--rename-from`, that isn't UTF-8 is unreadable, and gives exit code 2.

### Names
- A serial that's duplicated anywhere in the log is duplicated for the whole log. Twins that are
  never attached together look like one board, unless they're pinned.
- A board with a unique serial that's pinned at one of the ports it uses in the log has that name on
  all of them. The pin doesn't follow it into a log that never has it at that port.
- A name belongs to one pin, even if the two boards are never attached together. To move a name from
  a `*` pin to one of two twins, use a rename.
- A generated name is percent-encoded, so the serial `a/b` gives `serial-a%2Fb`.
- `--short` cuts a serial before it's percent-encoded. It counts code points, so a space or a
  combining accent is a character of its own.
- The warning for an unused pin goes by the pins after any edit, and gives the pin's port or `*`,
  its serial and its name. An unused pin gets none unless its serial has a generated name.
- Each twin that's printed without a pin gets a warning. The other warnings go by the whole log,
  even with `--now`.

### The editor
- With no editor set, twins are named from their ports.
- The editor reads its keys from the terminal, even if the command's input is redirected, as with
  `/dev/stdin` for a log.
- The editor opens even with no terminal, for editors with windows and for scripts. Its input is
  then empty, and what it prints comes before the names on standard output. So use `--no-edit` in a
  cron job.
- A run whose editor fails prints no names. If that was after a save, the message says which
  temporary file has the text.
- The editor opens at most once in a run, even if the log has new twins by the time that it closes.
- A log that's named by its own path is read again after an edit, even if it's standard input too.

### Drafts and renames
- A draft can pin only the twins that have no pin. To change a pin, use a rename or edit the pin
  file.
- A draft goes by the whole log, even with `--now`. So it still pins a twin at a port that it left
  during the edit, and at its new port that twin gets the usual warning.
- A draft's line with no name passes for any board in the log, even one that has been pinned since.
  Any other such line rejects the draft, even if it's left over in a kept one. The message says that
  the name goes after the `=`, or to delete the line.
- A rename changes just the name in a pin's line, and keeps its spacing and its line ending. A byte
  order mark stays at the file's start, even if the first pin is removed.
- The pin file has changed if its bytes have, even in a comment. That rejects a `--rename` whose
  text was edited, but `--rename-from` is judged again against the new file, so two can run at once.
- Any error in saving a rename gets the "may have" reports, even if the pin file is still as it was.

### Kept texts
- A kept draft is reopened only while there's a twin to ask about.
- A kept rename that's left as it opened stays without the lines that were added for the editor. The
  run says to change it or delete it, and exits with 1 whatever has become of the log.
- Only `--rename` touches PINS.rename, and no rename touches PINS.draft.
- Two runs can edit at once, and no name is lost, since the kept file gets both of their texts. It
  may stay after both are accepted, with some lines twice, for the next edit to clean up.
- A text that can't be kept goes to standard error.
- PINS may be a link, but PINS.draft and PINS.rename have to be plain files that are neither the log
  nor the pin file. Otherwise a run that needs one stops with exit code 2, and leaves it alone.
