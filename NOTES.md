# Notes

## Open questions about the spec
1. **When is a serial duplicated?** A serial on two ports may be two boards, or one that moved. It
   counts as duplicated if it's attached at two ports at once anywhere in the log, and then for the
   whole log. Twins that are never attached together look like one board, unless they're pinned.
2. **What if pinned twins take turns?** Say that one serial is pinned as `left` at one port and
   `right` at another, and the log shows it at both, but never at once. "A unique serial keeps its
   name" and "a pin always wins" then disagree. The pins say that there are two boards, so the
   serial counts as duplicated, and each port gets its pin.
3. **How does a log show a reboot?** The spec has only plugs and unplugs, but a host that goes down
   logs no unplugs, and boards that were moved meanwhile would look like twins. So a log may also
   have a `reboot` line, which unplugs everything.
4. **Does a rejection cover the draft's other lines?** Yes. Nothing is pinned until the whole draft
   is accepted.
5. **Should a `*` pin survive a twin?** With `* A = dut`, a second board with the serial A leaves
   neither named `dut`. Both are named from their ports, with a warning, until they're pinned there.
   The alternative is to let the first one keep `dut`, at the risk of naming the wrong board.
6. **Should a port's pin follow its board into a new log?** With `1 A = left`, a log that has A only
   at port 3 gives `serial-A`, with no warning, since that may be the other twin. The alternative is
   to warn, or to use the pin if it's the serial's only one.
7. **Is a blank line for an unlisted board a mistake?** It's ignored, so that an old draft still
   passes. But so is `1 A left =`, with the name on the wrong side: the draft is accepted and
   removed, and the twin gets its usual warning. The alternative is to reject such lines.
8. **Can a line end with a comment?** No, since a serial may have `#` in it. So `plug 2 A # moved`
   is a board whose serial is `A # moved`, with no warning. The alternative is to end a line at ` #`.
9. **Should one garbled serial stop the run?** A serial with a control character, or with bytes that
   aren't UTF-8, refuses the whole log, the latter with no line number. The alternative is to name
   that board from its port.
10. **Should the editor open when there's no terminal?** It does, for editors with windows and for
    scripts. What it prints then comes before the names on standard output, so use `--no-edit` in a
    cron job. The alternative is to skip the editor there.
11. **Should two runs edit at once?** They can, and no name is lost. But their joined draft may stay
    after both are accepted, with some lines twice, for the next edit to clean up. The alternative is
    to make the second run wait.

## Rules that must always hold
1. A board whose serial is unique keeps its name, whatever port I plug it into.
2. A board with no serial, or with a duplicated serial and no pin, is named from its port.
3. Two boards that are attached at the same time never have the same name.
4. A name that I pinned always wins over a generated one.
5. If two of my lines pin the same device, they're rejected, and my draft is kept.
6. Saving new pins never loses or damages the ones that I already had.

## Other rules that a user would notice
- A log that contradicts itself is refused: a plug on a taken port, an unplug of an empty one, or an
  unplug with another serial. So a log has to begin with a plug for each board that's already there.
- Ports and serials are compared exactly, case included, and can't have control characters. A port
  can't be `*`, or begin with `#` or a byte order mark.
- A generated name is percent-encoded, so the serial `a/b` gives `serial-a%2Fb`.
- A board with a unique serial that's pinned at one of the ports it uses in the log has that name on
  all of them.
- A name belongs to one pin, even if the two boards are never attached together. To move a name from
  a `*` pin to one of two twins, delete the `*` pin first.
- A missing pin file has no pins, and a message says so. It's created when a draft is accepted.
- The editor lists only the twins that have no pin, and a draft can pin only those. To change a pin,
  edit the pin file.
- The editor reads its keys from the terminal, even if the command's input is redirected, as with
  `/dev/stdin` for a log. With no terminal, its input is empty.
- With no editor set, twins are named from their ports. Each twin without a pin gets a warning.
- A run that stops for a rejected draft or a failed editor prints no names. If the editor failed
  after a save, the message says which temporary file has the text.
- A kept draft is reopened only while there's a conflict, with a line added for each new one. If two
  runs keep drafts at once, the file has both. A draft that can't be saved goes to standard error.
- PINS may be a link, but PINS.draft has to be a plain file that's neither the log nor the pin file.
  Otherwise a run that needs the editor stops with exit code 2, and doesn't replace or remove it.
