// Compares the command with the plain model, on generated logs, pins, edits and renames.
import server/scenarios { CommandResult, read_file, run_command, write_file }
import ../main { with_files }
import ./expected { garbled, kept_message, left_unchanged, not_renamed, rename_kept }
import ./harness { editor_rows, editor_text, finish, rename_from, start_editing }
import ./model {
  Board, DrawnPin, ModelLog, ModelPin, Small, Step, model_log, model_merge, model_pins,
  model_rename, model_reports, model_result, model_twins, own_name, pin_text, pinned_names,
  printed_name, spelled,
}

with scenarios

test "the output matches a plain model" (steps: List<Step>, drawn_pins: List<DrawnPin>) {
  log = model_log(steps)
  pinned = model_pins(drawn_pins)
  expected = model_result(log, pinned)
  with_files(log.text, pin_text(pinned), () => {
    expect run_command("log pins --no-edit") == expected
    expect run_command("log pins --now --no-edit") == model_result(log, pinned, only_now: true)
  })
}

test "short names match a plain model" (steps: List<Step>, drawn_pins: List<DrawnPin>) {
  log = model_log(steps)
  pinned = model_pins(drawn_pins)
  with_files(log.text, pin_text(pinned), () => {
    for short in 1..=3 {
      expect run_command("log pins --no-edit --short {short}")
        == model_result(log, pinned, short: short)
      expect run_command("log pins --now --no-edit --short {short}")
        == model_result(log, pinned, only_now: true, short: short)
    }
  })
}

// Each of these garbles a serial, whatever comes before and after it.
const flaws: List<List<u8>> = [
  [0x00],
  [0x0b],
  [0x1b],
  [0x7f],
  ['x', '\t', 'x'],
  ['x', '\r', 'x'],
  [0xc2, 0x85],        // a control character that isn't ASCII
  [0xe2, 0x80, 0xae],  // a mark that reverses the text after it
  [0xff],
  ['x', 0x80],
  [0xc3, 'x'],
  [0xc0, 0xaf],
  [0xed, 0xa0, 0x80],
]

data Noise { before: List<u8>, flaw: u8, after: List<u8> }

fn Noise.bytes(self) -> List<u8> {
  concat([@before, flaws[@flaw % flaws.size], @after]).filter(byte => byte != '\n')
}

test "garbled serials give the same names as no serials, and a comment may hold any bytes" (
  steps: List<Step>,
  drawn_pins: List<DrawnPin>,
  noises: List<Noise?>,
  comment: Noise,
) {
  log = model_log(steps)
  var text = concat(["#", comment.bytes(), "\n"]), warnings = "", warned = Set<Text>()
  for at, line in log.text.lines() {
    text.extend(line)
    if line.words().list() is [verb, port] and noises.get(at) is some(some(noise)) {
      text.extend(concat([" ", noise.bytes()]))
      if verb == "plug" and not warned.has(port) {
        warned.add(port)
        warnings.add(garbled(at + 2, port))
      }
    }

    text.push('\n')
  }

  pinned = model_pins(drawn_pins)
  expected = model_result(log, pinned)
  with_files(text, pin_text(pinned), () => {
    expect run_command("log pins --no-edit")
      == CommandResult { ..expected, stderr: warnings + expected.stderr }
  })
}

// What becomes of a board's serial on one line of the log.
type Reading = as_it_is | left_out | misread(Noise)

fn logged(verb: Str, board: Board, reading: Reading) -> List<u8> {
  match reading {
    :as_it_is => concat(["{verb} {spelled(board.port, board.serial)}\n"])
    :left_out => concat(["{verb} {board.port}\n"])
    :misread(noise) => concat(["{verb} {board.port} ", noise.bytes(), "\n"])
  }
}

test "whichever plugs and unplugs lose their serials, the boards are named by what's left" (
  events: List<(Small, Small, Reading)>,
  drawn_pins: List<DrawnPin>,
) {
  var text = List<u8>(), steps = List<Step>(), attached = Map<Int, Board>()
  var warnings = "", warned = Set<Int>()
  for at, (index, serial, reading) in events {
    port = index + 1
    steps.push(:toggle(index, if reading is :as_it_is { serial } else { 0 }))
    if attached.swap_remove(port) is some(board) {
      text.append(logged("unplug", board, reading))
    } else {
      attached[port] = Board { port, serial }
      text.append(logged("plug", attached[port], reading))
      if reading is :misread(_) and warned.add(port) { warnings.add(garbled(at + 1, "{port}")) }
    }
  }

  pinned = model_pins(drawn_pins)
  with_files(text, pin_text(pinned), () => {
    for only_now in [false, true] {
      expected = model_result(model_log(steps), pinned, only_now)
      expect run_command("log pins --no-edit {if only_now { "--now" } else { "" }}")
        == CommandResult { ..expected, stderr: warnings + expected.stderr }
    }
  })
}

// The N of --short, where 0 leaves the option out.
fn short_option(short: Small) -> Text {
  if short == 0 { "" } else { "--short {short}" }
}

// What the user does in the editor. `line` counts round the text's lines.
type Edit =
  | give_fresh_name(line: Small)
  | give_common_name(line: Small, name: Small)
  | add_line(DrawnPin)
  | add_blank_line(port: Small, serial: Small)

type Edits = List<Edit> where it.size <= 4

fn apply_edit(edit lines: List<ModelPin>, change: Edit, fresh_name: Str) {
  match change {
    :give_fresh_name(line) => lines[line % lines.size].name = fresh_name
    :give_common_name(line, name) => lines[line % lines.size].name = pinned_names[name]
    :add_line(drawn) => lines.push(ModelPin {
      port: drawn.port,
      serial: drawn.serial,
      name: pinned_names[drawn.name],
    })
    :add_blank_line(port, serial) => lines.push(ModelPin { port, serial, name: "" })
  }
}

// The draft's lines after the edits. A blank name is empty.
fn edited(listed: [Board], edits: [Edit]) -> List<ModelPin> {
  var draft = listed.map(board => ModelPin { port: board.port, serial: board.serial, name: "" })
  for at, change in edits { apply_edit(edit draft, change, "fresh-{at}") }

  draft
}

type Meanwhile = List<Step> where it.size <= 4

// The log when the editor closes. It's the same, or it has grown, or it has been started afresh.
fn each_later_log(steps: [Step], meanwhile: Meanwhile) -> ModelLog {
  model_log(each(copy steps, steps + meanwhile, meanwhile))
}

test "a run with an editor matches a plain model" (
  steps: List<Step>,
  drawn_pins: List<DrawnPin>,
  edits: Edits,
  meanwhile: Meanwhile,
  only_now: Bool,
  short: Small,
) {
  // Each log ends with twins. No drawn pin is for port 4, so the editor always opens.
  all_steps = steps + [:reboot, :toggle(2, 2), :toggle(3, 2)]
  log = model_log(all_steps)
  later = each_later_log(all_steps, meanwhile)
  pinned = model_pins(drawn_pins)
  listed = model_twins(log, pinned).filter(board => not only_now or log.attached().has(board))
  options = short_option(short) + if only_now { " --now" } else { "" }
  text = pin_text(edited(listed, edits))
  merged = model_merge(later, pinned, edited(listed, edits))

  with_files(log.text, pin_text(pinned), () => {
    (process, path) = start_editing(options: options)
    expect editor_rows(path) == pin_text(edited(listed, []))

    write_file(path, text)
    write_file("log", later.text)
    result = finish(process)
    if merged is some(after) {
      expect result == model_result(later, after, only_now, short)
      expect read_file("pins") == pin_text(after) and read_file("pins.draft") is none
      expect run_command("log pins --no-edit {options}") == result
    } else {
      expect result.exit_code == 1 and result.stdout == "" and result.stderr.ends_with(kept_message)
      expect read_file("pins") == pin_text(pinned) and read_file("pins.draft") == text
    }
  })
}

// What the user does to a rename's lines, besides the edits that a draft gets.
type RenameEdit =
  | edit_line(Edit)
  | blank(line: Small)
  | delete(line: Small)
  | swap_names(line: Small, other: Small)
  | swap_lines(line: Small, other: Small)

type RenameEdits = List<RenameEdit> where it.size <= 5

fn rename_edited(shown: [ModelPin], edits: [RenameEdit]) -> List<ModelPin> {
  var lines = copy shown
  for at, change in edits {
    if lines.is_empty() { break }
    size = lines.size
    match change {
      :edit_line(inner) => apply_edit(edit lines, inner, "fresh-{at}")
      :blank(line) => lines[line % size].name = ""
      :delete(line) => _ = lines.remove(line % size)
      :swap_names(line, other) => {
        name = lines[line % size].name
        lines[line % size].name = replace(edit lines[other % size].name, name)
      }
      :swap_lines(line, other) => lines.swap(line % size, other % size)
    }
  }

  lines
}

test "a rename matches a plain model" (
  steps: List<Step>,
  last_steps: [(Small, Small); 3],
  drawn_pins: List<DrawnPin>,
  edits: RenameEdits,
  meanwhile: Meanwhile,
  in_editor: Bool,
  short: Small,
) {
  // The last steps make it likely that several boards are attached.
  all_steps = steps + last_steps[..].map(((port, serial)) => Step.toggle(port, serial))
  log = model_log(all_steps)
  later = if in_editor { each_later_log(all_steps, meanwhile) } else { copy log }
  pinned = model_pins(drawn_pins)
  shown = log.attached().map(board => ModelPin {
    port: board.port,
    serial: board.serial,
    name: own_name(board, log, pinned),
  })

  lines = rename_edited(shown, edits)
  text = pin_text(lines)

  with_files(log.text, pin_text(pinned), () => {
    result = if in_editor {
      (process, path) = start_editing(options: "--rename {short_option(short)}")
      expect editor_rows(path) == pin_text(shown)
      opened = editor_text(path).lines().map(line => copy line)
      for pin in pinned {
        expect opened.has("# " + pin_text([pin]).trim()) == shown.all(line => line.name != pin.name)
      }

      write_file(path, text)
      write_file("log", later.text)
      finish(process)
    } else {
      rename_from(text, short_option(short))
    }

    if model_rename(later, pinned, lines) is some(after) {
      listing = model_result(later, after, only_now: true, short: short)
      reports = model_reports(pinned, after)
      expect result == CommandResult { ..listing, stderr: reports + listing.stderr }
      expect read_file("pins") == pin_text(after) and read_file("pins.rename") is none
      expect run_command("log pins --now --no-edit {short_option(short)}") == listing
      for line in lines.filter(line => line.name != "") {
        expect printed_name(line.board(), later, after, short) == line.name
      }
    } else {
      expect result.exit_code == 1 and result.stdout == ""
      expect result.stderr.ends_with(if in_editor { rename_kept } else { not_renamed })
      expect read_file("pins") == pin_text(pinned)
      expect read_file("pins.rename") == if in_editor { some(text) } else { none }
    }
  })
}

test "a rename that's left as it opened changes no file, whatever has happened meanwhile" (
  steps: List<Step>,
  drawn_pins: List<DrawnPin>,
  kept: List<DrawnPin>?,
  meanwhile: Meanwhile,
  later_drawn_pins: List<DrawnPin>,
  short: Small,
) {
  later = each_later_log(steps, meanwhile)
  later_pins = model_pins(each(drawn_pins, later_drawn_pins))
  kept_text = kept.map(drawn => pin_text(model_pins(drawn)))
  with_files(model_log(steps).text, pin_text(model_pins(drawn_pins)), () => {
    if kept_text is some(text) { write_file("pins.rename", text) }
    (process, _) = start_editing(options: "--rename {short_option(short)}")
    write_file("log", later.text)
    write_file("pins", pin_text(later_pins))
    expect finish(process)
      == if kept is none {
        model_result(later, later_pins, only_now: true, short: short)
      } else {
        CommandResult { exit_code: 1, stderr: left_unchanged }
      }

    expect read_file("pins") == pin_text(later_pins) and read_file("pins.rename") == kept_text
  })
}
