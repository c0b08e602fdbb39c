// Runs the user's editor on a text.
import exec { Exec }
import io
import net { Net }
import terminal
import user
import ./messages { Stopped, say }

fn run_editor(text: Str) -> user.EditResult { user.any_editor(text, io.temp_folder(), ".pins") }

// The editor inherits standard input, and would take a log that's redirected there for keys. So
// this puts the terminal in its place, or /dev/null if there's no terminal.
fn replace_input() {
  _ = terminal.take_over_input() catch _ {
    match Exec.standard_stream(:input) {
      :ok(input) => Net.close(input)
      :failed(reason) => fail io.error("/dev/stdin", reason)
    }
  }
}

// Returns none if the user has no editor.
pub fn edit_text(text: Str) -> Text? {
  claim never uses files except [user.any_editor]
  claim before user.any_editor(shown, _, _) { shown == text }
  claim if succeeds and result is some(edited) {
    any user.any_editor(_, _, _) returned outcome { outcome is :saved(saved) and saved == edited }
  }

  claim if succeeds and result is none { user.any_editor returned :no_editor }

  // The editor's keys come from the terminal or from nowhere, and never from this program's input.
  claim before user.any_editor(_, _, _) {
    terminal.take_over_input returned _
      or any Exec.standard_stream(stream) returned :ok(input) {
        stream == :input and Net.close(input) called
      }
  }

  replace_input()

  // The editor has to draw on the terminal, even if the names go to a file or a pipe.
  outcome = terminal.take_over_output(() => run_editor(text)) catch terminal.NoTerminal(_) {
    run_editor(text)
  }

  match outcome {
    :saved(edited) => edited
    :no_editor => none
    :failed(_) => {
      say("the editor failed, so nothing was pinned")
      fail Stopped {}
    }
    :draft_left(path, _) => {
      say("the editor failed, so nothing was pinned; what you saved is in {path}")
      fail Stopped {}
    }
  }
}
