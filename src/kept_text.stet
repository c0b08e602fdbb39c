// Keeps what the user wrote in the editor beside the pin file, until it has been carried out. The
// messages call either kind of text "your draft".
import file_changes { Snapshot }
import file_details
import io
import ./lines { Rejected }
import ./messages { Stopped, say, say_at }

pub table Kind | verb: Str | reopened_by: Str {
  draft        | "pinned"  | "run"
  rename       | "renamed" | "--rename"
}

// The place where one kind of text is kept.
pub type KeptText {
  kind: Kind,
  pub readonly path: Path,
  // The log and the pin file, which a kept text must never overwrite.
  inputs: [Path; 2],
  // What was there before the editor opened.
  pub readonly earlier: Snapshot,
}

// The text can't be saved in the pin file as that is now, and the user has been told why.
pub data Refused {}

pub fn path_for(kind: Kind, pins_path: Path) -> Path {
  match kind {
    :draft => "{pins_path}.draft"
    :rename => "{pins_path}.rename"
  }
}

// The file is overwritten and then removed, so it has to be a plain file of its own, or missing.
fn check_path(path: Path, inputs: [Path]) {
  claim if succeeds {
    any file_details.metadata(seen, follow) returned found {
      seen == path and not follow and if found is some(details) { details.kind == :file }
    }
  }

  details = file_details.metadata(path, follow: false) else return
  match details.kind {
    :file => {}
    :link => fail io.error(path, :link)
    :folder => fail io.error(path, :is_folder)
    else => fail io.error(path, :not_file)
  }

  for input in inputs {
    if io.is_same_file(path, input) {
      say("{input} is the same file as {path}, where drafts are kept")
      fail io.error(path, :exists)
    }
  }
}

pub fn find(kind: Kind, log_path: Path, pins_path: Path) -> KeptText {
  path = path_for(kind, pins_path)
  inputs = [log_path, pins_path]
  check_path(path, inputs)
  KeptText { kind, path, inputs, earlier: file_changes.snapshot(path) }
}

pub fn KeptText.exists(self) -> Bool { @earlier.bytes is not none }

// What an earlier run kept.
pub fn KeptText.text(self) -> Text? {
  if @earlier.bytes is some(bytes) { bytes.utf8_lossy() } else { none }
}

// Keeps `text` before `save` judges it, so that no failure can lose it, and removes it only if
// `save` succeeds.
pub fn KeptText.keep_until_saved<T>(
  self,
  text: Str,
  save: fn() -> T fails Rejected | Refused | Stopped | io.Error,
) -> T {
  @keep(text)
  saved = save() catch failure {
    whereabouts = "your draft is kept in {@path}"
    match failure {
      Rejected(rejected) => for mistake in rejected.mistakes { say_at(@path, mistake) }
      Refused(_) => {}
      Stopped(_) | io.Error(_) => {
        say(whereabouts)
        fail failure
      }
    }

    say("nothing was {@kind.verb}; {whereabouts}, and the next {@kind.reopened_by} opens it again")
    fail Stopped {}
  }

  @discard(text)
  saved
}

// Replaces the text that this run found. One that another run has kept since then goes after this
// one, so that neither is lost and this one's line numbers stay right. This and `discard` are pub
// so that the callers' claims can name them.
pub fn KeptText.keep(self, text: Str) {
  claim if succeeds { io.update returned _ }
  claim before io.update(updated, _, _, _) { updated == @path and io.update never called }
  claim before io.update(_, _, _, _) { check_path(@path, @inputs) returned _ }
  claim never uses files except [files.read, io.update]

  {
    check_path(@path, @inputs)
    io.update(@path, contents => {
      claim result.starts_with(text)
      claim if contents is some(other) and @earlier.bytes != other {
        result.ends_with(other.utf8_lossy())
      }

      if contents is some(other) and @earlier.bytes != other and other != text.bytes {
        lines.append(text, other.utf8_lossy()).into_bytes()
      } else {
        copy text.bytes
      }
    })
  } catch error {
    say("your draft couldn't be saved, so here it is:")
    io.print_error(text.trim_end())
    fail error
  }
}

// Leaves the file if it has anything but `text`, since that's another run's.
pub fn KeptText.discard(self, text: Str) {
  claim before Snapshot.remove_if_unchanged(seen, removed) {
    removed == @path and seen.bytes == text.bytes
  }

  claim before Snapshot.remove_if_unchanged(_, _) { check_path(@path, @inputs) returned _ }
  claim never uses files except [files.read, Snapshot.remove_if_unchanged]

  check_path(@path, @inputs)
  Snapshot { bytes: copy text.bytes }.remove_if_unchanged(
    @path
  ) catch io.Error { reason: :changed, .. } {}
}
