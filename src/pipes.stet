// Tells which files can be read a second time.
import io

// The path is a pipe or the like, which gives its text only once.
pub fn is_stream(path: Path) -> Bool {
  io.stat(path) is some(found) and found.kind is :pipe | :socket | :char_device
}
