// Notices a file that changes while the files are being read. It goes by name, so that no file has
// to be kept open.
import io

// What each name led to, just before it was opened.
pub type Watch { seen: List<(Path, io.Stat?)> = [] }

pub fn Watch.new() -> Watch { Watch {} }

// Call this before each opening of a file. Returns whether it's a regular one.
pub fn Watch.add(edit self, path: Path) -> Bool {
  stat = regular_stat(path)
  @seen.push((path, stat))
  stat is not none
}

// Returns the first file that's no longer as it was.
pub fn Watch.changed_file(self) -> Path? {
  for (path, stat) in @seen {
    if regular_stat(path) != stat { return path }
  }

  none
}

// A pipe's size and time say nothing about what's read from it.
fn regular_stat(path: Path) -> io.Stat? {
  stat = try io.stat(path)
  if stat.kind is :file { stat } else { none }
}
