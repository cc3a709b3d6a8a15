// The list of choices that a game is resumed from, and saved to as it's played.
import io
import ./choice_list

// `contents` is what the file held when this game last read or wrote it.
pub type SaveFile { path: Path, pub readonly contents: Text }

// A missing file is an empty list, and isn't created until a choice is made.
pub fn SaveFile.open(path: Path) -> SaveFile {
  contents = io.read_text(path) catch io.Error { reason: :missing, .. } { "" }
  var save = SaveFile { path, contents }

  // An interrupted game may have left its last choice unsynced, and this one will rely on it.
  if not contents.is_empty() { save.append("") }
  save
}

pub fn SaveFile.add(edit self, index: Size, text: Str) {
  separator = if @contents.is_empty() or @contents.ends_with("\n") { "" } else { "\n" }
  @append("{separator}{choice_list.format_pick(index, text)}\n")
}

// Fails if something else has changed the file, since two games' choices make no sense together.
fn SaveFile.append(edit self, addition: Str) {
  claim never uses files except [io.update]
  claim io.update.calls.size <= 1
  claim if succeeds { io.update returned _ }

  io.update(@path, had => {
    // All that the file holds is kept, whoever wrote it, and the addition comes after it.
    claim if succeeds { result.starts_with(had else []) }
    claim if succeeds { result[(had else []).size..] == addition.bytes }

    if (had else []) != @contents.bytes { fail io.error(@path, :changed) }
    concat([@contents, addition])
  })

  @contents += addition
}
