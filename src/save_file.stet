// The list of choices that a game is resumed from, and saved to as it's played.
import io
import ./choice_list

// `contents` is what the file held when this game last read or wrote it.
pub type SaveFile { path: Path, pub readonly contents: Text }

// A missing file is an empty list, and isn't created until a choice is made.
pub fn SaveFile.open(path: Path) -> SaveFile {
  contents = io.read_text(path) catch io.Error { reason: :missing, .. } { "" }
  var save = SaveFile { path, contents }

  // An interrupted game may have left its last choice unsynced, and this one will rely on it.
  if not contents.is_empty() { save.insert(0, "") }
  save
}

pub fn SaveFile.add(edit self, index: Size, text: Str) {
  // A new choice goes at the end.
  claim before SaveFile.insert(save, at, _) { at == save.contents.size }

  separator = if @contents.is_empty() or @contents.ends_with("\n") { "" } else { "\n" }
  @insert(@contents.size, "{separator}{choice_list.format_pick(index, text)}\n")
}

// Turns the last choice into a comment, so that it no longer counts and yet isn't lost.
pub fn SaveFile.undo(edit self) {
  at = choice_list.last_entry_start(@contents) else panic("each choice that stands has been saved")
  @insert(at, choice_list.undone_mark)
}

// Fails if something else has changed the file, since two games' choices make no sense together.
fn SaveFile.insert(edit self, at: Size, addition: Str) {
  require at <= @contents.size
  claim never uses files except [io.update]
  claim io.update.calls.size <= 1
  claim if succeeds { io.update returned _ }

  io.update(@path, had => {
    // All that the file holds is kept, whoever wrote it, with the addition at the given place.
    claim if succeeds { (had else []) == @contents.bytes }
    claim if succeeds {
      result == (had else [])[..at] + addition.bytes + (had else [])[at..]
    }

    if (had else []) != @contents.bytes { fail io.error(@path, :changed) }
    concat([@contents[..at], addition, @contents[at..]])
  })

  @contents.insert(at, addition)
}
