// The file that a run keeps up to date, as an order to go on from.
import file_changes { Snapshot }
import io
import json
import system
import tasks
import ./ledger { Ledger }
import ./orders { OrderFile, SectionCount }
import ./progress

// Without this, a new file could be read only by its owner. The umask still applies.
const usual_mode = 0o666

// `contents` is what this run last wrote.
pub type SaveFile = unwanted | kept(path: Path, contents: List<u8>) | failed

// Writes the order for the first time. `found` is what the file has now, or none if it's to be new.
pub fn SaveFile.begin(path: Path, take found: List<u8>?, order: OrderFile) -> SaveFile {
  contents = contents_for(order)
  Snapshot { bytes: found }.replace_if_unchanged(path, contents, usual_mode)
  :kept(path, contents)
}

fn contents_for(order: OrderFile) -> List<u8> { concat([json.pretty(json.encode(order)), "\n"]) }

// Saves any change since the last save.
pub fn SaveFile.update(edit self, book: Ledger, sections: SectionCount, marked: [Size]) {
  :kept(_, earlier) = self else return
  contents = contents_for(progress.order_file(book, sections, marked))
  if contents != earlier { @save(contents) }
}

// Makes sure that the last save is still there. If the file has been removed it's written again,
// and if it has been changed or can't be read, that's a failed save.
pub fn SaveFile.confirm(edit self) {
  :kept(path, contents) = self else return
  is_intact = tasks.uncanceled(forever, () => io.read(path) == contents) catch _ { false }
  if not is_intact { @save(contents) }
}

// This works even after Ctrl-C. If it can't, it says why, and no other save is tried.
fn SaveFile.save(edit self, take contents: List<u8>) {
  :kept(path, earlier) = self else return
  tasks.uncanceled(forever, () => replace_own(path, earlier, contents)) catch e {
    io.print_error("sailcut: the run can't be saved, so it's stopping: {e}")
    self = :failed
    return
  }

  self = :kept(path, contents)
}

// If a second run is using the file, only one of the two can save a section, and so send it.
fn replace_own(path: Path, earlier: [u8], contents: [u8]) {
  bytes: List<u8>? = if io.exists(path) { earlier } else { none }
  Snapshot { bytes }.replace_if_unchanged(path, contents, usual_mode)
}
