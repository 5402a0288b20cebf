// The file that the method is saved in.
import file_changes { Snapshot }
import ./analysis { Analysis }
import ./saved
import ./tableau { Tableau }

pub type Document {
  path: Path,
  // The file's contents when this program last read or wrote it.
  snapshot: Snapshot,
  // The table in those contents, or the one that a new file started from.
  pub readonly baseline: Tableau,
}

// A missing file isn't created until it's saved. Fails if the file can't be read, or isn't a
// method.
pub fn open(take path: Path, take if_missing: Tableau) -> Document {
  snapshot = file_changes.snapshot(path)
  baseline = if snapshot.bytes is some(contents) { saved.decode(contents) } else { if_missing }
  Document { path, snapshot, baseline }
}

pub fn Document.name(self) -> Text { "{@path.display()}" }

pub fn Document.is_new(self) -> Bool { @snapshot.bytes is none }

// Fails with the reason `changed` if something else has written the file in the meantime.
pub fn Document.save(edit self, analysis: Analysis) {
  // Work counts as saved only once the file has been written.
  claim if succeeds { @baseline == analysis.tableau } else { @baseline == old @baseline }
  claim if succeeds { Snapshot.replace_if_unchanged returned _ }

  // What's written is this table, with its own results.
  claim before Snapshot.replace_if_unchanged(_, _, bytes) { bytes == saved.encode(analysis).bytes }

  contents = saved.encode(analysis).into_bytes()
  @snapshot.replace_if_unchanged(@path, contents)
  @snapshot = Snapshot { bytes: contents }
  @baseline = analysis.tableau
}

// Saves, even over what something else has written.
pub fn Document.overwrite(edit self, analysis: Analysis) {
  claim if succeeds { @baseline == analysis.tableau } else { @baseline == old @baseline }
  claim if succeeds { Document.save returned _ }

  var current = Document { ..self, snapshot: file_changes.snapshot(@path) }
  current.save(analysis)
  self = current
}
