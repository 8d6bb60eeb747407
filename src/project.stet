// The folder that holds a junction.
import file_changes { Snapshot }
import io
import json
import ./junction { Fault, Junction, Name }
import ./old_files
import ./plan { Plan }
import ./review
import ./svg

// `file` is what this program last read or wrote, and `saved` is the junction in that.
pub type Project {
  file: Snapshot,
  saved: Junction,
  // The bytes of a save that failed. They may be in the file all the same.
  in_doubt: List<u8>? = none,
  // The stop lines that had to be lengthened to open the file.
  pub readonly lengthened: List<Name>,
}

pub data Unreadable { reason: Text }

fn junction_file(folder: Path) -> Path { "{folder}/junction.json" }

pub fn encode(drawn: Junction) -> Text { json.pretty(json.encode(drawn)) + "\n" }

fn decode(bytes: [u8]) -> (Plan, List<Name>) {
  {
    var drawn = json.decode_saved<Junction>(bytes)
    lengthened = old_files.lengthen_stop_lines(edit drawn)
    (Plan.of(drawn), lengthened)
  } catch e {
    reason: Text = match e {
      json.Error(problem) => "{problem}"
      Fault(fault) => fault.message()
    }

    fail Unreadable { reason }
  }
}

// A folder that's missing, or has no junction yet, gives an empty one.
pub fn open(folder: Path) -> (Project, Plan) {
  file = file_changes.snapshot(junction_file(folder))
  (opened, lengthened) = if file.bytes is some(bytes) {
    decode(bytes)
  } else {
    (Plan.empty(), List<Name>())
  }

  (Project { file, saved: opened.junction, lengthened }, opened)
}

pub fn Project.holds(self, drawn: Junction) -> Bool { @saved == drawn and @in_doubt is none }

// Fails, and leaves the file alone, if someone else has changed it.
pub fn Project.save(edit self, folder: Path, drawn: Junction) {
  // It writes this junction, and only over bytes that this program read or tried to write.
  claim before Snapshot.replace_if_unchanged(seen, _, written) {
    written == encode(drawn).bytes
      and (seen.bytes == old @file.bytes
        or (seen.bytes is not none and seen.bytes == old @in_doubt))
  }

  claim never uses files except [
    file_changes.snapshot,
    Snapshot.replace_if_unchanged,
    io.make_folders,
  ]

  // However it ends, nobody else's bytes are taken for this program's, for the next save to
  // replace.
  claim @file.bytes == old @file.bytes
    or (@file.bytes is some(kept) and (kept == encode(drawn).bytes or @file.bytes == old @in_doubt))
  claim if @in_doubt is some(tried) { tried == encode(drawn).bytes or @in_doubt == old @in_doubt }

  // Work counts as saved only once a write of it has succeeded.
  claim succeeds == @holds(drawn)
  claim if succeeds and (old @saved != drawn or old @in_doubt is not none) {
    Snapshot.replace_if_unchanged returned _
  }

  // It never succeeds from memory. It has just written this junction, or found it in the file.
  claim if succeeds {
    Snapshot.replace_if_unchanged returned _
      or any file_changes.snapshot(_, _) returned found { found.bytes == encode(drawn).bytes }
  }

  // After a write that failed, no junction counts as saved, since the file may hold either.
  claim if fails and Snapshot.replace_if_unchanged called { @in_doubt is not none }

  if @holds(drawn) { return }

  if @in_doubt is not none {
    found = file_changes.snapshot(junction_file(folder))
    if found.bytes == @in_doubt { @file = found }
  }

  bytes = encode(drawn).into_bytes()
  io.make_folders(folder)
  @in_doubt = bytes
  @file.replace_if_unchanged(junction_file(folder), bytes)
  (@file, @saved, @in_doubt) = (Snapshot { bytes }, drawn, none)
}

// Writes the files for review, and returns their names.
pub fn export(folder: Path, shown: Plan) -> Str {
  io.make_folders(folder)
  io.save("{folder}/review.html", review.page(shown).text())
  io.save("{folder}/pauses.csv", review.pauses_csv(shown))
  io.save("{folder}/drawing.svg", svg.drawing(shown).xml())
  "review.html, pauses.csv and drawing.svg"
}
