// Opening junction.json, and saving to it without losing anyone's work.
part of project

pub type Project {
  // What this program last read or wrote.
  file: Snapshot,
  // The junction in that, or none while a save is due.
  saved: Junction?,
  // Whether the junction has changed in this run, even if it was changed back.
  pub readonly is_edited: Bool = false,
  // The bytes of a save that failed. They may be in the file all the same.
  in_doubt: List<u8>? = none,
  // The stop lines that had to be lengthened to open the file.
  pub readonly lengthened: List<Name>,
}

pub data Unreadable { reason: Text }

pub type FileProblem = changed | unreadable

pub fn encode(drawn: Junction) -> Text { json.pretty(json.encode(drawn)) + "\n" }

fn decode(bytes: [u8]) -> (Plan, List<Name>) {
  {
    var drawn = json.decode_saved<Junction>(bytes)
    lengthened = old_files.lengthen_stop_lines(edit drawn)
    (Plan.of(drawn), lengthened)
  } catch e {
    reason: Text = match e {
      json.Error(problem) => "{problem}"
      Fault(fault) => fault.message()
    }

    fail Unreadable { reason }
  }
}

// A folder that's missing, or has no junction yet, gives an empty one.
pub fn open(folder: Path) -> (Project, Plan) {
  file = file_changes.snapshot(junction_file(folder))
  (opened, lengthened) = if file.bytes is some(bytes) {
    decode(bytes)
  } else {
    (Plan.empty(), List<Name>())
  }

  (Project { file, saved: opened.junction, lengthened }, opened)
}

pub fn Project.holds(self, drawn: Junction) -> Bool { @saved == drawn and @in_doubt is none }

// Takes note of any edit. A save is then due even after an undo, since the file may have gone.
pub fn Project.follow(edit self, drawn: Junction) {
  claim @is_edited == (old @is_edited or not (old self).holds(drawn))
  claim @file.bytes == old @file.bytes and @in_doubt == old @in_doubt
  claim @holds(drawn) == (old self).holds(drawn)

  if not @holds(drawn) { (@saved, @is_edited) = (none, true) }
}

// Says why junction.json may not be this run's junction. A file that's missing, or only waiting for
// a save, is no cause for that.
pub fn Project.file_problem(self, folder: Path) -> FileProblem? {
  found = look_at(junction_file(folder)) catch _ { return :unreadable }
  is_own = found.bytes is none or found.bytes == @file.bytes or found.bytes == @in_doubt
  if is_own { none } else { :changed }
}

// Writes a missing file afresh. Fails, and leaves the file alone, if someone else has changed it.
pub fn Project.save(edit self, folder: Path, drawn: Junction) {
  // It writes this junction, and only where there's no file, or over bytes that this program read
  // or set out to write.
  claim before Snapshot.replace_if_unchanged(seen, _, written) {
    written == encode(drawn).bytes
      and if seen.bytes is some(lost) {
        seen.bytes == old @file.bytes or seen.bytes == old @in_doubt or lost == written
      }
  }

  claim never uses files except [
    io.stat,
    file_changes.snapshot,
    Snapshot.replace_if_unchanged,
    io.make_folders,
  ]

  // However it ends, nobody else's bytes are taken for this program's, for the next save to
  // replace.
  claim @file.bytes == old @file.bytes
    or (@file.bytes is some(kept) and (kept == encode(drawn).bytes or @file.bytes == old @in_doubt))
  claim if @in_doubt is some(tried) { tried == encode(drawn).bytes or @in_doubt == old @in_doubt }

  // Work counts as saved only once a write of it has succeeded.
  claim succeeds == @holds(drawn)
  claim if succeeds and (old @saved != drawn or old @in_doubt is not none) {
    Snapshot.replace_if_unchanged returned _
  }

  // It never succeeds from memory. It has just written this junction, or found it in the file.
  claim if succeeds {
    Snapshot.replace_if_unchanged returned _
      or any file_changes.snapshot(_, _) returned found { found.bytes == encode(drawn).bytes }
  }

  // After a write that failed, no junction counts as saved, since the file may hold either.
  claim if fails and Snapshot.replace_if_unchanged called { @in_doubt is not none }

  was_saved = @holds(drawn)
  @saved = none
  bytes = encode(drawn).into_bytes()
  found = look_at(junction_file(folder))
  if not was_saved or found.bytes != bytes {
    if found.bytes is some(there) and (there == bytes or found.bytes == @in_doubt) { @file = found }

    // A deleted file isn't forgotten, in case this fails and it's put back.
    expected = if found.bytes is none { found } else { @file }
    io.make_folders(folder)
    @in_doubt = bytes
    expected.replace_if_unchanged(junction_file(folder), bytes)
  }

  (@file, @saved, @in_doubt) = (Snapshot { bytes }, drawn, none)
}
