// The folder that holds a junction.
import file_changes { Snapshot }
import file_details
import io
import json
import ./exports { ExportFile, Exported, Link }
import ./junction { Fault, Junction, Name }
import ./old_files
import ./plan { Plan }

pub type Project {
  // What this program last read or wrote.
  file: Snapshot,
  // The junction in that, or none while a save is due.
  saved: Junction?,
  // Whether the junction has changed in this run, even if it was changed back.
  pub readonly is_edited: Bool = false,
  // The bytes of a save that failed. They may be in the file all the same.
  in_doubt: List<u8>? = none,
  // The stop lines that had to be lengthened to open the file.
  pub readonly lengthened: List<Name>,
}

pub data Unreadable { reason: Text }

pub table FileProblem | message: Str {
  changed             | "junction.json has changed."
  unreadable          | "junction.json can't be read."
}

fn junction_file(folder: Path) -> Path { "{folder}/junction.json" }

pub fn encode(drawn: Junction) -> Text { json.pretty(json.encode(drawn)) + "\n" }

fn decode(bytes: [u8]) -> (Plan, List<Name>) {
  {
    var drawn = json.decode_saved<Junction>(bytes)
    lengthened = old_files.lengthen_stop_lines(edit drawn)
    (Plan.of(drawn), lengthened)
  } catch e {
    reason: Text = match e {
      json.Error(problem) => "{problem}"
      Fault(fault) => fault.message()
    }

    fail Unreadable { reason }
  }
}

// A folder that's missing, or has no junction yet, gives an empty one.
pub fn open(folder: Path) -> (Project, Plan) {
  file = file_changes.snapshot(junction_file(folder))
  (opened, lengthened) = if file.bytes is some(bytes) {
    decode(bytes)
  } else {
    (Plan.empty(), List<Name>())
  }

  (Project { file, saved: opened.junction, lengthened }, opened)
}

// Refuses what isn't a plain file, since reading a named pipe could wait for ever.
fn look_at(path: Path) -> Snapshot {
  if io.stat(path) is some(found) and found.kind is not :file { fail io.error(path, :not_file) }
  file_changes.snapshot(path)
}

pub fn Project.holds(self, drawn: Junction) -> Bool { @saved == drawn and @in_doubt is none }

// Takes note of any edit. A save is then due even after an undo, since the file may have gone.
pub fn Project.follow(edit self, drawn: Junction) {
  claim @is_edited == (old @is_edited or not (old self).holds(drawn))
  claim @file.bytes == old @file.bytes and @in_doubt == old @in_doubt
  claim @holds(drawn) == (old self).holds(drawn)

  if not @holds(drawn) { (@saved, @is_edited) = (none, true) }
}

// Says why junction.json may not be this run's junction. A file that's missing, or only waiting for
// a save, is no cause for that.
pub fn Project.file_problem(self, folder: Path) -> FileProblem? {
  found = look_at(junction_file(folder)) catch _ { return :unreadable }
  is_own = found.bytes is none or found.bytes == @file.bytes or found.bytes == @in_doubt
  if is_own { none } else { :changed }
}

// Writes a missing file afresh. Fails, and leaves the file alone, if someone else has changed it.
pub fn Project.save(edit self, folder: Path, drawn: Junction) {
  // It writes this junction, and only where there's no file, or over bytes that this program read
  // or set out to write.
  claim before Snapshot.replace_if_unchanged(seen, _, written) {
    written == encode(drawn).bytes
      and if seen.bytes is some(lost) {
        seen.bytes == old @file.bytes or seen.bytes == old @in_doubt or lost == written
      }
  }

  claim never uses files except [
    io.stat,
    file_changes.snapshot,
    Snapshot.replace_if_unchanged,
    io.make_folders,
  ]

  // However it ends, nobody else's bytes are taken for this program's, for the next save to
  // replace.
  claim @file.bytes == old @file.bytes
    or (@file.bytes is some(kept) and (kept == encode(drawn).bytes or @file.bytes == old @in_doubt))
  claim if @in_doubt is some(tried) { tried == encode(drawn).bytes or @in_doubt == old @in_doubt }

  // Work counts as saved only once a write of it has succeeded.
  claim succeeds == @holds(drawn)
  claim if succeeds and (old @saved != drawn or old @in_doubt is not none) {
    Snapshot.replace_if_unchanged returned _
  }

  // It never succeeds from memory. It has just written this junction, or found it in the file.
  claim if succeeds {
    Snapshot.replace_if_unchanged returned _
      or any file_changes.snapshot(_, _) returned found { found.bytes == encode(drawn).bytes }
  }

  // After a write that failed, no junction counts as saved, since the file may hold either.
  claim if fails and Snapshot.replace_if_unchanged called { @in_doubt is not none }

  was_saved = @holds(drawn)
  @saved = none
  bytes = encode(drawn).into_bytes()
  found = look_at(junction_file(folder))
  if not was_saved or found.bytes != bytes {
    if found.bytes is some(there) and (there == bytes or found.bytes == @in_doubt) { @file = found }

    // A deleted file isn't forgotten, in case this fails and it's put back.
    expected = if found.bytes is none { found } else { @file }
    io.make_folders(folder)
    @in_doubt = bytes
    expected.replace_if_unchanged(junction_file(folder), bytes)
  }

  (@file, @saved, @in_doubt) = (Snapshot { bytes }, drawn, none)
}

// The name counts as data, so a save refuses a symbolic link there, however late it was made.
fn export_path(folder: Path, file: ExportFile) -> Path { "{folder}/{file.file_name}" }

// Whether junction.json leads to this path, where there needn't be a file yet.
fn holds_junction(folder: Path, path: Path) -> Bool {
  // The link's target is only compared, and never opened.
  target = file_details.resolve_link(junction_file(folder)) catch _ { junction_file(folder) }

  // A link that loops, or that leaves the folder, doesn't lead here.
  io.is_within(target, path) catch io.Error { reason: :invalid | :denied, .. } { false }
}

fn find_links(folder: Path) -> List<Link> {
  var links = List<Link>()
  for file in ExportFile.all {
    path = export_path(folder, file)

    // One that can't be looked at will be in the way, like one that can't be read.
    found = file_details.metadata(path, follow: false) catch _ { none }
    if found?.kind == :link {
      links.push(:symbolic(file))
    } else if holds_junction(folder, path) {
      links.push(:from_junction(file))
    }
  }

  links
}

// The file is missing, or holds what's being written or what this run last exported there.
spec fn loses_nothing(seen: Snapshot, written: [u8], file: ExportFile, last: Exported) -> Bool {
  lost = seen.bytes else return true
  lost == written or (last.get(file) is some(own) and lost == own.value.bytes)
}

// A file that's about to be exported. `replaces` is what's there now, or none if that's in the way.
data Draft { file: ExportFile, text: Text, replaces: Snapshot? }

// A file that can't be read is in the way, since it may hold anything.
fn draft(folder: Path, shown: Plan, file: ExportFile, last: Exported) -> Draft {
  claim result.file == file and result.text == file.contents(shown)
  claim if result.replaces is some(seen) { loses_nothing(seen, result.text.bytes, file, last) }

  text = file.contents(shown)
  found = look_at(export_path(folder, file)) catch _ { return Draft { file, text, replaces: none } }
  is_in_the_way = found.bytes is some(there)
    and there != text.bytes
    and not (last.get(file) is some(written) and there == written.value.bytes)
  Draft { file, text, replaces: if is_in_the_way { none } else { found } }
}

pub type ExportResult = written | linked(List<Link>) | in_the_way(List<ExportFile>)

// Writes the files for review, or none of them if one is linked, or is in the way and isn't among
// those `named` to the user.
pub fn export(folder: Path, shown: Plan, named: [ExportFile], edit last: Exported) -> ExportResult {
  // Whatever was named, nothing is written until it has looked for links and found none.
  claim before io.save(_, _, _) {
    any find_links(_) returned links { links.is_empty() }
  }

  claim before Snapshot.replace_if_unchanged(_, _, _) {
    any find_links(_) returned links { links.is_empty() }
  }

  // Only a file that was named is replaced whatever it holds.
  claim before io.save(path, _, _) {
    any file in named { path == export_path(folder, file) }
  }

  claim before Snapshot.replace_if_unchanged(seen, path, written) {
    any file in ExportFile.all {
      path == export_path(folder, file) and loses_nothing(seen, written, file, old last)
    }
  }

  // Nothing else is taken for this run's export, for the next one to replace.
  claim every file, own in last {
    (old last).get(file) == own or own.value == file.contents(shown)
  }

  claim if succeeds and result is not :written {
    io.save never called and Snapshot.replace_if_unchanged never called
  }

  claim never uses files except [
    io.stat,
    io.is_within,
    file_details.metadata,
    file_details.resolve_link,
    file_changes.snapshot,
    Snapshot.replace_if_unchanged,
    io.save,
    io.make_folders,
  ]

  io.make_folders(folder)
  links = find_links(folder)
  if not links.is_empty() { return :linked(links) }

  drafts = ExportFile.all.map(file => draft(folder, shown, file, last))
  in_the_way = drafts.filter(next => next.replaces is none).map(next => next.file)
  if not in_the_way.all(file => named.has(file)) { return :in_the_way(in_the_way) }

  for next in drafts {
    // Without this step, the proof needs a long search.
    prove next.text == next.file.contents(shown)
    path = export_path(folder, next.file)
    if next.replaces is some(seen) {
      seen.replace_if_unchanged(path, next.text)
    } else {
      io.save(path, next.text)
    }

    last[next.file] = Frozen.of(next.text)
  }

  :written
}
