// The four files for review, and when they may be written.
part of project

pub table ExportFile | file_name: Str {
  page               | "review.html"
  pauses             | "pauses.csv"
  drawing            | "drawing.svg"
  cycle              | "cycle.csv"
}

fn ExportFile.contents(self, shown: Plan) -> Text {
  match self {
    :page => review.page(shown).text()
    :pauses => review.pauses_csv(shown)
    :drawing => svg.drawing(shown).xml()
    :cycle => review.cycle_csv(shown)
  }
}

// What this run last wrote to each file. It's frozen because the interface's whole state is copied
// at each key.
pub type Exported = Map<ExportFile, Frozen<Text>>

// Why writing one of the files would change another.
pub type Link = symbolic(ExportFile) | from_junction(ExportFile)

pub type ExportResult = written | linked(List<Link>) | in_the_way(List<ExportFile>)

// The name counts as data, so a save refuses a symbolic link there, however late it was made.
fn export_path(folder: Path, file: ExportFile) -> Path { "{folder}/{file.file_name}" }

// Whether junction.json leads to this path, where there needn't be a file yet.
fn holds_junction(folder: Path, path: Path) -> Bool {
  // The link's target is only compared, and never opened.
  target = file_details.resolve_link(junction_file(folder)) catch _ { junction_file(folder) }

  // A link that loops, or that leaves the folder, doesn't lead here.
  io.is_within(target, path) catch io.Error { reason: :invalid | :denied, .. } { false }
}

fn find_links(folder: Path) -> List<Link> {
  var links = List<Link>()
  for file in ExportFile.all {
    path = export_path(folder, file)

    // One that can't be looked at will be in the way, like one that can't be read.
    found = file_details.metadata(path, follow: false) catch _ { none }
    if found?.kind == :link {
      links.push(:symbolic(file))
    } else if holds_junction(folder, path) {
      links.push(:from_junction(file))
    }
  }

  links
}

// The file is missing, or holds what's being written or what this run last exported there.
spec fn loses_nothing(seen: Snapshot, written: [u8], file: ExportFile, last: Exported) -> Bool {
  lost = seen.bytes else return true
  lost == written or (last.get(file) is some(own) and lost == own.value.bytes)
}

// A file that's about to be exported. `replaces` is what's there now, or none if that's in the way.
data Draft { file: ExportFile, text: Text, replaces: Snapshot? }

// A file that can't be read is in the way, since it may hold anything.
fn draft(folder: Path, shown: Plan, file: ExportFile, last: Exported) -> Draft {
  claim result.file == file and result.text == file.contents(shown)
  claim if result.replaces is some(seen) { loses_nothing(seen, result.text.bytes, file, last) }

  text = file.contents(shown)
  found = look_at(export_path(folder, file)) catch _ { return Draft { file, text, replaces: none } }
  is_in_the_way = found.bytes is some(there)
    and there != text.bytes
    and not (last.get(file) is some(written) and there == written.value.bytes)
  Draft { file, text, replaces: if is_in_the_way { none } else { found } }
}

// Writes the files for review, or none of them if one is linked, or is in the way and isn't among
// those `named` to the user.
pub fn export(folder: Path, shown: Plan, named: [ExportFile], edit last: Exported) -> ExportResult {
  // Whatever was named, nothing is written until it has looked for links and found none.
  claim before io.save(_, _, _) {
    any find_links(_) returned links { links.is_empty() }
  }

  claim before Snapshot.replace_if_unchanged(_, _, _) {
    any find_links(_) returned links { links.is_empty() }
  }

  // Only a file that was named is replaced whatever it holds.
  claim before io.save(path, _, _) {
    any file in named { path == export_path(folder, file) }
  }

  claim before Snapshot.replace_if_unchanged(seen, path, written) {
    any file in ExportFile.all {
      path == export_path(folder, file) and loses_nothing(seen, written, file, old last)
    }
  }

  // Nothing else is taken for this run's export, for the next one to replace.
  claim every file, own in last {
    (old last).get(file) == own or own.value == file.contents(shown)
  }

  claim if succeeds and result is not :written {
    io.save never called and Snapshot.replace_if_unchanged never called
  }

  claim never uses files except [
    io.stat,
    io.is_within,
    file_details.metadata,
    file_details.resolve_link,
    file_changes.snapshot,
    Snapshot.replace_if_unchanged,
    io.save,
    io.make_folders,
  ]

  io.make_folders(folder)
  links = find_links(folder)
  if not links.is_empty() { return :linked(links) }

  drafts = ExportFile.all.map(file => draft(folder, shown, file, last))
  in_the_way = drafts.filter(next => next.replaces is none).map(next => next.file)
  if not in_the_way.all(file => named.has(file)) { return :in_the_way(in_the_way) }

  for next in drafts {
    // Without this step, the proof needs a long search.
    prove next.text == next.file.contents(shown)
    path = export_path(folder, next.file)
    if next.replaces is some(seen) {
      seen.replace_if_unchanged(path, next.text)
    } else {
      io.save(path, next.text)
    }

    last[next.file] = Frozen.of(next.text)
  }

  :written
}
