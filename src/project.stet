// The folder that holds a junction and its exports. No other module may use files.
part project/saving, project/exporting

import file_changes { Snapshot }
import file_details
import io
import json
import ./junction { Fault, Junction, Name }
import ./old_files
import ./plan { Plan }
import ./review
import ./svg

fn junction_file(folder: Path) -> Path { "{folder}/junction.json" }

// Refuses what isn't a plain file, since reading a named pipe could wait for ever.
fn look_at(path: Path) -> Snapshot {
  if io.stat(path) is some(found) and found.kind is not :file { fail io.error(path, :not_file) }
  file_changes.snapshot(path)
}
