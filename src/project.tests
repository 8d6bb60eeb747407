import file_details
import sim
import system { FakeDisk }
import ./helpers { staged_two_roads, stages_of, two_roads }

with Fs, Disk, FileInfo, FileControl = FakeDisk.new()

test "an undo is saved, however the save of its edit ended" {
  var (opened, _) = open("corner")
  opened.save("corner", two_roads())
  simulate(
    () => opened.save("corner", Junction { ..two_roads(), stages: stages_of([["C1"]]) }) catch _ {}
  )
  opened.save("corner", two_roads())
  expect open("corner").1.junction == two_roads()
}

test "someone else's work isn't overwritten, however the save before it ended" {
  var (opened, _) = open("corner")
  opened.save("corner", two_roads())
  simulate(() => opened.save("corner", staged_two_roads()) catch _ {})

  var (other, _) = open("corner")
  theirs = Junction { ..two_roads(), stages: stages_of([["P1"]]) }
  other.save("corner", theirs)
  expect opened.save("corner", Junction {}) fails io.Error { reason: :changed, .. }
  expect open("corner").1.junction == theirs
}

test "a power cut leaves the old junction or the new one, and the new one if it was saved" {
  var (opened, _) = open("corner")
  before = each(Junction {}, two_roads())
  opened.save("corner", before)
  Disk.power_loss_after = each(0..16)
  opened.save("corner", staged_two_roads()) catch _ {}
  Disk.restart(each(0..6))

  found = open("corner").1.junction
  expect found == staged_two_roads() or (found == before and not opened.holds(staged_two_roads()))
}

test "a file that's put back is saved to again, after it couldn't be written afresh" {
  var (opened, _) = open("corner")
  opened.save("corner", two_roads())
  io.remove("corner/junction.json")
  Fs.free_bytes = 0
  expect opened.save("corner", staged_two_roads()) fails io.Error { reason: :full, .. }

  Fs.free_bytes = 1_000_000
  io.save("corner/junction.json", encode(two_roads()))
  opened.save("corner", staged_two_roads())
  expect open("corner").1.junction == staged_two_roads()
}

test "two copies that made the same edit have both saved it" {
  var (first, _) = open("corner")
  var (second, _) = open("corner")
  first.save("corner", two_roads())
  second.save("corner", two_roads())
  expect second.holds(two_roads())
}

test "a file that can't be read is in the way of an export" {
  var last = Exported()
  Fs.files["corner/pauses.csv"] = copy "mine".bytes
  Fs.denied = ["corner/pauses.csv"]
  expect export("corner", Plan.of(two_roads()), [], edit last) == :in_the_way([:pauses])
  expect not io.exists("corner/review.html")
}

test "the files that a failed export did write aren't in the way of the next" {
  var last = Exported()
  expect export("corner", Plan.of(two_roads()), [], edit last) == :written
  io.remove("corner/drawing.svg")
  io.make_folders("corner/drawing.svg")
  expect export("corner", Plan.empty(), [:drawing], edit last) fails io.Error { .. }

  io.remove("corner/drawing.svg")
  expect export("corner", Plan.of(two_roads()), [], edit last) == :written
}

test "a link that's made after an export has looked still isn't written through" {
  io.make_folders("corner")
  io.save("corner/notes.txt", "mine")
  file_details.make_symlink("notes.txt", "corner/review.html")
  path = export_path("corner", :page)
  expect io.save(path, "page") fails io.Error { reason: :denied, .. }
  expect look_at(path).replace_if_unchanged(path, "page") fails io.Error { reason: :denied, .. }
}

test "a hard link to the junction is replaced like any other file, and the junction stays" {
  var (opened, _) = open("corner")
  var last = Exported()
  opened.save("corner", two_roads())
  file_details.make_hard_link("corner/junction.json", "corner/cycle.csv")
  expect export("corner", Plan.empty(), [], edit last) == :in_the_way([:cycle])
  expect export("corner", Plan.empty(), [:cycle], edit last) == :written
  expect open("corner").1.junction == two_roads()
}

test "a link stops an export even if its name was agreed to, and only until it's removed" {
  var (opened, _) = open("corner")
  var last = Exported()
  opened.save("corner", two_roads())
  file_details.make_symlink("junction.json", "corner/cycle.csv")
  expect export("corner", Plan.empty(), [:cycle], edit last) == :linked([:symbolic(:cycle)])
  io.remove("corner/cycle.csv")
  expect export("corner", Plan.empty(), [], edit last) == :written
  expect open("corner").1.junction == two_roads()
}

test "however a save ended, the file isn't taken for someone else's" {
  var (opened, _) = open("corner")
  opened.save("corner", two_roads())
  simulate(() => opened.save("corner", staged_two_roads()) catch _ {})
  opened.follow(Junction {})
  expect opened.file_problem("corner") is none
}
