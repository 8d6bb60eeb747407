import system { FakeDisk }
import ../helpers { two_roads }

with Fs, Disk, FileInfo, FileControl = FakeDisk.new()

test "a file that can't be read is in the way of an export" {
  var last = Exported()
  Fs.files["corner/pauses.csv"] = copy "mine".bytes
  Fs.denied = ["corner/pauses.csv"]
  expect export("corner", Plan.of(two_roads()), [], edit last) == :in_the_way([:pauses])
  expect not io.exists("corner/review.html")
}

test "the files that a failed export did write aren't in the way of the next" {
  var last = Exported()
  expect export("corner", Plan.of(two_roads()), [], edit last) == :written
  io.remove("corner/drawing.svg")
  io.make_folders("corner/drawing.svg")
  expect export("corner", Plan.empty(), [:drawing], edit last) fails io.Error { .. }

  io.remove("corner/drawing.svg")
  expect export("corner", Plan.of(two_roads()), [], edit last) == :written
}

test "a link that's made after an export has looked still isn't written through" {
  io.make_folders("corner")
  io.save("corner/notes.txt", "mine")
  file_details.make_symlink("notes.txt", "corner/review.html")
  path = export_path("corner", :page)
  expect io.save(path, "page") fails io.Error { reason: :denied, .. }
  expect look_at(path).replace_if_unchanged(path, "page") fails io.Error { reason: :denied, .. }
}

test "a hard link to the junction is replaced like any other file, and the junction stays" {
  var (opened, _) = open("corner")
  var last = Exported()
  opened.save("corner", two_roads())
  file_details.make_hard_link("corner/junction.json", "corner/cycle.csv")
  expect export("corner", Plan.empty(), [], edit last) == :in_the_way([:cycle])
  expect export("corner", Plan.empty(), [:cycle], edit last) == :written
  expect open("corner").1.junction == two_roads()
}

test "a link stops an export even if its name was agreed to, and only until it's removed" {
  var (opened, _) = open("corner")
  var last = Exported()
  opened.save("corner", two_roads())
  file_details.make_symlink("junction.json", "corner/cycle.csv")
  expect export("corner", Plan.empty(), [:cycle], edit last) == :linked([:symbolic(:cycle)])
  io.remove("corner/cycle.csv")
  expect export("corner", Plan.empty(), [], edit last) == :written
  expect open("corner").1.junction == two_roads()
}
