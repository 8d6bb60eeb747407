import sim
import system { FakeDisk }
import ../helpers { staged_two_roads, stages_of, two_roads }

with Fs, Disk, FileInfo, FileControl = FakeDisk.new()

test "an undo is saved, however the save of its edit ended" {
  var (opened, _) = open("corner")
  opened.save("corner", two_roads())
  simulate(
    () => opened.save("corner", Junction { ..two_roads(), stages: stages_of([["C1"]]) }) catch _ {}
  )
  opened.save("corner", two_roads())
  expect open("corner").1.junction == two_roads()
}

test "someone else's work isn't overwritten, however the save before it ended" {
  var (opened, _) = open("corner")
  opened.save("corner", two_roads())
  simulate(() => opened.save("corner", staged_two_roads()) catch _ {})

  var (other, _) = open("corner")
  theirs = Junction { ..two_roads(), stages: stages_of([["P1"]]) }
  other.save("corner", theirs)
  expect opened.save("corner", Junction {}) fails io.Error { reason: :changed, .. }
  expect open("corner").1.junction == theirs
}

test "a power cut leaves the old junction or the new one, and the new one if it was saved" {
  var (opened, _) = open("corner")
  before = each(Junction {}, two_roads())
  opened.save("corner", before)
  Disk.power_loss_after = each(0..16)
  opened.save("corner", staged_two_roads()) catch _ {}
  Disk.restart(each(0..6))

  found = open("corner").1.junction
  expect found == staged_two_roads() or (found == before and not opened.holds(staged_two_roads()))
}

test "a file that's put back is saved to again, after it couldn't be written afresh" {
  var (opened, _) = open("corner")
  opened.save("corner", two_roads())
  io.remove("corner/junction.json")
  Fs.free_bytes = 0
  expect opened.save("corner", staged_two_roads()) fails io.Error { reason: :full, .. }

  Fs.free_bytes = 1_000_000
  io.save("corner/junction.json", encode(two_roads()))
  opened.save("corner", staged_two_roads())
  expect open("corner").1.junction == staged_two_roads()
}

test "two copies that made the same edit have both saved it" {
  var (first, _) = open("corner")
  var (second, _) = open("corner")
  first.save("corner", two_roads())
  second.save("corner", two_roads())
  expect second.holds(two_roads())
}

test "however a save ended, the file isn't taken for someone else's" {
  var (opened, _) = open("corner")
  opened.save("corner", two_roads())
  simulate(() => opened.save("corner", staged_two_roads()) catch _ {})
  opened.follow(Junction {})
  expect opened.file_problem("corner") is none
}
