import sim
import system { FakeDisk }
import ./helpers { crossroads }

with Fs, Disk, FileInfo, FileControl = FakeDisk.new()

test "an undo is saved, however the save of its edit ended" {
  var (opened, _) = open("corner")
  opened.save("corner", crossroads())
  simulate(() => opened.save("corner", Junction { ..crossroads(), stages: [["C1"]] }) catch _ {})
  opened.save("corner", crossroads())
  expect open("corner").1.junction == crossroads()
}
