import file_details
import system { FakeDisk }

with Fs, Disk, FileInfo, FileControl = FakeDisk.new()

type Start = free | empty | record | folder | device

test "a record that takes the name during a run is left in place, whatever had the name before" {
  match each(Start.all) {
    :free => {}
    :empty => io.save("record", "")
    :record => io.save("record", "followed")
    :folder => io.make_folders("record")
    :device => file_details.make_symlink("/dev/null", "record")
  }

  destination = Destination("record")
  io.remove("record")
  io.save("record", "another run's")
  expect destination.save("this run's") fails io.Error { reason: :changed, .. }
  expect io.read_text("record") == "another run's"
}

test "a device is written directly" {
  Fs.files["/dev/printer"] = copy "earlier, ".bytes
  Destination("/dev/printer").save("record")
  expect Fs.files["/dev/printer"] == "earlier, record".bytes
}
