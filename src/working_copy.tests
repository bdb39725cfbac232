import file_details
import system { FakeDisk }

with Fs, Disk, FileInfo, FileControl = FakeDisk.new()

// What a launch may leave where its settings were.
type Leftover =
  | nothing
  | text(List<u8>)
  | addition(List<u8>)
  | folder
  | link
  | broken_link
  | twin
  | hard_twin

test "whatever is left in a copy's place, it's made exact again" (leftover: Leftover) {
  version = Version {
    number: 1,
    settings: history.Settings { name: "hub.toml", contents: copy "good".bytes },
  }

  copies = WorkingCopies.new("hub")
  file: Path = "hub/working-copies/1/hub.toml"
  prepared = copies.prepare(version)
  io.save("elsewhere", "other")
  io.save("twin", "good")
  io.remove(file)
  match leftover {
    :nothing => {}
    :text(bytes) => io.save(file, bytes)
    :addition(bytes) => io.save(file, concat(["good", bytes]))
    :folder => io.make_folders("{file}/lamps")
    :link => file_details.make_symlink("/here/elsewhere", file)
    :broken_link => file_details.make_symlink("nowhere", file)
    :twin => file_details.make_symlink("/here/twin", file)
    :hard_twin => file_details.make_hard_link("twin", file)
  }

  expect copies.prepare(version) == prepared and io.read_text(file) == "good"
  expect io.read_text("elsewhere") == "other"
  io.open_to_write("twin").add("!")
  expect io.read_text(file) == "good"
}
