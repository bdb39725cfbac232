// These tests run the real main, and spoil one of the files in its folder at a time.
import server/scenarios {
  power_loss, read_file, read_file_bytes, remove_file, run_command, set_disk_fault, wait,
  write_file,
}
import ./hub { all_files, boot_briskly, launches, listing, shut_down, submit, trust, with_hub }

with scenarios

type Harm = flipped_bit | cut_in_half | removed

fn spoil(path: Str, harm: Harm) {
  var bytes = read_file_bytes(path) else panic("there's no {path}")
  middle = bytes.size / 2
  match harm {
    :flipped_bit => if bytes.is_empty() { bytes.push(1) } else { bytes[middle] ^= 1 }
    :cut_in_half => bytes.truncate(middle)
    :removed => return remove_file(path)
  }

  write_file(path, bytes)
}

fn paths() -> List<Text> { all_files().map(((path, _)) => copy path) }

test "the trusted version starts whichever file goes bad, and again when another does" {
  with_hub(() => {
    trust("brightness=80")
    before = listing()
    files = paths()
    for path in [files[each(0..files.size)], files[each(0..files.size)]] {
      spoil(path, each(Harm.all))
      spoiled = all_files()
      expect listing() == before and all_files() == spoiled
      wrapper = boot_briskly()
      wait(1s)
      shut_down(wrapper)
      expect launches(wrapper) == ["1: brightness=80"]
    }
  })
}

test "an older copy of the history loses no trusted settings, and gives back no number" {
  with_hub(() => {
    trust("a")
    older = read_file("hub/history.json") else panic("there's no history")
    trust("b")
    write_file("hub/history.json", older)
    write_file("hub.toml", "crash")
    expect run_command("hub submit hub.toml").stdout == "version 3 is submitted\n"
    wrapper = boot_briskly()
    wait(2s)
    expect launches(wrapper) == ["3: crash", "2: b"]
  })
}

test "a bad file at each power cut wins no trial, and costs none" {
  (first, harm) = (each(0..5), each(Harm.all))
  with_hub(() => {
    trust("a")
    submit("b")
    for boots, expected in ["2: b", "2: b", "2: b", "1: a"] {
      wrapper = boot_briskly()
      wait(0.1s)
      power_loss()
      expect launches(wrapper) == [expected]
      files = paths()
      spoil(files[(first + boots) % files.size], harm)
    }

    expect listing().contains("version 2 (hub.toml): unproven, with 0 trials left")
  })
}

test "the trusted version starts on a disk that won't take the repair, and trials wait for it" {
  with_hub(() => {
    trust("a")
    submit("b")
    spoil("hub/history.json", :cut_in_half)
    set_disk_fault(each(scenarios.DiskFault.full, :error))
    wrapper = boot_briskly()
    wait(100s)
    expect launches(wrapper) == ["1: a"]
    set_disk_fault(:ok)
    wait(31s)
    expect launches(wrapper) == ["1: a", "2: b"]
    expect wrapper.stderr().contains("history.json has been repaired")
    expect wrapper.stderr().contains("version 2 is starting trial 1 of 3")
  })
}
