// These tests run the real main, and spoil one of the files in its folder at a time, which has to
// make no difference. Links and the like are in strays.tests.
import file_details
import io
import json
import server/scenarios {
  becomes_true, check_all_or_nothing, check_concurrent, main_host, power_loss, read_file,
  read_file_bytes, remove_file, run_command, set_disk_fault, wait, write_file,
}
import ./history { History }
import ./hub {
  all_files, boot, break_settings, launches, listing, listing_without_times, long_probation,
  records, records_hold, saved, shut_down, submit, trust, try_submit, with_hub, withdraw,
}

with scenarios

type Harm = flipped_bit | cut_in_half | removed

fn spoil(path: Str, harm: Harm) {
  var bytes = read_file_bytes(path) else panic("there's no {path}")
  middle = bytes.size / 2
  match harm {
    :flipped_bit => if bytes.is_empty() { bytes.push(1) } else { bytes[middle] ^= 1 }
    :cut_in_half => bytes.truncate(middle)
    :removed => return remove_file(path)
  }

  write_file(path, bytes)
}

fn paths() -> List<Text> { all_files().map(((path, _)) => copy path) }

test "the trusted version starts whichever file goes bad, and again when another does" {
  with_hub(() => {
    trust(["brightness=80"])
    before = listing()
    files = paths()
    for path in [files[each(0..files.size)], files[each(0..files.size)]] {
      spoil(path, each(Harm.all))
      spoiled = all_files()
      expect listing() == before and all_files() == spoiled
      wrapper = boot()
      wait(1s)
      shut_down(wrapper)
      expect launches(wrapper) == ["1: brightness=80"]
    }
  })
}

test "an older copy of the history loses no trusted settings, and gives back no number" {
  with_hub(() => {
    trust(["a"])
    older = read_file("hub/history.json") else panic("there's no history")
    trust(["b"])
    write_file("hub/history.json", older)
    expect try_submit("crash").stdout == "version 3 is submitted\n"
    wrapper = boot()
    wait(2s)
    expect launches(wrapper) == ["3: crash", "2: b"]
  })
}

test "a bad file at each power cut wins no trial, and costs none" {
  (first, harm) = (each(0..5), each(Harm.all))
  with_hub(() => {
    trust(["a"])
    submit("b")
    for boots, expected in ["2: b", "2: b", "2: b", "1: a"] {
      wrapper = boot()
      expect becomes_true(1s, () => not launches(wrapper).is_empty())
      power_loss()
      expect launches(wrapper) == [expected]
      files = paths()
      spoil(files[(first + boots) % files.size], harm)
    }

    expect listing().contains("version 2 (hub.conf): unproven, with 0 trials left")
  })
}

test "the trusted version starts on a disk that won't take the repair, and trials wait for it" {
  with_hub(() => {
    trust(["a"])
    submit("b")
    spoil("hub/history.json", :cut_in_half)
    set_disk_fault(each(scenarios.DiskFault.full, :error))
    wrapper = boot()
    wait(100s)
    expect launches(wrapper) == ["1: a"]
    set_disk_fault(:ok)
    wait(31s)
    expect launches(wrapper) == ["1: a", "2: b"]
    expect wrapper.stderr().contains("history.json has been repaired")
    expect wrapper.stderr().contains("version 2 is starting trial 1 of 3")
  })
}

// A simulated disk fault also covers /dev/shm, which a real one doesn't. A bad working copy needs
// that place, so for one of those it's just the hub's folders that refuse writes.
fn set_writable(is_writable: Bool, spoiled: Str, fault: scenarios.DiskFault) {
  if not spoiled.contains("working-copies") {
    return set_disk_fault(if is_writable { :ok } else { fault })
  }

  folders: List<Path> = ["hub", "hub/working-copies/1", "hub/working-copies/2"]
  for folder in folders {
    file_details.chmod(folder, if is_writable { 0o700 } else { 0o500 })
  }
}

test "a bad file and a disk that takes no writes only delay saving a demotion" {
  set_time_limit(120s)
  with_hub(() => {
    trust(["a", "b"])
    older = read_file("hub/history.json") else panic("there's no history")
    files = paths()
    (path, fault) = (files[each(0..files.size)], each(scenarios.DiskFault.full, :error))
    spoil(path, each(Harm.all))
    set_writable(false, path, fault)
    break_settings("b")
    first = boot()
    wait(1m)
    expect launches(first) == ["2: b", "2: b", "2: b", "1: a", "2: b", "1: a"]
    set_writable(true, path, fault)
    wait(1m)
    demoted = listing()
    expect demoted.contains("version 2 (hub.conf): demoted") and launches(first).size == 6
    shut_down(first)

    write_file("hub/history.json", older)
    expect listing() == demoted
    second = boot()
    wait(1s)
    expect launches(second) == ["1: a"]
  })
}

test "a withdrawal outlasts an older copy of a record, or damage to any file" {
  with_hub(() => {
    trust(["a", "b"])
    older = read_file("hub/history.json") else panic("there's no history")
    withdraw(2)
    (files, before) = (paths(), listing())
    if each(true, false) {
      write_file(records[each(0, 1)], older)
    } else {
      spoil(files[each(0..files.size)], each(Harm.all))
    }

    expect listing() == before and before.contains("version 2 (hub.conf): withdrawn")
    wrapper = boot()
    wait(10s)
    expect launches(wrapper) == ["1: a"] and listing() == before
  })
}

test "withdrawing a version again repairs a record that lacks the withdrawal" {
  with_hub(() => {
    trust(["a", "b"])
    older = read_file("hub/history.json") else panic("there's no history")
    withdraw(2)
    sound = all_files()
    write_file(records[each(0, 1)], older)
    expect run_command("hub withdraw 2").stdout == "version 2 is withdrawn\n"
    expect all_files() == sound
  })
}

test "a bad file is repaired by a submission, a boot or a running wrapper, which says so once" {
  (path, name) = each(
    ("hub/history.json", "history.json"),
    ("hub/history.spare.json", "history.spare.json"),
    ("hub/memory.json", "memory.json"),
    ("hub/memory.spare.json", "memory.spare.json"),
    ("hub/working-copies/1/hub.conf", "version 1's working copy"),
    ("hub/working-copies/2/hub.conf", "version 2's working copy"),
  )

  harm = each(Harm.all)
  message = "probation: {name} has been repaired\n"
  with_hub(() => {
    trust(["a"])
    submit("crash")
    first = boot()
    wait(10s)
    shut_down(first)
    expect not first.stderr().contains("repaired")
    sound = all_files()

    spoil(path, harm)
    expect run_command("hub submit hub.conf").stderr == message and all_files() == sound

    spoil(path, harm)
    wrapper = boot()
    wait(0.5s)
    expect wrapper.stderr().count(message) == 1 and all_files() == sound

    spoil(path, harm)
    wait(4s)
    expect wrapper.stderr().count(message) == 2 and all_files() == sound
    expect launches(wrapper) == ["1: a"]
  })
}

test "a working copy that can't be repaired holds up trials, but not a submission" {
  with_hub(() => {
    trust(["a"])
    main_host().edit_disk(disk => disk.denied = ["hub/working-copies/1/hub.conf"])
    submit("b")
    wrapper = boot()
    wait(1m)
    expect launches(wrapper) == ["1: a"]
    main_host().edit_disk(disk => disk.denied = [])
    wait(31s)
    expect launches(wrapper) == ["1: a", "2: b"]
  })
}

test "trusted settings that can't be restored on the disk are served from memory" {
  with_hub(() => {
    trust(["good"])
    write_file("hub/working-copies/1/hub.conf", "crash")
    main_host().edit_disk(disk => disk.denied = ["hub/working-copies/1/hub.conf"])
    wrapper = boot(long_probation)
    wait(5s)
    expect launches(wrapper) == ["1: good"] and wrapper.stderr().contains("/dev/shm/probation-")
    shut_down(wrapper)
    expect not main_host().edit_disk(disk => disk.files.any((path, _) => path.contains("/shm/")))
  })
}

test "a running wrapper repairs a record that goes bad with no change to its size or time" {
  record = records[each(0, 1)]
  with_hub(() => {
    trust(["a"])
    sound = read_file(record) else panic("there's no history")
    wrapper = boot()
    wait(1.5s)
    main_host().edit_disk(disk => disk.files[record] = copy sound.replace("YQ==", "YA==").bytes)
    expect not records_hold(sound)
    wait(4s)
    expect records_hold(sound) and launches(wrapper) == ["1: a"]
  })
}

type Obstacle = folder | no_rights | no_checksum

test "a record is repaired whatever has taken its place" {
  (at, obstacle) = (each(0, 1), each(Obstacle.all))
  with_hub(() => {
    trust(["a"])
    sound = read_file(records[at]) else panic("there's no history")
    path: Path = if at == 0 { "hub/history.json" } else { "hub/history.spare.json" }
    match obstacle {
      :folder => {
        remove_file(records[at])
        io.make_folders("{path}/lamps")
      }
      :no_rights => file_details.chmod(path, 0)
      :no_checksum => write_file(records[at], json.encode(saved()).replace("YQ==", "Yg=="))
    }

    wrapper = boot()
    wait(1s)
    expect launches(wrapper) == ["1: a"] and records_hold(sound)
  })
}

test "a lock that another user made keeps nobody from saving" {
  with_hub(() => {
    submit("a")
    file_details.chmod("hub/history.lock", 0)
    submit("b")
  })
}

test "a disk with room for only one record changes neither" {
  with_hub(() => {
    trust(["a"])
    write_file("hub.conf", "b".repeat(30_000))
    before = all_files()
    main_host().edit_disk(disk => disk.free_bytes = 60_000)
    expect run_command("hub submit hub.conf").exit_code == 1 and all_files() == before
  })
}

test "whatever fails in a repair, a submission is all there or not at all" {
  set_time_limit(120s)
  with_hub(() => {
    submit("a")
    spoil(records[each(0, 1)], :cut_in_half)
    write_file("hub.conf", "b")
    check_all_or_nothing("hub submit hub.conf", reads: ["hub history"])
  })
}

test "whatever fails at a boot that repairs, every launched trial is in both records" {
  set_time_limit(120s)
  with_hub(() => {
    trust(["a"])
    submit("b")
    spoil(records[each(0, 1)], :cut_in_half)
    wrapper = simulate(() => {
      started = boot()
      wait(0.5s)
      started
    })

    power_loss()
    expect listing().contains("version 1 (hub.conf): trusted")
    if launches(wrapper).has("2: b") {
      for record in records {
        expect read_file(record) is some(text)
          and json.parse(text).at("history").decode<History>().entries[1].trials.size
            >= launches(wrapper).count(launch => launch == "2: b")
      }
    }
  })
}

test "two commands that meet a bad record act as if one ran after the other" {
  other = each("hub submit b.toml", "hub history")
  with_hub(() => {
    submit("a")
    spoil(records[each(0, 1)], :removed)
    write_file("b.toml", "b")
    write_file("c.toml", "c")
    check_concurrent("hub submit c.toml", other, reads: ["hub history"], busy: ["busy"])
  })
}

test "a running wrapper doesn't remake a folder that's removed whole" {
  with_hub(() => {
    trust(["a"])
    wrapper = boot()
    wait(1.5s)
    io.remove_tree("hub")
    wait(2m)
    expect not io.exists("hub") and launches(wrapper) == ["1: a"]
  })
}

// What goes wrong with a file. A number picks among the places, files or copies that there are.
type Pick = Int where 0 <= it <= 1000

type Mishap =
  | flip(at: Pick, bit: Bit)
  | cut(at: Pick)
  | overwrite(List<u8>)
  | remove
  | put_back(Pick)

type Bit = Int where 0 <= it <= 7
data Damage { file: Pick, mishap: Mishap }

table Update | settings: Str {
  good       | "good"
  better     | "better"
  crash      | "crash"
}

// A boot meets its own damage after this long, and later ends in a power cut.
type Seconds = Int where 0 <= it <= 8
type Step = submit(Update) | boot(Seconds, Damage)
type Life = List<(Damage, Step)> where it.size <= 6

// `copies` has every file as it has been so far.
fn suffer(damage: Damage, copies: [(Text, List<u8>)]) {
  files = all_files()
  path = files[damage.file % files.size].0
  var bytes = copy files[damage.file % files.size].1
  match damage.mishap {
    :flip(at, bit) => if bytes.size > 0 { bytes[at % bytes.size] ^= u8(1 << bit) }
    :cut(at) => bytes.truncate(at % (bytes.size + 1))
    :overwrite(other) => bytes = other
    :remove => return remove_file(path)
    :put_back(pick) => {
      older = copies.filter(((name, _)) => name == path)
      if older.size > 0 { bytes = older[pick % older.size].1 }
    }
  }

  write_file(path, bytes)
}

// Returns all that the commands answered and launched.
fn live(life: Life, has_damage: Bool) -> List<Text> {
  var answers = List<Text>()
  with_hub(() => {
    submit("good")
    var copies = all_files()
    trust(["good"])
    for (damage, step) in life {
      copies += all_files()
      if has_damage { suffer(damage, copies) }
      answers.push(listing_without_times())
      match step {
        :submit(update) => {
          result = try_submit(update.settings, "--trials 2")
          answers.push("{result.exit_code} {result.stdout}")
        }
        :boot(seconds, later_damage) => {
          wrapper = boot()
          wait(1s * seconds + 0.25s)
          if has_damage { suffer(later_damage, copies) }

          // A repair shifts the wrapper's ticks, so the cut keeps clear of a probation's last tick.
          length = if seconds <= 1 { 5.5s } else { 12.5s }
          wait(length - 1s * seconds)
          power_loss()
          answers += launches(wrapper)
        }
      }
    }

    answers.push(listing_without_times())
  })

  answers
}

test "a hub whose files go bad one at a time acts just like one whose files don't" (life: Life) {
  set_time_limit(120s)
  expect live(life, true) == live(life, false)
}
