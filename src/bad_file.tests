// These tests run the real main, and spoil one of the files in its folder at a time.
import server/scenarios {
  becomes_true, power_loss, read_file, read_file_bytes, remove_file, run_command, set_disk_fault,
  wait, write_file,
}
import ./hub { all_files, boot_briskly, launches, listing, shut_down, submit, trust, with_hub }

with scenarios

type Harm = flipped_bit | cut_in_half | removed

fn spoil(path: Str, harm: Harm) {
  var bytes = read_file_bytes(path) else panic("there's no {path}")
  middle = bytes.size / 2
  match harm {
    :flipped_bit => if bytes.is_empty() { bytes.push(1) } else { bytes[middle] ^= 1 }
    :cut_in_half => bytes.truncate(middle)
    :removed => return remove_file(path)
  }

  write_file(path, bytes)
}

fn paths() -> List<Text> { all_files().map(((path, _)) => copy path) }

test "the trusted version starts whichever file goes bad, and again when another does" {
  with_hub(() => {
    trust("brightness=80")
    before = listing()
    files = paths()
    for path in [files[each(0..files.size)], files[each(0..files.size)]] {
      spoil(path, each(Harm.all))
      spoiled = all_files()
      expect listing() == before and all_files() == spoiled
      wrapper = boot_briskly()
      wait(1s)
      shut_down(wrapper)
      expect launches(wrapper) == ["1: brightness=80"]
    }
  })
}

test "an older copy of the history loses no trusted settings, and gives back no number" {
  with_hub(() => {
    trust("a")
    older = read_file("hub/history.json") else panic("there's no history")
    trust("b")
    write_file("hub/history.json", older)
    write_file("hub.toml", "crash")
    expect run_command("hub submit hub.toml").stdout == "version 3 is submitted\n"
    wrapper = boot_briskly()
    wait(2s)
    expect launches(wrapper) == ["3: crash", "2: b"]
  })
}

test "a bad file at each power cut wins no trial, and costs none" {
  (first, harm) = (each(0..5), each(Harm.all))
  with_hub(() => {
    trust("a")
    submit("b")
    for boots, expected in ["2: b", "2: b", "2: b", "1: a"] {
      wrapper = boot_briskly()
      expect becomes_true(1s, () => not launches(wrapper).is_empty())
      power_loss()
      expect launches(wrapper) == [expected]
      files = paths()
      spoil(files[(first + boots) % files.size], harm)
    }

    expect listing().contains("version 2 (hub.toml): unproven, with 0 trials left")
  })
}

test "the trusted version starts on a disk that won't take the repair, and trials wait for it" {
  with_hub(() => {
    trust("a")
    submit("b")
    spoil("hub/history.json", :cut_in_half)
    set_disk_fault(each(scenarios.DiskFault.full, :error))
    wrapper = boot_briskly()
    wait(100s)
    expect launches(wrapper) == ["1: a"]
    set_disk_fault(:ok)
    wait(31s)
    expect launches(wrapper) == ["1: a", "2: b"]
    expect wrapper.stderr().contains("history.json has been repaired")
    expect wrapper.stderr().contains("version 2 is starting trial 1 of 3")
  })
}

// What goes wrong with a file. A number picks among the places, files or copies that there are.
type Pick = Int where 0 <= it <= 1000

type Mishap =
  | flip(at: Pick, bit: Bit)
  | cut(at: Pick)
  | overwrite(List<u8>)
  | remove
  | put_back(Pick)

type Bit = Int where 0 <= it <= 7
data Damage { file: Pick, mishap: Mishap }

table Update | settings: Str {
  good       | "good"
  better     | "better"
  crash      | "crash"
}

// A boot lasts this long, and then another 4.5 s after its own damage, and ends in a power cut.
type Seconds = Int where 0 <= it <= 5
type Step = submit(Update) | boot(Seconds, Damage)
type Life = List<(Damage, Step)> where it.size <= 6

// `copies` has every file as it has been so far.
fn suffer(damage: Damage, copies: [(Text, List<u8>)]) {
  files = all_files()
  path = files[damage.file % files.size].0
  var bytes = copy files[damage.file % files.size].1
  match damage.mishap {
    :flip(at, bit) => if bytes.size > 0 { bytes[at % bytes.size] ^= u8(1 << bit) }
    :cut(at) => bytes.truncate(at % (bytes.size + 1))
    :overwrite(other) => bytes = other
    :remove => return remove_file(path)
    :put_back(pick) => {
      older = copies.filter(((name, _)) => name == path)
      if older.size > 0 { bytes = older[pick % older.size].1 }
    }
  }

  write_file(path, bytes)
}

// The history without its times, which a repair puts off by a moment.
fn standings() -> Text {
  listing().lines().map(line => copy (line.cut_text("Z  ").1 else line)).join("\n")
}

// Returns all that the commands answered and launched.
fn live(life: Life, has_damage: Bool) -> List<Text> {
  var answers = List<Text>()
  with_hub(() => {
    submit("good")
    var copies = all_files()
    trust("good")
    for (damage, step) in life {
      copies += all_files()
      if has_damage { suffer(damage, copies) }
      answers.push(standings())
      match step {
        :submit(update) => {
          write_file("hub.toml", update.settings)
          result = run_command("hub submit hub.toml --trials 2")
          answers.push("{result.exit_code} {result.stdout}")
        }
        :boot(seconds, later_damage) => {
          wrapper = boot_briskly()
          wait(1s * seconds + 0.25s)
          if has_damage { suffer(later_damage, copies) }
          wait(4.5s)
          power_loss()
          answers += launches(wrapper)
        }
      }
    }

    answers.push(standings())
  })

  answers
}

test "a hub whose files go bad one at a time acts just like one whose files don't" (life: Life) {
  set_time_limit(120s)
  expect live(life, true) == live(life, false)
}
