// These tests run the real main, with a link, a file or a folder in place of one of its own.
import file_details
import io
import system
import server/scenarios { check_concurrent, read_file, run_command, wait, write_file }
import ./hub { boot, first_launches, launches, listing, trust, try_submit, with_hub }

with scenarios

// Withdraws version 2 under a new wrapper, and then submits a third.
fn expect_updates_to_work() {
  wrapper = boot()
  _ = first_launches(wrapper, 1)
  expect run_command("hub withdraw 2").exit_code == 0
  _ = first_launches(wrapper, 2)
  expect try_submit("c").stdout == "version 3 is submitted\n"
  wait(3s)
  expect launches(wrapper) == ["2: b", "1: a", "3: c"]
}

test "a record that's a link to the other blocks no update" {
  with_hub(() => {
    trust(["a", "b"])
    before = listing()
    io.remove("hub/history.spare.json")
    file_details.make_symlink("history.json", "hub/history.spare.json")
    expect listing() == before
    expect_updates_to_work()
    expect io.stat_no_follow("hub/history.spare.json")?.kind == :file
  })
}

test "a plain file in place of a folder blocks no update" {
  name = each("history.lock", "working-copies")
  with_hub(() => {
    trust(["a", "b"])
    io.remove_tree("hub/{name}")
    write_file("hub/{name}", "stray")
    expect_updates_to_work()
  })
}

test "a link in place of a version's folder blocks no update, and isn't followed" {
  with_hub(() => {
    trust(["a", "b"])
    write_file("outside/hub.conf", "other")
    io.remove_tree("hub/working-copies/2")
    file_details.make_symlink("/here/outside", "hub/working-copies/2")
    expect_updates_to_work()
    expect io.list_names("outside") == ["hub.conf"] and read_file("outside/hub.conf") == "other"
  })
}

// Everything in a folder, with its kind, and for a file, its bytes and how many names it has.
fn survey(folder: Path) -> List<Text> {
  io.walk(folder, _ => true).map(entry => if entry.stat.kind is :file {
    links = file_details.metadata(entry.path, false)?.links else panic("it was just listed")
    "{entry.name}: file, {links}, {io.read_text(entry.path)}"
  } else {
    "{entry.name}: {entry.stat.kind}"
  })
}

const link_targets: List<Text> = [
  "/here/hub/history.json",
  "/here/hub/history.spare.json",
  "/here/hub",
  "/here/hub/working-copies/1",
  "/here/hub/working-copies/1/hub.conf",
  "/here/hub/nowhere",
  "/here/outside",
  "/here/outside/hub.conf",
  "/here/outside/nowhere",
]

type Stray = file | folder | pipe | link(to: Text) | hard_link(to: Text)

fn any_stray() -> Stray {
  strays = [Stray.file, :folder, :pipe, :hard_link("hub/history.json")]
    + link_targets.map(target => Stray.link(target))
  strays[each(0..strays.size)]
}

// Whether that would be just what the wrapper keeps there, or can't be made.
fn is_no_stray(stray: Stray, entry: io.WalkEntry) -> Bool {
  match stray {
    :file => entry.stat.kind is :file and entry.stat.size == 0
    :folder => entry.stat.kind is :folder
    :hard_link(target) => target == "hub/{entry.name}"
    :pipe | :link(_) => false
  }
}

fn plant(stray: Stray, path: Path) {
  io.remove_tree(path)
  match stray {
    :file => io.save(path, "stray")
    :folder => io.make_folders("{path}/lamps")
    :pipe => file_details.make_pipe(path, 0o600)
    :link(target) => file_details.make_symlink(system.any_path(target), path)
    :hard_link(target) => file_details.make_hard_link(system.any_path(target), path)
  }
}

type Mender = boot | running_wrapper | submission

test "whatever takes the place of anything in the folder, it's all put back as it was" {
  set_time_limit(120s)
  with_hub(() => {
    trust(["a", "b"])
    write_file("outside/hub.conf", "other")
    write_file("outside/1/hub.conf", "other")
    (sound, outside, before) = (survey("hub"), survey("outside"), listing())
    entries = io.walk("hub", _ => true)
    (entry, stray, mender) = (entries[each(0..entries.size)], any_stray(), each(Mender.all))
    if is_no_stray(stray, entry) { return }

    early = if mender is :running_wrapper { some(boot()) } else { none }
    wait(0.5s)
    plant(stray, entry.path)
    expect listing() == before
    log = if mender is :submission {
      result = run_command("hub submit hub.conf")
      expect result.exit_code == 0
      result.stderr
    } else {
      wrapper = early else boot()
      wait(4s)
      expect launches(wrapper) == ["2: b"]
      wrapper.stderr()
    }

    expect survey("hub") == sound and survey("outside") == outside
    expect log.contains("has been repaired")
  })
}

test "two commands that meet a stray in place of the lock still take turns" {
  stray = each(Stray.file, :link("/here/hub/working-copies"), :link("/here/hub/nowhere"))
  with_hub(() => {
    trust(["a"])
    plant(stray, "hub/history.lock")
    write_file("b.conf", "b")
    write_file("c.conf", "c")
    check_concurrent("hub submit b.conf", "hub submit c.conf", reads: ["hub history"], busy: [
      "busy",
    ])
    expect try_submit("d").stdout.contains("is submitted")
  })
}
