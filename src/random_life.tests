// Runs the real main through generated events, and checks the rules from outside: by what the
// controller printed, and by what the history says.
import server/scenarios { power_loss, run_command, set_disk_fault, wait }
import ./hub {
  boot, launches, long_probation, saved, set_outage, shut_down, submit, trust, with_hub, withdraw,
}

with scenarios

table Behavior | settings: Str | is_healthy: Bool {
  good         | "good"        | true
  crash        | "crash"       | false
  late_crash   | "late crash"  | false
  hang         | "hang"        | false
}

type Age = Int where 0 <= it <= 3  // How many versions before the newest.
type Event = submit(Behavior) | withdraw(Age) | outage | full_disk | pause | power_cut | restart
type Seconds = Int where 1 <= it <= 14
type Life = List<(Event, Seconds)> where it.size <= 8

// `withdrawn` has the number of launches that there had been when each version was withdrawn.
fn check_rules(versions: [Behavior], launched: [Text], had_outage: Bool, withdrawn: Map<Int, Int>) {
  history = saved()
  expect history.entries.size == versions.size and history.current() is not none
  var recognized = 0
  for index, entry in history.entries {
    behavior = versions[index]
    count = launched.count(launch => launch == "{index + 1}: {behavior.settings}")
    recognized += count
    expect entry.trials.size <= 2
    expect (entry.standing() is :withdrawn) == withdrawn.has(index + 1)
    match entry.standing() {
      :trusted => expect behavior.is_healthy
      :demoted => expect behavior.is_healthy and had_outage
      :rejected => expect (had_outage or not behavior.is_healthy) and count <= entry.trials.size
      :unproven => expect count <= entry.trials.size
      :withdrawn => expect not launched[
        (withdrawn.get(index + 1) else panic("it was withdrawn"))..
      ].has("{index + 1}: {behavior.settings}")
    }
  }

  expect recognized == launched.size
}

test "whatever happens, the rules hold and the hub ends up on a good version" (life: Life) {
  set_time_limit(120s)
  with_hub(() => {
    trust(["good"])
    var wrapper = boot(long_probation), earlier_launches = List<Text>()
    var versions: List<Behavior> = [:good], had_outage = false, withdrawn = Map<Int, Int>()
    for (event, seconds) in life {
      match event {
        :submit(behavior) => {
          submit(behavior.settings, "--again --trials 2")
          versions.push(behavior)
        }
        :withdraw(age) => {
          number = max(versions.size - age, 1)
          if run_command("hub withdraw {number}").exit_code == 0 {
            wait(0.1s)  // A launch that had already begun may not have printed its line yet.
            _ = withdrawn.get_or_insert(number, earlier_launches.size + launches(wrapper).size)
          }
        }
        :outage => set_outage(true)
        :full_disk => set_disk_fault(:full, optional: true)
        :pause => wrapper.signal(:stop)
        :power_cut | :restart => {
          if event is :power_cut { power_loss() } else { shut_down(wrapper) }
          earlier_launches += launches(wrapper)
          wrapper = boot(long_probation)
        }
      }

      wait(1s * seconds)
      match event {
        :outage => set_outage(false)
        :full_disk => set_disk_fault(:ok, optional: true)
        :pause => wrapper.signal(:cont)
        :submit(_) | :withdraw(_) | :power_cut | :restart => {}
      }

      had_outage = had_outage or event is :outage
      check_rules(versions, earlier_launches + launches(wrapper), had_outage, withdrawn)
    }

    wait(3m)
    check_rules(versions, earlier_launches + launches(wrapper), had_outage, withdrawn)
    expect launches(wrapper).last() == "{saved().current()?.number else 0}: good"
  })
}
