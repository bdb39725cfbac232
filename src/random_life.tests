// Runs the real main through generated events, and checks the rules from outside: by what the
// controller printed, and by what the history says.
import server/scenarios { power_loss, set_disk_fault, wait }
import ./hub { boot, launches, saved, set_outage, shut_down, submit, trust_first_version, with_hub }

with scenarios

table Behavior | settings: Str | is_healthy: Bool {
  good         | "good"        | true
  crash        | "crash"       | false
  late_crash   | "late crash"  | false
  hang         | "hang"        | false
}

type Event = submit(Behavior) | outage | full_disk | pause | power_cut | restart
type Seconds = Int where 1 <= it <= 14
type Life = List<(Event, Seconds)> where it.size <= 8

fn check_rules(versions: [Behavior], launched: [Text], had_outage: Bool) {
  history = saved()
  expect history.entries.size == versions.size and history.trusted is not none
  var recognized = 0
  for index, entry in history.entries {
    behavior = versions[index]
    count = launched.count(launch => launch == "{index + 1}: {behavior.settings}")
    recognized += count
    expect entry.trials.size <= 2
    match entry.standing() {
      :trusted => expect behavior.is_healthy
      :demoted => expect behavior.is_healthy and had_outage
      :rejected => expect (had_outage or not behavior.is_healthy) and count <= entry.trials.size
      :unproven => expect count <= entry.trials.size
      :withdrawn => panic("nothing was withdrawn")
    }
  }

  expect recognized == launched.size
}

test "whatever happens, the rules hold and the hub ends up on a good version" (life: Life) {
  set_time_limit(120s)
  with_hub(() => {
    trust_first_version()
    var wrapper = boot(), earlier_launches = List<Text>()
    var versions: List<Behavior> = [:good], had_outage = false
    for (event, seconds) in life {
      match event {
        :submit(behavior) => {
          submit(behavior.settings, "--again --trials 2")
          versions.push(behavior)
        }
        :outage => set_outage(true)
        :full_disk => set_disk_fault(:full, optional: true)
        :pause => wrapper.signal(:stop)
        :power_cut | :restart => {
          if event is :power_cut { power_loss() } else { shut_down(wrapper) }
          earlier_launches += launches(wrapper)
          wrapper = boot()
        }
      }

      wait(1s * seconds)
      match event {
        :outage => set_outage(false)
        :full_disk => set_disk_fault(:ok, optional: true)
        :pause => wrapper.signal(:cont)
        :submit(_) | :power_cut | :restart => {}
      }

      had_outage = had_outage or event is :outage
      check_rules(versions, earlier_launches + launches(wrapper), had_outage)
    }

    wait(3m)
    check_rules(versions, earlier_launches + launches(wrapper), had_outage)
    expect launches(wrapper).last() == "{saved().trusted?.number else 0}: good"
  })
}
