// Gives each launch by the real main a generated fate, and compares the versions that it launches
// and demotes with a plain model of the rules.
import server/scenarios { power_loss, wait, write_file }
import ./hub {
  Timing, boot, first_launches, launched_numbers, saved, submit, trust, with_hub, withdraw,
}

with scenarios

// One that passes exits a little later, unless it has been stopped by then.
table Fate    | behavior: Str {
  exits       | "crash"
  goes_silent | "hang"
  passes      | "late crash"
  just_passes | "until 6300"
  power_cut   | "good"
  submission  | "good"
}

// It takes many failures to reach a comparison's end.
type Roll = Int where 0 <= it <= 15
type Rolls = List<Roll> where 16 <= it.size <= 24

table fate_of(roll: Roll) -> Fate {
  0..=7   => :exits
  8       => :goes_silent
  9..=11  => :passes
  12..=13 => :just_passes
  14      => :power_cut
  15      => :submission
}

type Reason = routine | trial | judge | first(Int) | once_more(Int) | second(Int)

type Model {
  kept: List<Int>,  // Newest first.
  newest: Int,
  trials_left: Int = 0,
  failures: Int = 0,
  reason: Reason = :routine,
  demoted: List<Int> = [],
}

fn Model.launched(self) -> Int {
  match @reason {
    :routine | :judge | :once_more(_) => @kept[0]
    :trial => @newest
    :first(at) | :second(at) => @kept[at]
  }
}

fn Model.try_if_possible(edit self) {
  @reason = if @trials_left > 0 { :trial } else { :routine }
}

fn Model.fail_launch(edit self) {
  @reason = match @reason {
    :trial => :judge
    :routine | :judge => {
      @failures += 1
      if @failures == 3 and @kept.size > 1 { :first(1) } else { :routine }
    }
    :first(at) => if at + 1 < @kept.size { :first(at + 1) } else { :routine }
    :once_more(at) => :second(at)
    :second(_) => :routine
  }

  if @reason is :first(_) { @failures = 0 }
}

fn Model.pass_launch(edit self) {
  @failures = 0
  match @reason {
    :trial => {
      @kept = [@newest] + @kept.first_items(2)
      @trials_left = 0
      @reason = :routine
    }
    :judge => {
      @trials_left = 0
      @reason = :routine
    }
    :routine | :once_more(_) => @try_if_possible()
    :first(at) => @reason = :once_more(at)
    :second(at) => {
      @demoted.push(@kept.remove(0))
      if at == 1 { @try_if_possible() } else { @reason = :routine }
    }
  }
}

// Chooses among the versions that can be withdrawn, and that may still be launched.
fn Model.pick(self, choice: Size) -> Int? {
  var numbers: List<Int> = if @kept.size > 1 { @kept } else { [] }
  if @trials_left > 0 or @reason is :trial | :judge { numbers.push(@newest) }
  if numbers.is_empty() { none } else { numbers[choice % numbers.size] }
}

// Returns whether that ends the launch.
fn Model.withdraw(edit self, number: Int) -> Bool {
  running = @launched()
  var is_stopped = running == number
  if number == @newest { @trials_left = 0 }
  if @kept.has(number) {
    @kept.retain(other => other != number)
    @failures = 0
    if @reason is :first(_) | :once_more(_) | :second(_) {
      @reason = :routine
      is_stopped = running != @kept[0]
    }
  }

  if is_stopped { @reason = :routine }
  is_stopped
}

fn Model.meet(edit self, fate: Fate) {
  match fate {
    :exits | :goes_silent => @fail_launch()
    :passes | :just_passes => @pass_launch()
    :power_cut => {
      @failures = 0
      if @reason is :trial { @try_if_possible() } else { @reason = :routine }
    }
    :submission => {
      @failures = 0
      @newest += 1
      @trials_left = 3
      @reason = :trial
    }
  }
}

// A postponed version is never retried for having waited.
const timing = Timing { retry_after: 24h }

// `choices` says which version to withdraw early in each launch, unless it exits at once.
fn compare_with_model(fates: [Fate], choices: Map<Int, Size> = Map()) {
  with_hub(() => {
    write_file("plan", "")
    for _ in 0..3 {
      submit("planned", "--again")
      trust(["planned"])
    }

    write_file("plan", fates.map(fate => "{fate.behavior}\n").join(""))
    var model = Model { kept: [3, 2, 1], newest: 3 }, wrapper = boot(timing), seen = 0
    for at, fate in fates {
      expect first_launches(wrapper, seen + 1)[seen] == model.launched()
      seen += 1
      if model.reason is :trial { model.trials_left -= 1 }
      if fate is not :exits
          and choices.get(at) is some(choice)
          and model.pick(choice) is some(number) {
        withdraw(number)
        if model.withdraw(number) { continue }
        wait(1.5s)
      }

      model.meet(fate)
      if fate is :submission { submit("planned", "--again") }
      if fate is :power_cut {
        wait(1s)
        power_loss()
        expect launched_numbers(wrapper).size == seen
        (wrapper, seen) = (boot(timing), 0)
      }
    }

    expect first_launches(wrapper, seen + 1)[seen] == model.launched()
    expect saved().kept_numbers() == model.kept
    for at, entry in saved().entries {
      expect (entry.demotion is not none) == model.demoted.has(at + 1)
    }
  })
}

test "the launches and demotions are those of a plain model" (rolls: Rolls) {
  set_time_limit(120s)
  compare_with_model(rolls.map(roll => fate_of(roll)))
}

test "they're the model's for every way that a comparison can go" {
  set_time_limit(120s)
  opening: List<Fate> = [:exits, :goes_silent, :exits]
  steps = List.filled_by(4, _ => each(Fate.exits, :passes, :power_cut, :submission))
  compare_with_model(opening + steps + opening)
}

test "they're the model's when each judge, reserve or trial fails as soon as it has passed" {
  failures = List.filled(3, Fate.exits)
  trials: List<Fate> = [:submission, :just_passes, :submission, :exits, :just_passes]
  compare_with_model(
    trials + failures + [:just_passes, each(Fate.exits, :just_passes), :just_passes]
  )
}

// Each has a launch, and a choice of what to withdraw in it.
type Withdrawals = List<(Roll, Roll)> where 2 <= it.size <= 8

test "they're the model's with withdrawals" (rolls: Rolls, withdrawals: Withdrawals) {
  set_time_limit(120s)
  choices: Map<Int, Size> = Map.of(withdrawals, ((at, choice)) => (Int(at), Size(choice)))
  compare_with_model(rolls.map(roll => fate_of(roll)), choices)
}

test "they're the model's whichever version is withdrawn, in any launch that judges or compares" {
  set_time_limit(120s)
  failures = List.filled(4, Fate.goes_silent)
  comparison: List<Fate> = [:passes, :goes_silent, :passes]
  fates = [Fate.submission] + failures + comparison + failures + comparison
  compare_with_model(fates, Map.of_pairs([(each(0..9), Size(each(0..4)))]))
}
