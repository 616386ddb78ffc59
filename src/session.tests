import ./samples { gym_with, program_of, rig, squat }

const start = Moment.epoch()

fn press() -> Exercise {
  Exercise { name: "Press", bar: "barbell", start_kg: 35, reps: 8 }
}

fn session_of(exercises: [Exercise]) -> Session {
  program = program_of(exercises)
  Session(program, program.workouts[0], "rig", start)
}

// A set of Squat. Its plates don't matter to a history.
fn squat_at(kg: Kg) -> Prescription {
  load = Loading { bar: rig.bars[0], per_side: [], kg }
  Prescription { slot: 0, exercise: squat(), loading: load, goal_kg: kg, reason: :same_load }
}

fn last_squat(kg: Kg, outcome: Outcome, ago: Duration = 24h) -> Histories {
  reps: RepsDone = if outcome is :failed { 4 } else { 5 }
  effort: Effort = if outcome is :easy { 7 } else { 8 }
  var squats = History()
  squats.add_prescribed_set(squat_at(kg), reps, effort, start - ago)
  Map.of_pairs([("squat", squats)])
}

fn next_kg(exercise: Exercise, histories: Histories) -> Kg? {
  var session = session_of([exercise])
  session.replan(histories, rig, start)
  session.next?.kg()
}

test "the blocks are done in order, and then the session is over" {
  var session = session_of([squat(), press()]), given = List<Text>()
  session.replan(Map(), rig, start)
  while copy session.next is some(set) {
    given.push("{set.exercise.name} {set.kg()}")
    session.complete(set, :held, start)
    session.replan(Map(), rig, start)
  }

  expect given == List<Text>.filled(3, "Squat 60.00") + List<Text>.filled(3, "Press 30.00")
}

test "the empty bar is given if less is due, unless a rule forbids it" {
  expect next_kg(squat(), last_squat(20, :failed)) == 20
  expect next_kg(squat(), last_squat(15, :held)) == 20
  expect next_kg(squat(), last_squat(15, :failed)) is none
  expect next_kg(squat(), last_squat(20, :held, 24h * 14)) is none
}

test "a break stops at the empty bar only if that keeps every other rule" {
  away = 24h * 14
  var session = session_of([squat()])
  session.long_break.stop_at_empty_bar = true
  session.replan(last_squat(each(20, 24.99), each(Outcome.all), away), rig, start)
  expect session.next?.kg() == 20 and session.next?.reason == :long_break

  session.replan(last_squat(19.99, :easy, away), rig, start)
  expect session.plan[0].obstacle == :bar_too_heavy

  session.note_failure("squat", 15)
  session.replan(last_squat(22.5, :held, away), rig, start)
  expect session.plan[0].obstacle == :bar_too_heavy
}

test "a restart is the coach's amount lower, or the back-off if that's more, and then rounded" {
  away = 24h * 14
  expect next_kg(squat(), last_squat(100, each(Outcome.all), away)) == 80
  expect next_kg(squat(), last_squat(99.99, :held, away)) == 70
  expect next_kg(Exercise { ..squat(), back_off_percent: 40 }, last_squat(100, :failed, away)) == 60
  expect next_kg(Exercise { ..squat(), back_off_percent: 40 }, last_squat(25, :failed, away)) == 20
}

// This is the example in NOTES.md, in which a failed set brings back the bar.
test "whether the empty bar is allowed depends on the history that's followed" {
  var histories = last_squat(23.75, :held, 24h * 14), session = session_of([squat()])
  light = Prescription { ..squat_at(17.5), goal_kg: 19, extra_reps: 3 }
  histories["squat"].add_prescribed_set(light, 7, 8, start)  // That's worth 18.5 kg.
  session.replan(histories, rig, start)
  expect session.plan[0].obstacle == :bar_too_heavy

  histories["squat"].add_own_set(20, 8, true, start)
  session.replan(histories, rig, start)
  expect session.next?.kg() == 20 and session.next?.due_kg == 18
}

test "a load isn't rounded up past the most that a load may be" {
  var session = session_of([Exercise { ..squat(), round_to_nearest: true }])
  session.replan(last_squat(999, :held), gym_with([(490, 2)]), start)
  expect session.next?.kg() == 1_000
  session.replan(last_squat(999, :held), gym_with([(490.01, 2)]), start)
  expect session.next?.kg() == 20
}

test "an exercise whose bar isn't there is left out, and the plan says so" {
  var session = session_of([Exercise { ..squat(), bar: "trap bar" }, press()])
  session.replan(Map(), rig, start)
  expect session.plan[0] == Planned { exercise: "Squat", obstacle: :no_bar }
  expect session.next?.exercise.name == "Press"
}

test "a failed set earns a longer rest, and caps the load for the rest of the session" {
  var session = session_of([squat()])
  session.replan(Map(), rig, start)
  session.complete(session.next else panic("there's a first set"), :failed, start)
  expect session.rest_seconds == 180
  session.replan(last_squat(70, :easy), rig, start)
  expect session.next?.kg() == 60
}

test "an exercise is swapped for its first substitute that can be done" {
  safe = Exercise { ..press(), safe_in_rough_weather: true }
  var session = session_of([
    Exercise { ..squat(), substitutes: ["Press", "Trap", "Floor press"] },
    press(),
    Exercise { ..safe, name: "Trap", bar: "trap bar" },
    Exercise { ..safe, name: "Floor press" },
  ])

  session.replan(last_squat(15, :failed), rig, start)
  expect session.plan[0].obstacle == :bar_too_heavy and session.next?.exercise.name == "Press"

  session.set_conditions(Conditions { weather: :rough }, start)
  session.replan(Map(), rig, start)
  expect session.plan[0].substitute == "Floor press" and session.next?.kg() == 30
  expect session.plan[1] == Planned { exercise: "Press", obstacle: :rough_weather }
}

test "sets that fit are kept, though another block has a shorter rest" {
  plank = Exercise { name: "Plank", reps: 1, rest_seconds: 0 }

  // Two squats take four minutes, since the last needs no rest, and two planks before them take
  // two.
  for (exercises, minutes, kept) in [([squat(), plank], 4, [2, 0]), ([plank, squat()], 6, [2, 2])] {
    var session = session_of(exercises)
    session.set_conditions(Conditions { minutes: some(some(minutes)) }, start)
    session.replan(Map(), rig, start)
    expect session.plan.map(line => line.sets_left) == kept
  }
}

test "a later block, or its substitute, is timed by its own target" {
  plank = Exercise { name: "Plank", reps: 1, rest_seconds: 0 }
  heavy = Exercise { ..squat(), start_kg: 500, max_reps: 25, rest_seconds: 0 }
  sled = Exercise { ..heavy, name: "Sled", bar: "sled", max_reps: none, substitutes: ["Squat"] }
  var session = session_of([plank, sled, heavy])
  session.set_conditions(Conditions { minutes: some(some(10)) }, start)
  session.replan(Map(), rig, start)

  // A plank takes one minute, and 25 squats take two.
  expect session.plan.map(line => line.sets_left) == [2, 2, 2]
}

test "the longest set can still be timed with the most repetitions" {
  slow = Exercise { ..squat(), start_kg: 1_000, reps: 1, max_reps: 1_000, set_seconds: 3_600 }
  thin = Gym { ..gym_with([]), bars: [gym.Bar { name: "Stick", kind: "barbell", kg: 1 }] }
  for (minutes, kept) in [(221, 0), (222, 2)] {  // Two sets of 6,597 seconds, and one rest.
    var session = session_of([slow])
    session.set_conditions(Conditions { minutes: some(some(minutes)) }, start)
    session.replan(Map(), thin, start)
    expect session.plan[0].sets_left == kept
  }
}

type Pace = Int where 1 <= it <= 400
type Short = Minutes where it <= 45

test "a lifter who keeps the coach's pace does the whole plan, and finishes in time" (
  paces: [Pace; 4],
  minutes: Short,
) {
  var session = session_of([
    Exercise { ..squat(), set_seconds: paces[0], rest_seconds: paces[1] },
    Exercise { ..press(), set_seconds: paces[2], rest_seconds: paces[3] },
  ])

  session.set_conditions(Conditions { minutes: some(some(minutes)) }, start)
  session.replan(Map(), rig, start)
  promised = session.plan.sum(line => line.sets_left)
  while copy session.next is some(set) {
    done_at = session.rest_until + 1s * set.exercise.set_seconds
    expect done_at <= start + 1m * minutes
    session.complete(set, :held, done_at)
    session.replan(Map(), rig, done_at)
  }

  expect session.slots.sum(slot => slot.done) >= promised
}

// How long that many sets of each exercise take, up to the end of the last.
fn seconds_for(sets: [Int], exercises: [Exercise]) -> Int {
  var clock = 0, end = 0
  for at, exercise in exercises {
    for _ in 0..sets[at] {
      end = clock + exercise.set_seconds
      clock = end + exercise.rest_seconds
    }
  }

  end
}

test "a plan ends in time, and wouldn't if any more were kept" (paces: [Pace; 6], minutes: Short) {
  exercises = List.filled_by(3, at => Exercise {
    name: "{at}",
    reps: 5,
    set_seconds: paces[2 * at],
    rest_seconds: paces[2 * at + 1],
  })

  var session = session_of(exercises)
  session.set_conditions(Conditions { minutes: some(some(minutes)) }, start)
  session.replan(Map(), rig, start)
  kept = session.plan.map(line => Int(line.sets_left))
  expect seconds_for(kept, exercises) <= 60 * minutes
  for at, slot in session.slots {
    var more = copy kept
    more[at] = max(kept[at] + 1, slot.min_sets)
    expect kept[at] == slot.sets or seconds_for(more, exercises) > 60 * minutes
  }
}
