import ./progression { LastSet }
import ./samples {
  coarse, gym_with, home, middle, only_twenties, program_of, rig, small, squat, two_weeks,
}
import ./values { Kg, PositiveKg }

const monday = Moment.epoch()

fn Lifter.start_squats(edit self, gym: Gym, now: Moment) {
  program = program_of([squat()])
  @start(Session(program, program.workouts[0], "gym", now), gym, now)
}

// Does a whole session, with `reps` in each set at an easy effort, and returns its loads.
fn Lifter.squats(edit self, reps: [RepsDone; 3], gym: Gym, now: Moment) -> List<Kg> {
  @start_squats(gym, now)
  var loads = List<Kg>()
  for count in reps { loads.push(@report(@set_number, count, 6, gym, now).kg()) }
  loads
}

test "progress goes with the lifter from gym to gym, and is lowered once by a break" {
  var ann = Lifter {}
  expect ann.squats([5, 5, 5], home, monday) == [60, 62.5, 65]
  expect ann.squats([5, 5, 5], rig, monday + 48h) == [60, 70, 70]
  expect ann.squats([5, 5, 3], home, monday + 96h) == [75, 77.5, 80]
  expect ann.squats([5, 5, 5], home, monday + 144h) == [70, 72.5, 75]
  expect ann.squats([5, 5, 5], home, monday + 24h * 20) == [60, 62.5, 65]
}

test "a report counts once, and only for the set that's next" {
  var ann = Lifter {}
  expect ann.report(0, 5, 8, rig, monday) fails :no_session
  ann.start_squats(rig, monday)
  expect ann.start_squats(rig, monday) fails :already_lifting
  number = ann.set_number
  _ = ann.report(number, 5, 8, rig, monday)
  expect ann.report(number, 5, 8, rig, monday) fails :already_reported
  expect ann.report(each(-1, 0, number + 2), 5, 8, rig, monday) fails :not_the_next_set
  ann.end(monday)
  expect ann.end(monday) fails :no_session
}

test "a set keeps its number for a new reason, but not for the same load from other plates" {
  var ann = Lifter {}
  ann.start_squats(rig, monday)
  number = ann.set_number
  ann.add_own_set("Squat", 60, 8, false, rig, monday)
  ann.add_own_set("Squat", 140, 8, true, rig, monday)
  ann.adjust(Conditions {}, home, monday)
  expect ann.set_number == number and ann.session?.next?.reason == :back_off
  ann.adjust(Conditions {}, gym_with([(10, 4)]), monday)
  expect ann.set_number > number and ann.session?.next?.kg() == 60
}

test "a set whose plates have gone isn't shown, but may still be reported" {
  var ann = Lifter {}
  ann.start_squats(rig, monday)
  fewer = gym_with([(10, 2)])
  expect ann.next_set(fewer, monday) is none
  expect ann.report(ann.set_number, 5, 8, fewer, monday).kg() == 60
  expect ann.next_set(fewer, monday)?.kg() == 40
}

test "a session that's left open ends after twelve hours" {
  var ann = Lifter {}
  ann.start_squats(rig, monday)
  expect ann.next_set(rig, monday + 12h - 1ms) is not none
  expect ann.next_set(rig, monday + 12h) is none
  expect ann.adjust(Conditions {}, rig, monday + 12h) fails :no_session
  ann.start_squats(rig, monday + 12h)
}

type Place = at_sea | at_home
type Days = Int where 0 <= it <= 20
type Count = RepsDone where 3 <= it <= 7

type Step =
  | arrive(Place, Days)
  | lift(Count, Effort)
  | fail_own_squat(Kg)
  | switch_weather(session.Weather)
  | leave

// What an onlooker would write down, with nothing taken from the Lifter but its prescriptions.
data Seen { exercise: Text, kg: Kg, failed: Bool, at: Moment, visit: Int }

fn expect_fair(set: Prescription, seen: [Seen], visit: Int, now: Moment) {
  earlier = seen.filter(each => each.exercise == set.exercise.name)
  last = earlier.last() else {
    expect set.kg() <= set.exercise.start_kg
    return
  }

  expect set.kg() <= last.kg + 10
  if last.failed { expect set.kg() <= last.kg }
  if now - last.at >= 24h * 14 { expect set.kg() * 10 <= last.kg * 8 }
  for each in earlier {
    if each.failed and each.visit == visit { expect set.kg() <= each.kg }
  }
}

test "no history of hitches and sets leads to a load that breaks a rule" (steps: List<Step>) {
  lift = program.Exercise { ..squat(), round_to_nearest: each(false, true) }
  press = program.Exercise { ..lift, name: "Press", start_kg: 25, safe_in_rough_weather: true }
  plan = program_of([program.Exercise { ..lift, substitutes: ["Press"] }, press])
  var ann = Lifter {}, gym = rig, now = monday, seen = List<Seen>(), visit = 0, is_rough = false
  for step in steps {
    match step {
      :arrive(place, days) => {
        now += 24h * days
        if ann.current(now) is not none { ann.end(now) }
        gym = if place is :at_sea { rig } else { home }
        visit += 1
        is_rough = false
        ann.start(Session(plan, plan.workouts[0], "gym", now), gym, now)
      }
      :lift(reps, effort) => if ann.next_set(gym, now) is some(set) {
        _ = ann.report(ann.set_number, reps, effort, gym, now)
        seen.push(Seen {
          exercise: set.exercise.name,
          kg: set.kg(),
          failed: reps < 5,
          at: now,
          visit,
        })
      }
      // The onlooker doesn't see this, so it can't excuse a load that breaks a rule.
      :fail_own_squat(kg) => ann.add_own_set("Squat", kg, 8, true, gym, now)
      :switch_weather(weather) => if ann.current(now) is not none {
        is_rough = weather is :rough
        ann.adjust(Conditions { weather }, gym, now)
      }
      :leave => if ann.current(now) is not none { ann.end(now) }
    }

    set = ann.next_set(gym, now) else continue
    expect_fair(set, seen, visit, now)
    expect set.exercise.name == "Press" or not is_rough
  }
}

type Between = lift(Count, Effort) | own(PositiveKg, failed: Bool) | unloaded(failed: Bool)

// Bo does just what Ann does, apart from the sets at 0 kg.
test "sets at 0 kg change nothing for the bar, unless a failed one rules it out" (
  steps: List<(Days, Between)>,
) {
  var ann = Lifter {}, bo = Lifter {}, now = monday, is_ruled_out = false
  for (days, step) in steps {
    now += 24h * days
    match step {
      :unloaded(failed) => {
        ann.add_own_set("Squat", 0, 8, failed, home, now)
        is_ruled_out = failed
      }
      :own(kg, failed) => {
        ann.add_own_set("Squat", kg, 8, failed, home, now)
        bo.add_own_set("Squat", kg, 8, failed, home, now)
        if not failed { is_ruled_out = false }
      }
      :lift(_, _) => {}
    }

    ann.start_squats(home, now)
    bo.start_squats(home, now)
    if is_ruled_out {
      expect ann.session?.plan.first()?.obstacle == :bar_too_heavy
    } else {
      expect ann.next_set(home, now) == bo.next_set(home, now)
    }

    if step is :lift(reps, effort) and ann.next_set(home, now) is not none {
      _ = ann.report(ann.set_number, reps, effort, home, now)
      _ = bo.report(bo.set_number, reps, effort, home, now)
    }

    ann.end(now)
    bo.end(now)
  }
}

test "a set that was stored without its due_kg gets the load that was due" (
  steps: List<(Days, Place, Count, Effort)>,
) {
  var ann = Lifter {}, now = monday
  ann.add_own_set("Squat", each(0, 100), 8, false, home, now)
  for (days, place, reps, effort) in steps {
    now += 24h * days
    gym = if place is :at_sea { small } else { home }
    ann.start_squats(gym, now)
    Lifter { histories, session, set_number, reported } = ann
    stored = session.map(open => Session {
      ..open,
      next: open.next.map(set => Prescription { ..set, due_kg: 0 }),
    })

    expect Lifter.upgrade(LifterV1 { histories, session: stored, set_number, reported }) == ann
    if ann.next_set(gym, now) is not none { _ = ann.report(set_number, reps, effort, gym, now) }
    ann.end(now)
  }
}

type Venue = home | small | middle | coarse | only_twenties

table gym_at(venue: Venue) -> Gym {
  :home          => home
  :small         => small
  :middle        => middle
  :coarse        => coarse
  :only_twenties => only_twenties
}

type Shortfall = Int where -2 <= it <= 4

type Move =
  | visit(Venue, Days, has_max_reps: Bool)
  | lift(Shortfall, Effort)  // from the target
  | own(PositiveKg, failed: Bool)

// A lifter who makes moves, in a program of squats.
data Trainee { lifter: Lifter, exercise: program.Exercise, gym: Gym, now: Moment }

fn Trainee.new(start_kg: PositiveKg, round_to_nearest: Bool) -> Trainee {
  exercise = program.Exercise { ..squat(), start_kg, round_to_nearest }
  Trainee { lifter: Lifter {}, exercise, gym: home, now: monday }
}

fn Trainee.make(edit self, move: Move) {
  match move {
    :visit(venue, days, has_max_reps) => {
      @now += 24h * days
      if @lifter.current(@now) is not none { @lifter.end(@now) }
      @gym = gym_at(venue)
      @exercise.max_reps = if has_max_reps { 20 } else { none }
      plan = program_of([@exercise])
      @lifter.start(Session(plan, plan.workouts[0], "gym", @now), @gym, @now)
    }
    :lift(short, effort) => if @next() is some(set) {
      _ = @lifter.report(@lifter.set_number, set.target_reps() - short, effort, @gym, @now)
    }
    :own(kg, failed) => @lifter.add_own_set("Squat", kg, 8, failed, @gym, @now)
  }
}

fn Trainee.next(self) -> Prescription? { @lifter.next_set(@gym, @now) }

// What would follow `last` if there had been no light sets. If there have only been those, the
// starting load of 100 kg takes its place a long break after the first.
fn Trainee.load_without_light(self, last: LastSet?, first_light: Moment?) -> progression.NextLoad {
  load = progression.load_after(last, @exercise, two_weeks, @now)
  has_started = last is some(set) and (set.attempts is none or set.attempts?.before is not none)
  is_break = first_light is some(first) and @now - first >= 24h * 14
  if is_break and not has_started { load.capped_at(80) } else { load }
}

// `without_light` is the last set of a lifter who did just what Ann did, apart from completing
// light sets.
test "light sets cost nothing, earn no more than was due, and hide no failure" (moves: [Move; 30]) {
  var ann = Trainee(100, round_to_nearest: each(false, true))
  var without_light: LastSet? = none, first_light: Moment? = none
  var failed_today: Kg = 1_000, just_failed: Kg = 1_000, earned: Kg = 1_000
  for move in moves {
    given = ann.next()
    ann.make(move)
    match move {
      :visit(_, _, _) => failed_today = 1_000
      :lift(short, effort) => if given is some(set) {
        reps = set.target_reps() - short
        just_failed = if reps < 5 { set.kg() } else { 1_000 }
        earned = 1_000
        if reps >= 5 and set.target_reps() > 5 {
          if short > 0 or effort >= 8 { earned = set.due_kg }
          first_light = first_light else ann.now
        } else {
          load = ann.load_without_light(without_light, first_light)
          without_light = LastSet {
            kg: set.kg(),
            goal_kg: load.capped_at(failed_today).goal_kg,
            outcome: progression.outcome_of(ann.exercise, 5, reps, effort),
            at: ann.now,
          }
        }

        failed_today = min(failed_today, just_failed)
      }
      :own(kg, failed) => {
        without_light = progression.after_own_set(without_light, kg, failed, ann.now)
        just_failed = if failed { kg } else { 1_000 }
        if failed { failed_today = min(failed_today, kg) } else { earned = 1_000 }
      }
    }

    set = ann.next() else continue
    due_without_light = ann.load_without_light(without_light, first_light).due_kg
    expect set.due_kg >= min(due_without_light, failed_today)
    expect set.due_kg <= max(due_without_light, earned)
    expect set.kg() <= min(just_failed, failed_today)
  }
}

type Start = Int where 30 <= it <= 60  // in steps of 2.5 kg

// A lifter whose first session has coarse plates, in a program that rounds to the nearest load.
fn beginning_at_coarse(start: Start) -> Trainee {
  var ann = Trainee(values.Weight.units(250 * start), round_to_nearest: true)
  ann.make(:visit(:coarse, 0, true))
  ann
}

// Bo has done just what Ann has, and then fails a load near hers.
test "a failed set of the lifter's own never raises their next load" (
  start: Start,
  moves: [Move; 12],
) {
  var ann = beginning_at_coarse(start)
  for move in moves {
    ann.make(move)
    set = ann.next() else continue
    for percent in [90, 100, 103, 106, 109, 150] {
      var bo = copy ann
      bo.make(:own(min(values.Weight.units(set.due_kg.units * percent / 100 + 1), 1_000), true))
      if bo.next() is some(after) { expect after.kg() <= set.kg() and after.due_kg <= set.due_kg }
    }
  }
}

test "whatever sets a lifter has done, they restart lower after a long break" (
  start: Start,
  moves: [Move; 12],
  back_at: Venue,
) {
  var ann = beginning_at_coarse(start), most: Kg = 0  // that any set weighed or was due
  for move in moves {
    if move is :lift(_, _) and ann.next() is some(set) {
      most = max(most, max(set.kg(), set.due_kg))
    }

    if move is :own(kg, _) { most = max(most, kg) }
    ann.make(move)
    var back = copy ann
    back.make(:visit(back_at, 14, true))
    if most > 0 and back.next() is some(set) {
      expect set.reason == :long_break and max(set.kg(), set.due_kg) * 10 <= most * 8
    }
  }
}
