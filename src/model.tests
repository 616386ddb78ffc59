// A slow, plain version of the training rules, written from README.md and NOTES.md. It shares no
// code with the server, and works everything out from the log. Weights are in hundredths of a
// kilogram.

// There are few choices of each thing, so that generated steps keep meeting one another.
pub type Lift = squat | press | row
pub type Kind = barbell | trap

pub table Bar | kind: Kind | weight: Int {
  olympic     | :barbell   | 2_000
  short       | :barbell   | 1_500
  hex         | :trap      | 2_500
}

pub const plate_weights = [2_500, 1_500, 500, 113]

pub type Count = Int where 0 <= it <= 5
pub data Gym { missing_bars: [Bool; 3], plates: [Count; 4] }

pub fn Gym.bars(self) -> List<Bar> { Bar.all.filter(bar => not @missing_bars[Int(bar)]) }

// Every load on that kind of bar, found by trying each number of pairs of each plate.
fn Gym.loads(self, kind: Kind) -> List<Int> {
  var loads = @bars().filter(bar => bar.kind == kind).map(bar => bar.weight)
  for at, weight in plate_weights {
    for load in copy loads {
      for pairs in 1..=@plates[at] / 2 { loads.push(load + 2 * pairs * weight) }
    }
  }

  loads
}

pub fn Gym.has(self, bar: Bar, side: [Int]) -> Bool {
  @bars().has(bar) and side.all(weight => {
    plate_weights.find(weight) is some(at) and 2 * side.count(each => each == weight) <= @plates[at]
  })
}

pub table Load | weight: Int {
  middling     | 6_000
  heavy        | 9_750
  odd          | 4_321
  empty_bar    | 2_000
  light        | 1_000
}

pub table Gain | weight: Int {
  large        | 1_000
  small        | 250
  huge         | 3_000
  nothing      | 0
}

pub table Cut | percent: Int {
  tenth       | 10
  third       | 33
  slight      | 1
  most        | 60
}

pub table Equipment | kind: Kind? {
  barbell           | some(:barbell)
  also_barbell      | some(:barbell)
  trap              | some(:trap)
  body              | none
}

pub table Range   | reps: Int | max_reps: Int? {
  five_to_twenty  | 5         | some(20)
  five            | 5         | none
  five_to_seven   | 5         | some(7)
  ten_to_fourteen | 10        | some(14)
  three           | 3         | none
}

// The nearest that a target may be to `reps`.
fn Range.nearest(self, reps: Int) -> Int { max(@reps, min(reps, @max_reps else @reps)) }

pub type Few = Int where 1 <= it <= 3
pub type Asked = Int where 7 <= it <= 9

pub data Exercise {
  equipment: Equipment,
  range: Range,
  effort: Asked,
  start: Load,
  step: Gain,
  jump: Gain,
  back_off: Cut,
  round_to_nearest: Bool,
  rest_minutes: Few,
  is_safe: Bool,
  substitutes: [Lift; 2],
}

// Every exercise has this.
pub const set_seconds = 30

pub data Block { lift: Lift, min_sets: Few, extra_sets: Few }

pub fn Block.sets(self) -> Int { @min_sets + @extra_sets }

pub data Program {
  break_days: Few,
  lower_by: Cut,
  stop_at_empty_bar: Bool,
  exercises: [Exercise; 3],
  blocks: [Block; 3],
}

pub type Outcome = failed | held | easy

// A line of the log. `goal` is what the lifter had earned, which the plates may not have made.
pub data Done {
  lift: Lift,
  weight: Int,
  goal: Int,
  outcome: Outcome,
  at: Moment,
  effort: Int,
  reps: Int = 0,       // up to its target
  worth: Int? = none,  // if it was light, and completed
  is_own: Bool = false,
  is_for_record: Bool = false,
}

// `log_start` is how long the log was when the session started.
pub data Session {
  program: Program,
  log_start: Size,
  is_rough: Bool = false,
  deadline: Moment? = none,
  rest_until: Moment,
  done: [Int; 3] = [0; 3],
}

pub data NextSet { lift: Lift, weight: Int, target: Int, due: Int, goal: Int, reason: Text }

// The set of this exercise that's due, or none if it can't be done.
fn Session.set_of(self, lift: Lift, log: [Done], gym: Gym, now: Moment) -> NextSet? {
  exercise = @program.exercises[Int(lift)]
  if @is_rough and not exercise.is_safe { return none }
  var history = log.filter(done => done.lift == lift and not done.is_for_record)
  if exercise.equipment is not :body {
    for done in reverse history {
      if done.outcome is not :failed { break }
      if done.weight == 0 { return none }
    }

    history.retain(done => done.weight > 0)
  }

  at_worth = history.map(done => Done { ..done, weight: done.worth else done.weight })
  with_light = @load_after(at_worth, lift, log, now)
  without_light = @load_after(@without_light_sets(history, now), lift, log, now)
  followed = if without_light.due > with_light.due { without_light } else { with_light }
  NextLoad { due, goal, most, restarts, reason, has_failed } = followed
  range = exercise.range
  kind = exercise.equipment.kind else {
    target = range.nearest(@reps_without_bar(lift, log, now))
    return NextSet { lift, weight: 0, target, due: 0, goal, reason }
  }

  loads = gym.loads(kind)
  allowed = loads.filter(load => {
    is_excused = @program.stop_at_empty_bar and load == loads.min()
    load <= most and (is_excused or restarts.all(restart => load <= restart))
  })

  was_too_hard = history.last() is some(latest) and latest.effort > exercise.effort
  weight = if exercise.round_to_nearest and not has_failed and not was_too_hard {
    try allowed.min_by(load => ((load - due).abs(), load))
  } else {
    try (allowed.filter(load => load <= due).max() else allowed.min())
  }

  target = range.nearest(due * (30 + range.reps) / weight - 30)
  carried = if target > range.reps { goal } else { max(goal, without_light.goal) }
  NextSet { lift, weight, target, due, goal: carried, reason }
}

// If the only sets that were completed or prescribed are light, the starting load stands in for
// them once the first was a long break ago.
fn Session.without_light_sets(self, history: [Done], now: Moment) -> List<Done> {
  others = history.filter(done => done.worth is none)
  first = history.first_where(done => done.worth is not none) else return others
  if others.any(done => not done.is_own or done.outcome is not :failed) { return others }
  if now - first.at < 24h * @program.break_days { return others }
  weight = @program.exercises[Int(first.lift)].start.weight
  [Done { ..first, weight, goal: weight, outcome: :held, worth: none }] + others
}

fn Session.reps_without_bar(self, lift: Lift, log: [Done], now: Moment) -> Int {
  last =
    log.last_where(done => done.lift == lift and done.weight == 0 and not done.is_own) else return 0
  if now - last.at >= 24h * @program.break_days {
    return last.reps * (100 - @program.lower_by.percent) / 100
  }

  last.reps + if last.outcome is :easy { 1 } else { 0 }
}

// What one history calls for. No load may be over `most`, and only an empty bar over a restart.
data NextLoad {
  due: Int,
  goal: Int,
  most: Int,
  restarts: List<Int>,
  reason: Text,
  has_failed: Bool,
}

fn Session.load_after(self, history: [Done], lift: Lift, log: [Done], now: Moment) -> NextLoad {
  exercise = @program.exercises[Int(lift)]
  var due = if exercise.equipment is :body { 0 } else { exercise.start.weight }
  var goal = due, most = due, caps = List<Int>(), restarts = List<Int>()

  // Failed sets of the lifter's own at the end of the log earn nothing, and only set caps.
  var sets = copy history, attempts = List<Done>()
  while copy sets.last() is some(done) and done.is_own and done.outcome is :failed {
    attempts.push(done)
    _ = sets.pop()
  }

  if sets.last() is some(last) {
    most = if last.outcome is :failed { last.weight } else { last.weight + exercise.jump.weight }
    earned = max(last.goal, last.weight)
    due = match last.outcome {
      :failed => last.weight * (100 - exercise.back_off.percent) / 100
      :held => last.weight
      :easy => min(earned + exercise.step.weight, most)
    }

    goal = if last.outcome is :easy { max(earned, due) } else { due }
    if now - last.at >= 24h * @program.break_days {
      restarts.push(last.weight * (100 - @program.lower_by.percent) / 100)
      caps.push(last.weight)
    }
  }

  if attempts.map(done => done.weight).min() is some(lightest) {
    if sets.last() is some(last) { due = min(due, last.weight) }
    due = min(due, lightest * (100 - exercise.back_off.percent) / 100)
    goal = due
    caps.push(lightest)
    if attempts.any(done => now - done.at >= 24h * @program.break_days) {
      restarts.push(lightest * (100 - @program.lower_by.percent) / 100)
    }
  }

  for done in log[@log_start..] {
    if done.lift == lift and done.outcome is :failed { caps.push(done.weight) }
  }

  for cap in caps { most = min(most, cap) }
  for cap in caps + restarts {
    due = min(due, cap)
    goal = min(goal, cap)
  }

  is_break = (sets.last() else attempts.last()) is some(since)
    and now - since.at >= 24h * @program.break_days
  if exercise.equipment is :body { due = 0 }
  has_failed = history.last()?.outcome == :failed
  NextLoad { due, goal, most, restarts, reason: reason_for(due, history, is_break), has_failed }
}

fn reason_for(due: Int, history: [Done], is_break: Bool) -> Text {
  last = history.last() else return "first_time"
  if is_break { return "long_break" }
  if due > last.weight { "step_up" } else if due < last.weight { "back_off" } else { "same_load" }
}

// The line that's logged when this set is reported with `reps` and `effort`.
pub fn Session.judge(self, set: NextSet, reps: Int, effort: Int, now: Moment) -> Done {
  NextSet { lift, weight, goal, target, .. } = set
  exercise = @program.exercises[Int(lift)]
  least = exercise.range.reps
  if reps < least {
    return Done { lift, weight, goal, outcome: :failed, at: now, effort, reps }
  }

  var worth: Int? = none
  if weight > 0 and target > least {
    var enough = weight
    while enough * (30 + least) < weight * (30 + min(reps, target)) { enough += 1 }
    worth = enough
  }

  outcome: Outcome = if effort < exercise.effort and reps >= target { :easy } else { :held }
  Done { lift, weight, goal, outcome, at: now, effort, reps: min(reps, target), worth }
}

// What's due in each block, if anything is.
pub fn Session.next_sets(self, log: [Done], gym: Gym, now: Moment) -> List<NextSet?> {
  List.filled_by(3, at => {
    block = @program.blocks[at]
    if @done[at] == block.sets() { return none }
    [first, second] = @program.exercises[Int(block.lift)].substitutes
    [block.lift, first, second].filter_map(lift => @set_of(lift, log, gym, now)).first()
  })
}

// How many sets of each block are kept. Sets are added one at a time for as long as they fit.
pub fn Session.sets_kept(self, next_sets: [NextSet?], now: Moment) -> List<Int> {
  wanted = List.filled_by(3, at => if next_sets[at] is none {
    0
  } else {
    @program.blocks[at].sets() - @done[at]
  })

  deadline = @deadline else return wanted
  var kept = List.filled(3, 0)
  for is_extra in [false, true] {
    for at, block in @program.blocks {
      while kept[at] < wanted[at] and (is_extra or @done[at] + kept[at] < block.min_sets) {
        var more = copy kept
        more[at] += if @done[at] + kept[at] == 0 { block.min_sets } else { 1 }
        if @end_of(more, next_sets, now) > deadline { break }
        kept = more
      }
    }
  }

  kept
}

// When a lifter who keeps the coach's pace would put the bar down for the last time.
fn Session.end_of(self, sets: [Int], next_sets: [NextSet?], now: Moment) -> Moment {
  var ready = max(now, @rest_until), end = now
  for at, count in sets {
    set = next_sets[at] else continue
    exercise = @program.exercises[Int(set.lift)]
    for _ in 0..count {
      end = ready + 1s * set_seconds + 3s * (set.target - exercise.range.reps)
      ready = end + 1m * exercise.rest_minutes
    }
  }

  end
}
