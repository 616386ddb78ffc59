// Chooses how heavy an exercise's next set should be, from its last one and the time since. The
// plates come into it later.
import ./program { Effort, Exercise, LongBreak, Percent }
import ./values { Kg, Weight, max_kg }

pub type RepsDone = Int where 0 <= it <= 1_000
pub type Outcome = failed | held | easy

// `goal_kg` is what the lifter had earned by then. It's more than `kg` if the plates or the coach's
// largest jump held them back, and so it carries their progress to a gym with other plates.
pub data LastSet { kg: Kg, goal_kg: Kg, outcome: Outcome, at: Moment, attempts: Attempts? = none }
  where attempts is none
    or (attempts is some(all)
      and outcome is :failed
      and all.lightest_kg <= kg
      and all.first_at <= at)

// An attempt is a failed set of the lifter's own, whose load may be far more than they can lift. So
// if the last sets were attempts, the next load is the lower of two: what follows from the set
// before them, and what follows from failing the lightest.
pub data Attempts { before: EarlierSet?, lightest_kg: Kg, first_at: Moment }
pub data EarlierSet { kg: Kg, failed: Bool, at: Moment }

pub fn Attempts.set_before(self) -> LastSet? {
  @before.map(set => without_goal(set.kg, set.failed, set.at))
}

fn Attempts.as_one_set(self) -> LastSet { without_goal(@lightest_kg, true, @first_at) }

pub fn without_goal(kg: Kg, failed: Bool, at: Moment) -> LastSet {
  LastSet { kg, goal_kg: kg, outcome: if failed { :failed } else { :held }, at }
}

// The last set, once the lifter has followed `last` with one of their own.
pub fn after_own_set(last: LastSet?, kg: Kg, failed: Bool, now: Moment) -> LastSet {
  claim if failed { never_asks_more(result, last) }

  own = without_goal(kg, failed, now)
  if not failed { return own }
  so_far = last?.attempts else Attempts {
    before: last.map(set => EarlierSet { kg: set.kg, failed: set.outcome is :failed, at: set.at }),
    lightest_kg: kg,
    first_at: now,
  }

  (lightest_kg, first_at) = (min(so_far.lightest_kg, kg), min(so_far.first_at, now))
  LastSet { ..own, attempts: Attempts { ..so_far, lightest_kg, first_at } }
}

// When the days of a long break are counted from. An attempt doesn't end one.
pub fn LastSet.idle_since(self) -> Moment {
  if @attempts is some(all) { all.before?.at else all.first_at } else { @at }
}

pub type Reason = first_time | same_load | step_up | back_off | long_break

// What one history says about the next set's load.
pub data NextLoad {
  goal_kg: Kg,     // What the lifter has earned, which may take more than one jump to reach.
  due_kg: Kg,      // The load, before it's rounded to the plates.
  allowed_kg: Kg,  // The most that keeps rules 2 to 4, however the load is rounded.
} where due_kg <= allowed_kg

pub fn outcome_of(exercise: Exercise, target_reps: Int, reps: RepsDone, effort: Effort) -> Outcome {
  claim (result is :failed) == (reps < exercise.reps)
  claim (result is :easy) == (reps >= max(exercise.reps, target_reps) and effort < exercise.effort)

  if reps < exercise.reps { return :failed }
  if reps >= target_reps and effort < exercise.effort { :easy } else { :held }
}

// Rules 2, 3 and 4 of NOTES.md, for a set of `kg` that follows `last`. Only the lightest bar is
// given above `rounding_limit_after`, so only that can make use of `stop_at_empty_bar`.
pub spec fn may_follow(
  kg: Kg,
  last: LastSet?,
  exercise: Exercise,
  rule: LongBreak,
  now: Moment,
) -> Bool {
  may_follow_set(kg, last, exercise, rule, now)
    and if last?.attempts is some(attempts) {
      may_follow_set(kg, attempts.set_before(), exercise, rule, now)
        and may_follow_set(kg, attempts.as_one_set(), exercise, rule, now)
    }
}

spec fn may_follow_set(
  kg: Kg,
  last: LastSet?,
  exercise: Exercise,
  rule: LongBreak,
  now: Moment,
) -> Bool {
  match last {
    none => kg <= exercise.start_kg
    some(set) => (set.outcome is not :failed or kg <= set.kg)
      and (now - set.at < 24h * rule.days
        or 100 * kg.units <= (100 - rule.lower_by_percent) * set.kg.units
        or (rule.stop_at_empty_bar and kg <= set.kg))
      and kg.units <= set.kg.units + exercise.max_jump_kg.units
  }
}

// The load that the coach's numbers call for, in hundredths of a kilogram. The case for a long
// break is rule 3.
pub spec fn due_after(last: LastSet?, exercise: Exercise, rule: LongBreak, now: Moment) -> Int {
  attempts = last?.attempts else return due_after_set(last, exercise, rule, now)
  min(
    due_after_set(attempts.set_before(), exercise, rule, now),
    due_after_set(attempts.as_one_set(), exercise, rule, now),
  )
}

spec fn due_after_set(last: LastSet?, exercise: Exercise, rule: LongBreak, now: Moment) -> Int {
  set = last else return exercise.start_kg.units
  if now - set.at >= 24h * rule.days {
    after_break = (100 - rule.lower_by_percent) * set.kg.units / 100
    after_failure = (100 - exercise.back_off_percent) * set.kg.units / 100
    return if set.outcome is :failed { min(after_break, after_failure) } else { after_break }
  }

  match set.outcome {
    :failed => (100 - exercise.back_off_percent) * set.kg.units / 100
    :held => set.kg.units
    :easy => min(
      max(set.goal_kg, set.kg).units + exercise.step_kg.units,
      min(set.kg.units + exercise.max_jump_kg.units, 100_000),
    )
  }
}

// The most that a load may be rounded up to, in hundredths of a kilogram.
pub spec fn rounding_limit_after(
  last: LastSet?,
  exercise: Exercise,
  rule: LongBreak,
  now: Moment,
) -> Int {
  set = last else return exercise.start_kg.units
  if set.outcome is :failed { return due_after(last, exercise, rule, now) }
  if now - set.at >= 24h * rule.days { return (100 - rule.lower_by_percent) * set.kg.units / 100 }
  min(set.kg.units + exercise.max_jump_kg.units, 100_000)
}

// Unless the last set failed, nothing in a history but rules 3 and 4 holds a load back from being
// rounded up, and `stop_at_empty_bar` excuses none.
pub proof fn only_the_rules_limit_rounding(
  kg: Kg,
  last: LastSet?,
  exercise: Exercise,
  rule: LongBreak,
  now: Moment,
) {
  require last?.outcome != :failed
  claim (kg.units <= rounding_limit_after(last, exercise, rule, now))
    == may_follow(kg, last, exercise, LongBreak { ..rule, stop_at_empty_bar: false }, now)
}

// Only an easy set carries a goal over, so what was earned before a break or a failure is gone.
pub spec fn goal_after(last: LastSet?, exercise: Exercise, rule: LongBreak, now: Moment) -> Int {
  due = due_after(last, exercise, rule, now)
  if last is some(set) and set.outcome is :easy and now - set.at < 24h * rule.days {
    max(due, max(set.goal_kg, set.kg).units)
  } else {
    due
  }
}

// In any program and on any day, `last` calls for no more than `other`, and allows no more.
pub spec fn never_asks_more(last: LastSet?, other: LastSet?) -> Bool {
  opaque

  every exercise: Exercise, rule: LongBreak, now: Moment, kg: Kg {
    due_after(last, exercise, rule, now) <= due_after(other, exercise, rule, now)
      and if may_follow(kg, last, exercise, rule, now) {
        may_follow(kg, other, exercise, rule, now)
      }
  }
}

pub fn load_after(last: LastSet?, exercise: Exercise, rule: LongBreak, now: Moment) -> NextLoad {
  claim may_follow(result.allowed_kg, last, exercise, rule, now)
  claim every kg: Kg {
    if may_follow(kg, last, exercise, rule, now) { kg <= result.allowed_kg }
  }

  claim result.due_kg.units == due_after(last, exercise, rule, now)
  claim result.goal_kg.units == goal_after(last, exercise, rule, now)

  // A break takes off no more than the coach said, and a set that was completed costs nothing.
  claim if last is some(set) and set.outcome is not :failed {
    if now - set.at >= 24h * rule.days {
      result.due_kg.units == (100 - rule.lower_by_percent) * set.kg.units / 100
    } else {
      result.due_kg >= set.kg
    }
  }

  attempts = last?.attempts else return load_after_set(last, exercise, rule, now)
  usual = load_after_set(attempts.set_before(), exercise, rule, now)
  backed_off = load_after_set(attempts.as_one_set(), exercise, rule, now)
  NextLoad {
    ..exactly(min(usual.due_kg, backed_off.due_kg)),
    allowed_kg: min(usual.allowed_kg, backed_off.allowed_kg),
  }
}

fn load_after_set(last: LastSet?, exercise: Exercise, rule: LongBreak, now: Moment) -> NextLoad {
  set = last else return exactly(exercise.start_kg)
  usual = load_without_break(set, exercise)
  if now - set.at < 24h * rule.days { return usual }
  restart = usual.capped_at(lowered(set.kg, rule.lower_by_percent))
  if rule.stop_at_empty_bar { NextLoad { ..restart, allowed_kg: set.kg } } else { restart }
}

fn load_without_break(last: LastSet, exercise: Exercise) -> NextLoad {
  allowed_kg = raised(last.kg, exercise.max_jump_kg)
  match last.outcome {
    :failed => NextLoad {
      ..exactly(lowered(last.kg, exercise.back_off_percent)),
      allowed_kg: last.kg,
    }
    :held => NextLoad { ..exactly(last.kg), allowed_kg }
    :easy => {
      // Steps add up until coarse plates can make them, but easy sets in a gym that has run out of
      // plates earn nothing beyond one jump.
      earned = max(last.goal_kg, last.kg)
      due_kg = min(raised(earned, exercise.step_kg), allowed_kg)
      NextLoad { goal_kg: max(earned, due_kg), due_kg, allowed_kg }
    }
  }
}

pub fn NextLoad.capped_at(self, cap: Kg) -> NextLoad {
  NextLoad {
    goal_kg: min(@goal_kg, cap),
    due_kg: min(@due_kg, cap),
    allowed_kg: min(@allowed_kg, cap),
  }
}

// Whether the set that follows `last` may be rounded up, as far as its `allowed_kg`. `last_effort`
// is that of the latest set above 0 kg, which may be in the other history.
pub fn may_round_up(
  last: LastSet?,
  last_effort: Effort?,
  exercise: Exercise,
  rule: LongBreak,
  now: Moment,
) -> Bool {
  // Rounding up would undo a back-off or a restart, or add weight for someone who's struggling.
  has_failed = last?.outcome == :failed
  is_restart = last is some(set) and now - set.at >= 24h * rule.days
  was_too_hard = last_effort is some(effort) and effort > exercise.effort
  exercise.round_to_nearest and not (has_failed or is_restart or was_too_hard)
}

// Says why a set that follows `last` is due `due_kg`, which is after any cap.
pub fn reason_for(due_kg: Kg, last: LastSet?, rule: LongBreak, now: Moment) -> Reason {
  set = last else return :first_time
  if now - set.idle_since() >= 24h * rule.days { return :long_break }
  if due_kg > set.kg { :step_up } else if due_kg < set.kg { :back_off } else { :same_load }
}

fn exactly(kg: Kg) -> NextLoad { NextLoad { goal_kg: kg, due_kg: kg, allowed_kg: kg } }

fn raised(kg: Kg, by_kg: Kg) -> Kg { min(kg + by_kg, max_kg) }

fn lowered(kg: Kg, percent: Percent) -> Kg { Weight.units(kg.units * (100 - percent) / 100) }
