// What the next set of one exercise follows from.
//
// With a bar there are two histories, and each only needs its last set above 0 kg. They're read by
// `last_with_light` and `last_without_light`. The same name may also be done without a bar, which
// follows `last` and `last_body_weight`. Sets come in by `add_prescribed_set` and `add_own_set`.
import server/store
import ./prescription { Prescription }
import ./program { Effort, Exercise, LongBreak }
import ./progression {
  Attempts, EarlierSet, LastSet, Outcome, RepsDone, after_own_set, due_after, never_asks_more,
}
import ./repetitions { BodyWeightSet }
import ./values { Kg }

pub type History {
  // The latest set of any kind, at its real load.
  pub readonly last: LastSet? = none,

  // These three are how the two histories are stored. To keep rows small, the one with light sets
  // is none while it's the same as the other.
  pub readonly stored_without_light: LastSet? = none,
  pub readonly stored_with_light: LastSet? = none,
  first_light_at: Moment? = none,

  // Of the latest set above 0 kg, light or not. Sets that an earlier release stored have none.
  pub readonly last_effort: Effort? = none,

  // The latest prescribed set without a bar.
  pub readonly last_body_weight: BodyWeightSet? = none,

  // A set at 0 kg has failed, and no set has been completed since.
  pub readonly rules_out_bar: Bool = false,
}
  // So the bar can't miss the last set if it was loaded, and neither history can if it failed.
  claim if @last is some(set) {
    if set.kg == 0 {
      @rules_out_bar == (set.outcome is :failed)
    } else if @stored_with_light is none {
      is_same(@stored_without_light, set)
    } else if set.outcome is :failed {
      is_same(@stored_without_light, set) and is_same(@stored_with_light, set)
    } else {
      @stored_with_light is some(light) and (light.outcome, light.at) == (set.outcome, set.at)
    }
  }

  // So a long break can't be missed by someone who has only done light sets.
  claim if @stored_without_light is none
      and @stored_with_light is some(set)
      and @first_light_at is some(first) {
        first <= set.at
      }

fn is_same(kept: LastSet?, set: LastSet) -> Bool {
  kept is some(other)
    and (other.kg, other.goal_kg) == (set.kg, set.goal_kg)
    and (other.outcome, other.at) == (set.outcome, set.at)
}

pub History is Equal

pub History is store.Row {
  version = 2
  stored_without_light as "last_loaded"
  stored_with_light as "last_at_worth"

  // Only the last set used to be stored, so this adds each set that it remembers.
  fn upgrade(take last: LastSet) -> History {
    var history = History {}
    if last.attempts is some(attempts) {
      if attempts.set_before() is some(set) { history.put_last(set) }
      history.put_own(attempts.lightest_kg, true, attempts.first_at)
      history.put_own(last.kg, true, last.at)
    } else {
      history.put_last(last)
    }

    history
  }
}

pub fn History.new() -> History { History {} }

// The last set of the history in which each completed light set counts at its worth.
pub fn History.last_with_light(self) -> LastSet? { @stored_with_light else @stored_without_light }

// The last set of the history that's as if the completed light sets hadn't been done.
pub fn History.last_without_light(
  self,
  exercise: Exercise,
  rule: LongBreak,
  now: Moment,
) -> LastSet? {
  @or_starting_load(@stored_without_light, exercise, rule, now)
}

// Someone who has only done light sets has no `last` to restart lower than. So from a long break
// after the first of them, the starting load counts as a completed set.
pub fn History.or_starting_load(
  self,
  last: LastSet?,
  exercise: Exercise,
  rule: LongBreak,
  now: Moment,
) -> LastSet? {
  claim if @lights_began() is some(first)
      and now - first >= 24h * rule.days
      and is_unstarted(last) {
    due_after(result, exercise, rule, now) == min(
      due_after(last, exercise, rule, now),
      (100 - rule.lower_by_percent) * exercise.start_kg.units / 100,
    )
  } else {
    result == last
  }

  first = @lights_began() else return last
  if now - first < 24h * rule.days { return last }
  set = last else return progression.without_goal(exercise.start_kg, false, first)
  attempts = set.attempts else return set
  before = attempts.before else EarlierSet { kg: exercise.start_kg, failed: false, at: first }
  LastSet { ..set, attempts: Attempts { ..attempts, before } }
}

// The history has no set, apart from any attempts.
spec fn is_unstarted(last: LastSet?) -> Bool {
  last is none or (last?.attempts is some(attempts) and attempts.before is none)
}

// When the first light set was completed. Old rows lack that, so they count from their last one.
fn History.lights_began(self) -> Moment? { @first_light_at else @stored_with_light?.idle_since() }

// Adds a set that was reported with `reps` and `effort`.
pub fn History.add_prescribed_set(
  edit self,
  set: Prescription,
  reps: RepsDone,
  effort: Effort,
  now: Moment,
) {
  claim @has_prescribed_set(old self, set, reps, effort, now)

  (outcome, done) = (set.outcome(reps, effort), set.reps_that_count(reps))
  last = LastSet { kg: set.kg(), goal_kg: set.goal_kg, outcome, at: now }
  if set.is_light() and outcome is not :failed {
    @put_light(last, repetitions.worth(set.exercise, set.kg(), done))
  } else {
    @put_last(last)
  }

  if set.loading is none {
    @last_body_weight = BodyWeightSet { done, is_easy: outcome is :easy, at: now }
  }

  @put_effort(set.kg(), effort)
}

// Adds a working or a failed set that the lifter chose for themselves.
pub fn History.add_own_set(edit self, kg: Kg, effort: Effort, failed: Bool, now: Moment) {
  claim @has_own_set(old self, kg, effort, failed, now)
  claim if failed { never_asks_more(@last, old @last) }
  claim if failed {
    never_asks_more(@stored_without_light, old @stored_without_light)
  }

  claim if failed {
    never_asks_more(@last_with_light(), (old self).last_with_light())
  }

  @put_own(kg, failed, now)
  @put_effort(kg, effort)
}

// Any set but a completed light one goes in both histories, if it's above 0 kg.
fn History.put_last(edit self, set: LastSet) {
  @last = set
  if set.kg > 0 {
    @stored_without_light = set
    @stored_with_light = none
  }

  @rules_out_bar = set.outcome is :failed and (set.kg == 0 or @rules_out_bar)
}

fn History.put_light(edit self, set: LastSet, worth_kg: Kg) {
  require set.outcome is not :failed

  @first_light_at = min(@lights_began() else set.at, set.at)  // The clock may have been set back.
  @last = set
  @stored_with_light = LastSet { ..set, kg: worth_kg }
  @rules_out_bar = false
}

fn History.put_own(edit self, kg: Kg, failed: Bool, now: Moment) {
  @last = after_own_set(@last, kg, failed, now)
  if kg > 0 {
    @stored_without_light = after_own_set(@stored_without_light, kg, failed, now)
    @stored_with_light = if failed {
      @stored_with_light.map(set => after_own_set(set, kg, true, now))
    } else {
      none
    }
  }

  @rules_out_bar = failed and (kg == 0 or @rules_out_bar)
}

fn History.put_effort(edit self, kg: Kg, effort: Effort) {
  if kg > 0 { @last_effort = effort }
}

// Since `was`, `set` was reported with `reps` and `effort`.
pub spec fn History.has_prescribed_set(
  self,
  was: History,
  set: Prescription,
  reps: RepsDone,
  effort: Effort,
  now: Moment,
) -> Bool {
  outcome = progression.outcome_of(set.exercise, set.target_reps(), reps, effort)
  last = LastSet { kg: set.kg(), goal_kg: set.goal_kg, outcome, at: now }
  (failed, done) = (reps < set.exercise.reps, min(reps, set.target_reps()))
  is_right_without_bar = if set.loading is none {
    @last_body_weight is some(kept)
      and kept.done == done
      and kept.at == now
      and kept.is_easy == (outcome is :easy)
      and @first_light_at == was.first_light_at
  } else {
    @last_body_weight == was.last_body_weight
  }

  is_right_with_bar = if set.kg() > 0 and set.target_reps() > set.exercise.reps and not failed {
    @stored_without_light == was.stored_without_light
      and @first_light_at == min(was.lights_began() else now, now)
      and @stored_with_light is some(light)
      and light == LastSet { ..last, kg: light.kg }
      and repetitions.is_worth(light.kg.units, set.exercise, set.kg(), done)
  } else {
    set.kg() == 0 or (@stored_without_light == last and @stored_with_light is none)
  }

  @last == last
    and (outcome is :failed) == failed
    and @has_set(was, set.kg(), effort, failed)
    and is_right_without_bar
    and is_right_with_bar
}

// Since `was`, the lifter logged a working or a failed set of their own. It acts on both histories,
// and doesn't move the target without a bar.
pub spec fn History.has_own_set(
  self,
  was: History,
  kg: Kg,
  effort: Effort,
  failed: Bool,
  now: Moment,
) -> Bool {
  @last is some(last)
    and (last.kg, last.goal_kg, last.at) == (kg, kg, now)
    and last.outcome == (if failed { Outcome.failed } else { Outcome.held })
    and @has_set(was, kg, effort, failed)
    and @last_body_weight == was.last_body_weight
    and @first_light_at == was.first_light_at
    and if kg > 0 {
      @stored_without_light == after_own_set(was.stored_without_light, kg, failed, now)
        and (@stored_with_light is none) == (was.stored_with_light is none or not failed)
        and @last_with_light() == after_own_set(was.last_with_light(), kg, failed, now)
    }
}

// What both kinds of set do. At 0 kg, all that one can do to the bar is to rule it out by failing,
// and then only a completed set brings the bar back.
spec fn History.has_set(self, was: History, kg: Kg, effort: Effort, failed: Bool) -> Bool {
  (kg > 0
      or (@stored_without_light == was.stored_without_light
        and @stored_with_light == was.stored_with_light))
    and @last_effort == (if kg > 0 { some(effort) } else { was.last_effort })
    and @rules_out_bar == if failed { kg == 0 or was.rules_out_bar } else { false }
}

// A failed set of the lifter's own ends both histories in a failure, and neither calls for more
// than it did at any time before.
pub proof fn own_failure_lowers_both(
  was: History,
  history: History,
  kg: Kg,
  effort: Effort,
  exercise: Exercise,
  rule: LongBreak,
  earlier: Moment,
  now: Moment,
) {
  require history.has_own_set(was, kg, effort, true, now) and kg > 0 and earlier <= now

  spec without_light = history.last_without_light(exercise, rule, now)
  claim history.last_with_light()?.outcome == :failed and without_light?.outcome == :failed
  claim due_after(history.last_with_light(), exercise, rule, now)
    <= due_after(was.last_with_light(), exercise, rule, earlier)
  claim due_after(without_light, exercise, rule, now)
    <= due_after(was.last_without_light(exercise, rule, earlier), exercise, rule, earlier)
}
