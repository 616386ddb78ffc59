// What the next set of one exercise follows from. The same name may be done with a bar and without.
import server/store
import ./prescription { Prescription }
import ./program { Effort, Exercise, LongBreak }
import ./progression { LastSet, Outcome, RepsDone, after_own_set, due_after, never_asks_more }
import ./repetitions { BodyWeightSet }
import ./values { Kg }

pub type History {
  pub readonly last: LastSet? = none,

  // As if the sets at 0 kg, and the completed light ones, hadn't been done.
  pub readonly last_loaded: LastSet? = none,

  // The same, with each completed light set at its worth. It's none while the two don't differ.
  pub readonly last_at_worth: LastSet? = none,

  // When the first light set was completed. Read it through `lights_began`.
  pub readonly first_light_at: Moment? = none,

  // Of the latest set above 0 kg, light or not. Sets that an earlier release stored have none.
  pub readonly last_effort: Effort? = none,

  pub readonly last_body_weight: BodyWeightSet? = none,

  // A set at 0 kg has failed, and no set has been completed since.
  pub readonly rules_out_bar: Bool = false,
}
  // So the bar can't miss the last set if it was loaded, and neither history can if it failed.
  claim if @last is some(set) {
    if set.kg == 0 {
      @rules_out_bar == (set.outcome is :failed)
    } else if @last_at_worth is none {
      is_same(@last_loaded, set)
    } else if set.outcome is :failed {
      is_same(@last_loaded, set) and is_same(@last_at_worth, set)
    } else {
      @last_at_worth is some(counted) and (counted.outcome, counted.at) == (set.outcome, set.at)
    }
  }

  // So a long break can't be missed by someone who has only done light sets.
  claim if @last_loaded is none and @last_at_worth is some(set) and @first_light_at is some(first) {
    first <= set.at
  }

fn is_same(kept: LastSet?, set: LastSet) -> Bool {
  kept is some(other)
    and (other.kg, other.goal_kg) == (set.kg, set.goal_kg)
    and (other.outcome, other.at) == (set.outcome, set.at)
}

pub History is Equal

pub History is store.Row {
  version = 2

  // Only the last set used to be stored, so this adds each set that it remembers.
  fn upgrade(take last: LastSet) -> History {
    var history = History {}
    if last.attempts is some(attempts) {
      if attempts.set_before() is some(set) { history.put_last(set) }
      history.put_own(attempts.lightest_kg, true, attempts.first_at)
      history.put_own(last.kg, true, last.at)
    } else {
      history.put_last(last)
    }

    history
  }
}

pub fn History.new() -> History { History {} }

// The last set with a bar, in the history that counts light sets.
pub fn History.last_counted(self) -> LastSet? { @last_at_worth else @last_loaded }

// The same, in the history that leaves them out.
pub fn History.last_without_light(
  self,
  exercise: Exercise,
  rule: LongBreak,
  now: Moment,
) -> LastSet? {
  progression.or_start(@last_loaded, @lights_began(), exercise, rule, now)
}

// An earlier release kept only the last light set, so its data counts from that one.
pub fn History.lights_began(self) -> Moment? { @first_light_at else @last_at_worth?.idle_since() }

// Adds a set that was reported with `reps` and `effort`.
pub fn History.add_prescribed_set(
  edit self,
  set: Prescription,
  reps: RepsDone,
  effort: Effort,
  now: Moment,
) {
  claim @has_prescribed_set(old self, set, reps, effort, now)

  (outcome, done) = (set.outcome(reps, effort), set.reps_that_count(reps))
  last = LastSet { kg: set.kg(), goal_kg: set.goal_kg, outcome, at: now }
  if set.is_light() and outcome is not :failed {
    @put_light(last, repetitions.worth(set.exercise, set.kg(), done))
  } else {
    @put_last(last)
  }

  if set.loading is none {
    @last_body_weight = BodyWeightSet { done, is_easy: outcome is :easy, at: now }
  }

  @put_effort(set.kg(), effort)
}

// Adds a working or a failed set that the lifter chose for themselves.
pub fn History.add_own_set(edit self, kg: Kg, effort: Effort, failed: Bool, now: Moment) {
  claim @has_own_set(old self, kg, effort, failed, now)
  claim if failed { never_asks_more(@last, old @last) }
  claim if failed { never_asks_more(@last_loaded, old @last_loaded) }
  claim if failed { never_asks_more(@last_counted(), (old self).last_counted()) }

  @put_own(kg, failed, now)
  @put_effort(kg, effort)
}

// Any set but a completed light one goes in both histories, if it's above 0 kg.
fn History.put_last(edit self, set: LastSet) {
  @last = set
  if set.kg > 0 {
    @last_loaded = set
    @last_at_worth = none
  }

  @rules_out_bar = set.outcome is :failed and (set.kg == 0 or @rules_out_bar)
}

fn History.put_light(edit self, set: LastSet, worth_kg: Kg) {
  require set.outcome is not :failed

  @first_light_at = min(@lights_began() else set.at, set.at)  // The clock may have been set back.
  @last = set
  @last_at_worth = LastSet { ..set, kg: worth_kg }
  @rules_out_bar = false
}

fn History.put_own(edit self, kg: Kg, failed: Bool, now: Moment) {
  @last = after_own_set(@last, kg, failed, now)
  if kg > 0 {
    @last_loaded = after_own_set(@last_loaded, kg, failed, now)
    @last_at_worth = if failed {
      @last_at_worth.map(set => after_own_set(set, kg, true, now))
    } else {
      none
    }
  }

  @rules_out_bar = failed and (kg == 0 or @rules_out_bar)
}

fn History.put_effort(edit self, kg: Kg, effort: Effort) {
  if kg > 0 { @last_effort = effort }
}

// Since `was`, `set` was reported with `reps` and `effort`.
pub spec fn History.has_prescribed_set(
  self,
  was: History,
  set: Prescription,
  reps: RepsDone,
  effort: Effort,
  now: Moment,
) -> Bool {
  outcome = progression.outcome_of(set.exercise, set.target_reps(), reps, effort)
  last = LastSet { kg: set.kg(), goal_kg: set.goal_kg, outcome, at: now }
  (failed, done) = (reps < set.exercise.reps, min(reps, set.target_reps()))
  is_right_without_bar = if set.loading is none {
    @last_body_weight is some(kept)
      and kept.done == done
      and kept.at == now
      and kept.is_easy == (outcome is :easy)
      and @first_light_at == was.first_light_at
  } else {
    @last_body_weight == was.last_body_weight
  }

  is_right_with_bar = if set.kg() > 0 and set.target_reps() > set.exercise.reps and not failed {
    @last_loaded == was.last_loaded
      and @first_light_at == min(was.lights_began() else now, now)
      and @last_at_worth is some(light)
      and light == LastSet { ..last, kg: light.kg }
      and repetitions.is_worth(light.kg.units, set.exercise, set.kg(), done)
  } else {
    set.kg() == 0 or (@last_loaded == last and @last_at_worth is none)
  }

  @last == last
    and (outcome is :failed) == failed
    and @has_set(was, set.kg(), effort, failed)
    and is_right_without_bar
    and is_right_with_bar
}

// Since `was`, the lifter logged a working or a failed set of their own. It acts on both histories,
// and doesn't move the target without a bar.
pub spec fn History.has_own_set(
  self,
  was: History,
  kg: Kg,
  effort: Effort,
  failed: Bool,
  now: Moment,
) -> Bool {
  @last is some(last)
    and (last.kg, last.goal_kg, last.at) == (kg, kg, now)
    and last.outcome == (if failed { Outcome.failed } else { Outcome.held })
    and @has_set(was, kg, effort, failed)
    and @last_body_weight == was.last_body_weight
    and @first_light_at == was.first_light_at
    and if kg > 0 {
      @last_loaded == after_own_set(was.last_loaded, kg, failed, now)
        and (@last_at_worth is none) == (was.last_at_worth is none or not failed)
        and @last_counted() == after_own_set(was.last_counted(), kg, failed, now)
    }
}

// What both kinds of set do. At 0 kg, all that one can do to the bar is to rule it out by failing,
// and then only a completed set brings the bar back.
spec fn History.has_set(self, was: History, kg: Kg, effort: Effort, failed: Bool) -> Bool {
  (kg > 0 or (@last_loaded == was.last_loaded and @last_at_worth == was.last_at_worth))
    and @last_effort == (if kg > 0 { some(effort) } else { was.last_effort })
    and @rules_out_bar == if failed { kg == 0 or was.rules_out_bar } else { false }
}

// A failed set of the lifter's own ends both histories in a failure, and neither calls for more
// than it did at any time before.
pub proof fn own_failure_lowers_both(
  was: History,
  past: History,
  kg: Kg,
  effort: Effort,
  exercise: Exercise,
  rule: LongBreak,
  earlier: Moment,
  now: Moment,
) {
  require past.has_own_set(was, kg, effort, true, now) and kg > 0 and earlier <= now

  spec alone = past.last_without_light(exercise, rule, now)
  claim past.last_counted()?.outcome == :failed and alone?.outcome == :failed
  claim due_after(past.last_counted(), exercise, rule, now)
    <= due_after(was.last_counted(), exercise, rule, earlier)
  claim due_after(alone, exercise, rule, now)
    <= due_after(was.last_without_light(exercise, rule, earlier), exercise, rule, earlier)
}
