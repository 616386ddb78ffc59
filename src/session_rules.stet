// What the claims ask of a session and its next set. None of this runs.
part of session

// The next set keeps the rules and is the one that's due, and there is one unless nothing is due.
pub spec fn Session.is_planned(self, histories: Histories, gym: Gym, now: Moment) -> Bool {
  opaque

  match @next {
    some(set) => @allows(set, histories, gym, now) and @is_in_turn(set, histories, gym, now)
    none => every slot in @slots {
      if @exercise_for(slot, histories, gym, now) is some(exercise) {
        @is_out_of_time(slot, exercise, histories, gym, now)
      }
    }
  }
}

// The rules of NOTES.md, as far as they're about which set comes next.
pub spec fn Session.allows(
  self,
  set: Prescription,
  histories: Histories,
  gym: Gym,
  now: Moment,
) -> Bool {
  opaque

  @allows_kg(set.exercise, set.kg(), histories, now)
    and @suits_weather(set.exercise)
    and is_equipped(set, gym)
    and set.due_kg.units == @due(set.exercise, histories, now)
    and is_rounded_from(
      set.due_kg.units,
      @rounding_limit(set.exercise, histories, now),
      set.exercise,
      set.kg(),
      gym,
    )
    and set.target_reps() == @target_for(set.exercise, set.kg(), histories, now)
    and set.goal_kg.units == @goal(set.exercise, set.target_reps(), histories, now)
    and @is_true_reason(set.reason, set.exercise, histories, now)
}

spec fn history_of(exercise: Exercise, histories: Histories) -> History {
  histories.get(key_of(exercise.name)) else History()
}

// The set that this exercise's load and reason follow from. With a bar, it's one above 0 kg, from
// the history that's due more. A tie goes to the one that counts light sets.
spec fn Session.last_set_for(
  self,
  exercise: Exercise,
  histories: Histories,
  now: Moment,
) -> LastSet? {
  history = history_of(exercise, histories)
  if exercise.bar is none { return history.last }
  with_light = history.stored_with_light else history.stored_without_light
  without_light = history.last_without_light(exercise, @long_break, now)
  if @due_after(without_light, exercise, now) > @due_after(with_light, exercise, now) {
    without_light
  } else {
    with_light
  }
}

// A reason that names a direction is right about how what's due compares with the last set.
spec fn Session.is_true_reason(
  self,
  reason: Reason,
  exercise: Exercise,
  histories: Histories,
  now: Moment,
) -> Bool {
  last = @last_set_for(exercise, histories, now) else return reason is :first_time
  due = @due(exercise, histories, now)
  match reason {
    :first_time => false
    :step_up => due > last.kg.units
    :same_load => due == last.kg.units
    :back_off => due < last.kg.units
    :long_break => due <= last.kg.units
  }
}

// The load that's due.
spec fn Session.due(self, exercise: Exercise, histories: Histories, now: Moment) -> Int {
  if exercise.bar is none { return 0 }
  @due_after(@last_set_for(exercise, histories, now), exercise, now)
}

// What the coach's numbers call for, but no more than was failed earlier in this session.
spec fn Session.due_after(self, last: LastSet?, exercise: Exercise, now: Moment) -> Int {
  usual = due_after(last, exercise, @long_break, now)
  if @lightest_failed.get(key_of(exercise.name)) is some(failed) {
    min(usual, failed.units)
  } else {
    usual
  }
}

// The same, for the goal that a set carries on to the next.
spec fn Session.goal_after(self, last: LastSet?, exercise: Exercise, now: Moment) -> Int {
  usual = goal_after(last, exercise, @long_break, now)
  if @lightest_failed.get(key_of(exercise.name)) is some(failed) {
    min(usual, failed.units)
  } else {
    usual
  }
}

// A set that will be in the history without light sets carries that one's goal, if it's more.
spec fn Session.goal(
  self,
  exercise: Exercise,
  target_reps: Int,
  histories: Histories,
  now: Moment,
) -> Int {
  followed = @goal_after(@last_set_for(exercise, histories, now), exercise, now)
  if exercise.bar is none or target_reps > exercise.reps { return followed }
  without_light = history_of(exercise, histories).last_without_light(exercise, @long_break, now)
  max(followed, @goal_after(without_light, exercise, now))
}

// The most that the load may be rounded to. Without `round_to_nearest`, or after a set that took
// more effort than is asked for, that's what is due.
spec fn Session.rounding_limit(self, exercise: Exercise, histories: Histories, now: Moment) -> Int {
  claim result >= @due(exercise, histories, now)

  if exercise.bar is none
      or not exercise.round_to_nearest
      or (history_of(exercise, histories).last_effort is some(effort)
        and effort > exercise.effort) {
    return @due(exercise, histories, now)
  }

  usual = rounding_limit_after(@last_set_for(exercise, histories, now), exercise, @long_break, now)
  if @lightest_failed.get(key_of(exercise.name)) is some(failed) {
    min(usual, failed.units)
  } else {
    usual
  }
}

// The repetitions to try for, if the set's load is `kg`.
spec fn Session.target_for(
  self,
  exercise: Exercise,
  kg: Kg,
  histories: Histories,
  now: Moment,
) -> Int {
  if exercise.bar is none {
    target_without_bar(exercise, history_of(exercise, histories).last_body_weight, @long_break, now)
  } else {
    target_with_bar(exercise, @due(exercise, histories, now), kg.units)
  }
}

// If the exercise has a bar, `kg` is what this gym makes of `due`.
pub spec fn is_rounded_from(
  due: Int,
  rounding_limit: Int,
  exercise: Exercise,
  kg: Kg,
  gym: Gym,
) -> Bool {
  opaque

  kind = exercise.bar else return true
  is_rounded(kg, gym, kind, due, rounding_limit)
}

// The load is the nearest to `due` that can be built up to `rounding_limit`, or the lightest bar if
// that's over it.
spec fn is_rounded(kg: Kg, gym: Gym, kind: Str, due: Int, rounding_limit: Int) -> Bool {
  opaque

  is_nearest(kg, gym, kind, due, rounding_limit)
    and (kg.units <= rounding_limit
      or every bar in gym.bars { not is_of_kind(bar, kind) or bar.kg >= kg })
}

// The exercise's next set in this gym would have that target.
spec fn Session.is_target(
  self,
  target_reps: Int,
  exercise: Exercise,
  histories: Histories,
  gym: Gym,
  now: Moment,
) -> Bool {
  opaque

  if exercise.bar is none {
    target_reps == @target_for(exercise, 0, histories, now)
  } else {
    (due, rounding_limit) =
      (@due(exercise, histories, now), @rounding_limit(exercise, histories, now))
    makes_up_for_plates(target_reps, exercise, due, rounding_limit, gym)
  }
}

// That's the target for the load that this gym makes of `due`.
spec fn makes_up_for_plates(
  target_reps: Int,
  exercise: Exercise,
  due: Int,
  rounding_limit: Int,
  gym: Gym,
) -> Bool {
  kind = exercise.bar else return true
  every load: Loading {
    if is_buildable(load, gym)
        and is_of_kind(load.bar, kind)
        and is_rounded_from(due, rounding_limit, exercise, load.kg, gym) {
      target_reps == target_with_bar(exercise, due, load.kg.units)
    }
  }
}

spec fn Session.suits_weather(self, exercise: Exercise) -> Bool {
  @weather is :calm or exercise.safe_in_rough_weather
}

spec fn Session.allows_kg(
  self,
  exercise: Exercise,
  kg: Kg,
  histories: Histories,
  now: Moment,
) -> Bool {
  key = key_of(exercise.name)
  may_follow(kg, @last_set_for(exercise, histories, now), exercise, @long_break, now)
    and (kg == 0 or histories.get(key)?.rules_out_bar != true)
    and if @lightest_failed.get(key) is some(failed) { kg <= failed }
}

pub spec fn is_equipped(set: Prescription, gym: Gym) -> Bool {
  match set.exercise.bar {
    none => set.loading is none
    some(kind) =>
      set.loading is some(load) and is_buildable(load, gym) and is_of_kind(load.bar, kind)
  }
}

// The set is from the first block that has something to do, unless time is short.
spec fn Session.is_in_turn(
  self,
  set: Prescription,
  histories: Histories,
  gym: Gym,
  now: Moment,
) -> Bool {
  set.slot < @slots.size
    and @exercise_for(@slots[set.slot], histories, gym, now) == set.exercise
    and if @deadline is none {
      every at in 0..set.slot { @exercise_for(@slots[at], histories, gym, now) is none }
    }
}

// A block's own exercise if that can be done, or else the first substitute that can.
spec fn Session.exercise_for(
  self,
  slot: Slot,
  histories: Histories,
  gym: Gym,
  now: Moment,
) -> Exercise? {
  if slot.done >= slot.sets { return none }
  if @can_do(slot.exercise, histories, gym, now) { return slot.exercise }
  at = try slot.substitutes.find_where(exercise => @can_do(exercise, histories, gym, now))
  slot.substitutes[at]
}

// Some load would keep the rules, if only an empty bar.
spec fn Session.can_do(
  self,
  exercise: Exercise,
  histories: Histories,
  gym: Gym,
  now: Moment,
) -> Bool {
  @suits_weather(exercise)
    and if exercise.bar is some(kind) {
      any bar in gym.bars {
        is_of_kind(bar, kind) and @allows_kg(exercise, bar.kg, histories, now)
      }
    }
}

// After the rest, there's no time for the block's `min_sets`, or for one more if it was started.
spec fn Session.is_out_of_time(
  self,
  slot: Slot,
  exercise: Exercise,
  histories: Histories,
  gym: Gym,
  now: Moment,
) -> Bool {
  opaque

  @deadline is some(deadline) and any target_reps: Reps {
    @is_target(target_reps, exercise, histories, gym, now)
      and (deadline - max(now, @rest_until)).seconds() < least_seconds(slot, exercise, target_reps)
  }
}

// Those sets, and the rests between them.
spec fn least_seconds(slot: Slot, exercise: Exercise, target_reps: Int) -> Int {
  sets = if slot.done > 0 { 1 } else { slot.min_sets }
  sets * (exercise.set_seconds + 3 * (target_reps - exercise.reps))
    + (sets - 1) * exercise.rest_seconds
}

// The session's copies are what the coach wrote for this workout.
pub spec fn Session.follows(self, program: Program, workout: Workout) -> Bool {
  @long_break == program.long_break
    and @workout == workout.name
    and @slots.size == workout.blocks.size
    and every at in 0..@slots.size { is_copy_of(@slots[at], workout.blocks[at], program) }
}

spec fn is_copy_of(slot: Slot, block: Block, program: Program) -> Bool {
  program.defines(block.exercise, slot.exercise)
    and slot.sets == block.sets
    and slot.min_sets == block.min_sets
    and slot.substitutes.size == slot.exercise.substitutes.size
    and every at in 0..slot.substitutes.size {
      program.defines(slot.exercise.substitutes[at], slot.substitutes[at])
    }
}

// Nothing has been done in it yet.
pub spec fn Session.is_new(self, now: Moment) -> Bool {
  @started_at == now
    and @rest_until == now
    and @lightest_failed.is_empty()
    and @on_the_bar is none
    and every slot in @slots { slot.done == 0 }
}

// It's the same visit to the same gym as `was`, with the same copies of what the coach wrote.
pub spec fn Session.continues(self, was: Session) -> Bool {
  @gym_id == was.gym_id
    and @started_at == was.started_at
    and @workout == was.workout
    and @long_break == was.long_break
    and @slots.size == was.slots.size
    and every at in 0..@slots.size {
      @slots[at] == Slot { ..was.slots[at], done: @slots[at].done }
    }
}

// The weather and the deadline are what the lifter has just said, or else those that are given.
pub spec fn Session.heeds(
  self,
  said: Conditions,
  weather: Weather,
  deadline: Moment?,
  now: Moment,
) -> Bool {
  @weather == (said.weather else weather) and match said.minutes {
    none => @deadline == deadline
    some(none) => @deadline is none
    some(some(minutes)) => @deadline == now + 1m * minutes
  }
}

// Since `was`, one set of `kg` was done. If it failed, it caps its exercise, and no cap is lifted.
pub spec fn Session.remembers(self, was: Session, exercise: Str, kg: Kg, failed: Bool) -> Bool {
  every key: Text {
    if failed and key == key_of(exercise) {
      @lightest_failed.get(key) == min(kg, was.lightest_failed.get(key) else kg)
    } else {
      @lightest_failed.get(key) == was.lightest_failed.get(key)
    }
  }
}

// Since `was`, `set` has been counted, its plates are on the bar, and its rest has begun.
pub spec fn Session.counts(
  self,
  was: Session,
  set: Prescription,
  failed: Bool,
  now: Moment,
) -> Bool {
  @on_the_bar == (set.loading else was.on_the_bar)
    and @rest_seconds == set.exercise.rest_seconds + (if failed { 60 } else { 0 })
    and @rest_until == now + 1s * @rest_seconds
    and @slots.size == was.slots.size
    and every at in 0..@slots.size {
      @slots[at].done == was.slots[at].done + if at == set.slot { 1 } else { 0 }
    }
}

// The harm: after a long break, nobody lifts more than the coach's percentage leaves, unless it's
// an empty bar that the coach said would do, and it's no heavier than their last set.
pub proof fn restarts_lower(
  session: Session,
  set: Prescription,
  histories: Histories,
  gym: Gym,
  now: Moment,
) {
  require session.allows(set, histories, gym, now)

  spec rule = session.long_break
  claim if session.last_set_for(set.exercise, histories, now) is some(last)
      and now - last.at >= 24h * rule.days
      and 100 * set.kg().units > (100 - rule.lower_by_percent) * last.kg.units {
    rule.stop_at_empty_bar
      and set.kg() <= last.kg
      and set.loading is some(load)
      and load.per_side.is_empty()
  }
}

// The harm: someone who has only done light sets, and none for a long break, restarts lower than
// the starting load, or than the last one's worth if that's more.
pub proof fn restarts_lower_after_light_sets(
  session: Session,
  set: Prescription,
  histories: Histories,
  gym: Gym,
  now: Moment,
) {
  require session.allows(set, histories, gym, now) and set.exercise.bar is not none

  spec rule = session.long_break
  spec history = history_of(set.exercise, histories)
  claim if history.stored_without_light is none
      and history.stored_with_light is some(light)
      and light.outcome is not :failed
      and now - light.at >= 24h * rule.days {
    most = (100 - rule.lower_by_percent) * max(set.exercise.start_kg, light.kg).units
    set.reason is not :first_time
      and 100 * set.due_kg.units <= most
      and (100 * set.kg().units <= most or rule.stop_at_empty_bar)
  }
}

// The harm: nobody is given more than they last failed, whether or not that set had a bar.
pub proof fn never_adds_to_a_failure(
  session: Session,
  set: Prescription,
  histories: Histories,
  gym: Gym,
  now: Moment,
) {
  require session.allows(set, histories, gym, now)
  claim if histories.get(key_of(set.exercise.name))?.last is some(last)
      and last.outcome is :failed {
    set.kg() <= last.kg
  }
}

// The harm: nobody is given more, or is due more, for having failed a set of their own. They had
// been given `earlier` in the session `was`, and since then they've failed `kg`.
pub proof fn own_failure_raises_nothing(
  was: Session,
  earlier: Prescription,
  histories_before: Histories,
  given_at: Moment,
  kg: Kg,
  effort: Effort,
  session: Session,
  set: Prescription,
  histories: Histories,
  gym: Gym,
  now: Moment,
) {
  require was.allows(earlier, histories_before, gym, given_at) and given_at <= now
  require session.allows(set, histories, gym, now) and set.exercise == earlier.exercise
  require session.long_break == was.long_break
    and session.remembers(was, set.exercise.name, kg, true)
  require history_of(set.exercise, histories)
    .has_own_set(history_of(set.exercise, histories_before), kg, effort, true, now)

  // `allows` says this too, but the prover needs to know that these calls return.
  require if set.exercise.bar is some(kind)
      and set.loading is some(load)
      and earlier.loading is some(had) {
    is_of_kind(load.bar, kind) and is_of_kind(had.bar, kind)
  }

  claim set.due_kg <= earlier.due_kg and set.kg() <= earlier.kg()

  exercise = set.exercise
  if exercise.bar is some(kind) and set.loading is some(load) and earlier.loading is some(had) {
    prove kg > 0
    (before, history) = (history_of(exercise, histories_before), history_of(exercise, histories))
    own_failure_lowers_both(before, history, kg, effort, exercise, was.long_break, given_at, now)
    prove set.due_kg <= earlier.due_kg
    no_back_off_is_rounded_up(session, set, histories, gym, now)
    rounding_limit = was.rounding_limit(exercise, histories_before, given_at)
    prove is_rounded_from(earlier.due_kg.units, rounding_limit, exercise, had.kg, gym)
    prove is_equipped(set, gym) and is_equipped(earlier, gym)
    rounding_less_down_is_no_heavier(
      load, set.due_kg, had, earlier.due_kg, rounding_limit, gym, kind,
    )
  }
}

// The harm: nobody is due less for having done light sets. `replayed` is the last set with a bar
// that they'd have without those, which may have earned less than the one that's kept. The second
// claim keeps that true once this set is done. Both give way to `or_starting_load`, if light sets
// are all they've done.
pub proof fn light_sets_cost_nothing(
  session: Session,
  set: Prescription,
  replayed: LastSet?,
  histories: Histories,
  gym: Gym,
  now: Moment,
) {
  require session.allows(set, histories, gym, now) and set.exercise.bar is not none
  require match (history_of(set.exercise, histories).stored_without_light, replayed) {
    (some(kept), some(own)) => own.goal_kg <= kept.goal_kg
      and kept == LastSet { ..own, goal_kg: kept.goal_kg }
    (none, none) => true
    else => false
  }

  spec floor = history_of(set.exercise, histories)
    .or_starting_load(replayed, set.exercise, session.long_break, now)
  claim set.due_kg.units >= session.due_after(floor, set.exercise, now)
  claim set.is_light() or set.goal_kg.units >= session.goal_after(floor, set.exercise, now)
}

// The harm: however many repetitions are reported, a light set isn't worth more than was due.
pub proof fn worth_is_at_most_due(
  session: Session,
  set: Prescription,
  reps: RepsDone,
  worth: Int,
  histories: Histories,
  gym: Gym,
  now: Moment,
) {
  require session.allows(set, histories, gym, now) and set.is_light()
  require is_worth(worth, set.exercise, set.kg(), min(reps, set.target_reps()))
  claim worth <= set.due_kg.units
}

// Without `round_to_nearest`, the load is the heaviest that can be built up to what's due, or the
// lightest bar if that's over it.
pub proof fn rounds_down_unless_asked(
  session: Session,
  set: Prescription,
  histories: Histories,
  gym: Gym,
  now: Moment,
) {
  require session.allows(set, histories, gym, now) and not set.exercise.round_to_nearest
  claim if set.exercise.bar is some(kind) { is_rounded_down(set.kg(), set.due_kg, gym, kind) }
}

// The harm: nobody who has failed, or is told to back off, has the load rounded back up.
pub proof fn no_back_off_is_rounded_up(
  session: Session,
  set: Prescription,
  histories: Histories,
  gym: Gym,
  now: Moment,
) {
  require session.allows(set, histories, gym, now)
  require set.reason is :back_off
    or session.last_set_for(set.exercise, histories, now)?.outcome == :failed
  claim if set.exercise.bar is some(kind) { is_rounded_down(set.kg(), set.due_kg, gym, kind) }
}

// The harm: nobody whose latest set with a bar took more effort than is asked for has the next one
// rounded up, whichever history they follow.
pub proof fn too_hard_a_set_stops_rounding_up(
  session: Session,
  set: Prescription,
  histories: Histories,
  gym: Gym,
  now: Moment,
) {
  require session.allows(set, histories, gym, now)
  require history_of(set.exercise, histories).last_effort is some(effort)
    and effort > set.exercise.effort
  claim if set.exercise.bar is some(kind) { is_rounded_down(set.kg(), set.due_kg, gym, kind) }
}

spec fn is_rounded_down(kg: Kg, due_kg: Kg, gym: Gym, kind: Str) -> Bool {
  is_closest(kg, gym, kind, due_kg.units)
    and (kg <= due_kg or every bar in gym.bars { not is_of_kind(bar, kind) or bar.kg >= kg })
}

// The harm: nobody is left further from what's due than rounding down would leave them.
pub proof fn is_never_further_than_rounding_down(
  session: Session,
  set: Prescription,
  down: Loading,
  histories: Histories,
  gym: Gym,
  now: Moment,
) {
  require session.allows(set, histories, gym, now) and is_buildable(down, gym)
  require set.exercise.bar is some(kind)
    and set.loading is some(load)
    and is_of_kind(load.bar, kind)
    and is_of_kind(down.bar, kind)
    and is_rounded_down(down.kg, set.due_kg, gym, kind)
  claim (set.kg().units - set.due_kg.units).abs() <= (down.kg.units - set.due_kg.units).abs()

  rounding_limit = session.rounding_limit(set.exercise, histories, now)
  prove is_rounded_from(set.due_kg.units, rounding_limit, set.exercise, set.kg(), gym)
  prove is_equipped(set, gym)
  if set.exercise.bar is some(kind) and set.loading is some(load) {
    nearest_is_no_further(load, down, set.due_kg, rounding_limit, gym, kind)
  }
}

// The harm: nobody is asked for extra repetitions of more than was due.
pub proof fn rounding_up_adds_no_reps(
  session: Session,
  set: Prescription,
  histories: Histories,
  gym: Gym,
  now: Moment,
) {
  require session.allows(set, histories, gym, now) and set.kg() > set.due_kg
  claim set.target_reps() == set.exercise.reps and not set.is_light()
}
