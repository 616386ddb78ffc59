// What the claims ask of a session's next set. None of this runs.
part of session

// The next set keeps the rules and is in turn, and there is one unless no block can go on.
pub spec fn Session.is_planned(self, histories: Histories, gym: Gym, now: Moment) -> Bool {
  opaque

  match @next {
    some(set) => @allows(set, histories, gym, now) and @is_in_turn(set, histories, gym, now)
    none => every slot in @slots {
      if @exercise_for(slot, histories, gym, now) is some(exercise) {
        @is_out_of_time(slot, exercise, histories, gym, now)
      }
    }
  }
}

// The rules of NOTES.md, as far as they're about which set comes next.
pub spec fn Session.allows(
  self,
  set: Prescription,
  histories: Histories,
  gym: Gym,
  now: Moment,
) -> Bool {
  opaque

  @allows_kg(set.exercise, set.kg(), histories, now)
    and @suits_weather(set.exercise)
    and is_equipped(set, gym)
    and set.due_kg.units == @due(set.exercise, histories, now)
    and is_rounded_from(
      set.due_kg.units,
      @rounding_limit(set.exercise, histories, now),
      set.exercise,
      set.kg(),
      gym,
    )
    and set.target_reps() == @target_for(set.exercise, set.kg(), histories, now)
    and set.goal_kg.units == @goal(set.exercise, set.target_reps(), histories, now)
    and @is_true_reason(set.reason, set.exercise, histories, now)
}

spec fn history_of(exercise: Exercise, histories: Histories) -> History {
  histories.get(key_of(exercise.name)) else History()
}

// The set that this exercise's load and reason follow from. With a bar, it's one above 0 kg, from
// the history that's due more. A tie goes to the one that counts light sets.
spec fn Session.last_set_for(
  self,
  exercise: Exercise,
  histories: Histories,
  now: Moment,
) -> LastSet? {
  history = history_of(exercise, histories)
  if exercise.bar is none { return history.last }
  with_light = history.stored_with_light else history.stored_without_light
  without_light = history.last_without_light(exercise, @long_break, now)
  if @due_after(without_light, exercise, now) > @due_after(with_light, exercise, now) {
    without_light
  } else {
    with_light
  }
}

// A reason that names a direction is right about how what's due compares with the last set.
spec fn Session.is_true_reason(
  self,
  reason: Reason,
  exercise: Exercise,
  histories: Histories,
  now: Moment,
) -> Bool {
  last = @last_set_for(exercise, histories, now) else return reason is :first_time
  due = @due(exercise, histories, now)
  match reason {
    :first_time => false
    :step_up => due > last.kg.units
    :same_load => due == last.kg.units
    :back_off => due < last.kg.units
    :long_break => due <= last.kg.units
  }
}

// The load that's due.
spec fn Session.due(self, exercise: Exercise, histories: Histories, now: Moment) -> Int {
  if exercise.bar is none { return 0 }
  @due_after(@last_set_for(exercise, histories, now), exercise, now)
}

// What the coach's numbers call for, but no more than was failed earlier in this session.
spec fn Session.due_after(self, last: LastSet?, exercise: Exercise, now: Moment) -> Int {
  usual = due_after(last, exercise, @long_break, now)
  if @lightest_failed.get(key_of(exercise.name)) is some(failed) {
    min(usual, failed.units)
  } else {
    usual
  }
}

// The same, for the goal that a set carries on to the next.
spec fn Session.goal_after(self, last: LastSet?, exercise: Exercise, now: Moment) -> Int {
  usual = goal_after(last, exercise, @long_break, now)
  if @lightest_failed.get(key_of(exercise.name)) is some(failed) {
    min(usual, failed.units)
  } else {
    usual
  }
}

// A set that will be in the history without light sets carries that one's goal, if it's more.
spec fn Session.goal(
  self,
  exercise: Exercise,
  target_reps: Int,
  histories: Histories,
  now: Moment,
) -> Int {
  followed = @goal_after(@last_set_for(exercise, histories, now), exercise, now)
  if exercise.bar is none or target_reps > exercise.reps { return followed }
  without_light = history_of(exercise, histories).last_without_light(exercise, @long_break, now)
  max(followed, @goal_after(without_light, exercise, now))
}

// The most that the load may be rounded to. Without `round_to_nearest`, or after a set that took
// more effort than is asked for, that's what is due.
spec fn Session.rounding_limit(self, exercise: Exercise, histories: Histories, now: Moment) -> Int {
  claim result >= @due(exercise, histories, now)

  if exercise.bar is none
      or not exercise.round_to_nearest
      or (history_of(exercise, histories).last_effort is some(effort)
        and effort > exercise.effort) {
    return @due(exercise, histories, now)
  }

  usual = rounding_limit_after(@last_set_for(exercise, histories, now), exercise, @long_break, now)
  if @lightest_failed.get(key_of(exercise.name)) is some(failed) {
    min(usual, failed.units)
  } else {
    usual
  }
}

// The repetitions to try for, if the set's load is `kg`.
spec fn Session.target_for(
  self,
  exercise: Exercise,
  kg: Kg,
  histories: Histories,
  now: Moment,
) -> Int {
  if exercise.bar is none {
    target_without_bar(exercise, history_of(exercise, histories).last_body_weight, @long_break, now)
  } else {
    target_with_bar(exercise, @due(exercise, histories, now), kg.units)
  }
}

// If the exercise has a bar, `kg` is what this gym makes of `due`.
pub spec fn is_rounded_from(
  due: Int,
  rounding_limit: Int,
  exercise: Exercise,
  kg: Kg,
  gym: Gym,
) -> Bool {
  opaque

  kind = exercise.bar else return true
  is_rounded(kg, gym, kind, due, rounding_limit)
}

// The load is the nearest to `due` that can be built up to `rounding_limit`, or the lightest bar if
// that's over it.
spec fn is_rounded(kg: Kg, gym: Gym, kind: Str, due: Int, rounding_limit: Int) -> Bool {
  opaque

  is_nearest(kg, gym, kind, due, rounding_limit)
    and (kg.units <= rounding_limit
      or every bar in gym.bars { not is_of_kind(bar, kind) or bar.kg >= kg })
}

// The load is the heaviest that can be built up to `due_kg`, or the lightest bar if that's over it.
spec fn is_rounded_down(kg: Kg, due_kg: Kg, gym: Gym, kind: Str) -> Bool {
  is_closest(kg, gym, kind, due_kg.units)
    and (kg <= due_kg or every bar in gym.bars { not is_of_kind(bar, kind) or bar.kg >= kg })
}

// The exercise's next set in this gym would have that target.
spec fn Session.is_target(
  self,
  target_reps: Int,
  exercise: Exercise,
  histories: Histories,
  gym: Gym,
  now: Moment,
) -> Bool {
  opaque

  if exercise.bar is none {
    target_reps == @target_for(exercise, 0, histories, now)
  } else {
    (due, rounding_limit) =
      (@due(exercise, histories, now), @rounding_limit(exercise, histories, now))
    makes_up_for_plates(target_reps, exercise, due, rounding_limit, gym)
  }
}

// That's the target for the load that this gym makes of `due`.
spec fn makes_up_for_plates(
  target_reps: Int,
  exercise: Exercise,
  due: Int,
  rounding_limit: Int,
  gym: Gym,
) -> Bool {
  kind = exercise.bar else return true
  every load: Loading {
    if is_buildable(load, gym)
        and is_of_kind(load.bar, kind)
        and is_rounded_from(due, rounding_limit, exercise, load.kg, gym) {
      target_reps == target_with_bar(exercise, due, load.kg.units)
    }
  }
}

// Rule 5.
spec fn Session.suits_weather(self, exercise: Exercise) -> Bool {
  @weather is :calm or exercise.safe_in_rough_weather
}

// Rules 2, 3 and 4.
spec fn Session.allows_kg(
  self,
  exercise: Exercise,
  kg: Kg,
  histories: Histories,
  now: Moment,
) -> Bool {
  key = key_of(exercise.name)
  may_follow(kg, @last_set_for(exercise, histories, now), exercise, @long_break, now)
    and (kg == 0 or histories.get(key)?.rules_out_bar != true)
    and if @lightest_failed.get(key) is some(failed) { kg <= failed }
}

// Rule 1.
pub spec fn is_equipped(set: Prescription, gym: Gym) -> Bool {
  match set.exercise.bar {
    none => set.loading is none
    some(kind) =>
      set.loading is some(load) and is_buildable(load, gym) and is_of_kind(load.bar, kind)
  }
}

// The set is from the first block that has something to do, unless time is short.
spec fn Session.is_in_turn(
  self,
  set: Prescription,
  histories: Histories,
  gym: Gym,
  now: Moment,
) -> Bool {
  set.slot < @slots.size
    and @exercise_for(@slots[set.slot], histories, gym, now) == set.exercise
    and if @deadline is none {
      every at in 0..set.slot { @exercise_for(@slots[at], histories, gym, now) is none }
    }
}

// A block's own exercise if that can be done, or else the first substitute that can.
spec fn Session.exercise_for(
  self,
  slot: Slot,
  histories: Histories,
  gym: Gym,
  now: Moment,
) -> Exercise? {
  if slot.done >= slot.sets { return none }
  if @can_do(slot.exercise, histories, gym, now) { return slot.exercise }
  at = try slot.substitutes.find_where(exercise => @can_do(exercise, histories, gym, now))
  slot.substitutes[at]
}

// Some load would keep the rules, if only an empty bar.
spec fn Session.can_do(
  self,
  exercise: Exercise,
  histories: Histories,
  gym: Gym,
  now: Moment,
) -> Bool {
  @suits_weather(exercise)
    and if exercise.bar is some(kind) {
      any bar in gym.bars {
        is_of_kind(bar, kind) and @allows_kg(exercise, bar.kg, histories, now)
      }
    }
}

// After the rest, there's no time for the block's `min_sets`, or for one more if it was started.
spec fn Session.is_out_of_time(
  self,
  slot: Slot,
  exercise: Exercise,
  histories: Histories,
  gym: Gym,
  now: Moment,
) -> Bool {
  opaque

  @deadline is some(deadline) and any target_reps: Reps {
    @is_target(target_reps, exercise, histories, gym, now)
      and (deadline - max(now, @rest_until)).seconds() < least_seconds(slot, exercise, target_reps)
  }
}

// Those sets, and the rests between them.
spec fn least_seconds(slot: Slot, exercise: Exercise, target_reps: Int) -> Int {
  sets = if slot.done > 0 { 1 } else { slot.min_sets }
  sets * (exercise.set_seconds + 3 * (target_reps - exercise.reps))
    + (sets - 1) * exercise.rest_seconds
}
