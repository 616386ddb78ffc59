// What the claims ask of a session as it starts and changes. None of this runs.
part of session

// The session's copies are what the coach wrote for this workout.
pub spec fn Session.follows(self, program: Program, workout: Workout) -> Bool {
  @long_break == program.long_break
    and @workout == workout.name
    and @slots.size == workout.blocks.size
    and every at in 0..@slots.size { is_copy_of(@slots[at], workout.blocks[at], program) }
}

spec fn is_copy_of(slot: Slot, block: Block, program: Program) -> Bool {
  program.defines(block.exercise, slot.exercise)
    and slot.sets == block.sets
    and slot.min_sets == block.min_sets
    and slot.substitutes.size == slot.exercise.substitutes.size
    and every at in 0..slot.substitutes.size {
      program.defines(slot.exercise.substitutes[at], slot.substitutes[at])
    }
}

// Nothing has been done in it yet.
pub spec fn Session.is_new(self, now: Moment) -> Bool {
  @started_at == now
    and @rest_until == now
    and @lightest_failed.is_empty()
    and @on_the_bar is none
    and every slot in @slots { slot.done == 0 }
}

// It's the same visit to the same gym as `was`, with the same copies of what the coach wrote.
pub spec fn Session.continues(self, was: Session) -> Bool {
  @gym_id == was.gym_id
    and @started_at == was.started_at
    and @workout == was.workout
    and @long_break == was.long_break
    and @slots.size == was.slots.size
    and every at in 0..@slots.size {
      @slots[at] == Slot { ..was.slots[at], done: @slots[at].done }
    }
}

// The weather and the deadline are what the lifter has just said, or else those that are given.
pub spec fn Session.heeds(
  self,
  said: Conditions,
  weather: Weather,
  deadline: Moment?,
  now: Moment,
) -> Bool {
  @weather == (said.weather else weather) and match said.minutes {
    none => @deadline == deadline
    some(none) => @deadline is none
    some(some(minutes)) => @deadline == now + 1m * minutes
  }
}

// Since `was`, one set of `kg` was done. If it failed, it caps its exercise, and no cap is lifted.
pub spec fn Session.remembers(self, was: Session, exercise: Str, kg: Kg, failed: Bool) -> Bool {
  every key: Text {
    if failed and key == key_of(exercise) {
      @lightest_failed.get(key) == min(kg, was.lightest_failed.get(key) else kg)
    } else {
      @lightest_failed.get(key) == was.lightest_failed.get(key)
    }
  }
}

// Since `was`, `set` has been counted, its plates are on the bar, and its rest has begun.
pub spec fn Session.counts(
  self,
  was: Session,
  set: Prescription,
  failed: Bool,
  now: Moment,
) -> Bool {
  @on_the_bar == (set.loading else was.on_the_bar)
    and @rest_seconds == set.exercise.rest_seconds + (if failed { 60 } else { 0 })
    and @rest_until == now + 1s * @rest_seconds
    and @slots.size == was.slots.size
    and every at in 0..@slots.size {
      @slots[at].done == was.slots[at].done + if at == set.slot { 1 } else { 0 }
    }
}
