// One visit to a gym: what's left of the workout, and which set comes next.
import json { Json }
import ./gym { Gym }
import ./loading { Loading, is_buildable, is_of_kind }
import ./program { Exercise, LongBreak, Program, SetCount, Workout }
import ./progression { LastSet, Outcome, Reason, Target, may_follow }
import ./values { Kg, Name, key_of }

// Each exercise's last set in any gym and any program, by `key_of` its name.
pub type LastSets = Map<Text, LastSet>

// A block of the workout. It has a copy of the exercise, so the coach's edits wait for the next
// session.
pub data Slot { exercise: Exercise, sets: SetCount, min_sets: SetCount, done: Size = 0 }

// A set that the lifter has been told to do. One that uses body weight has no `loading`.
pub data Prescription {
  slot: Size,
  exercise: Exercise,
  loading: Loading?,
  goal_kg: Kg,
  reason: Reason,
}

pub fn Prescription.kg(self) -> Kg { @loading?.kg else 0 }

pub type Shortfall = no_equipment
pub Shortfall is Json

// What's left of a slot. If that's fewer sets than the coach wrote, `cut_for` says why.
pub data Planned { exercise: Name, sets_left: Size, cut_for: Shortfall? = none }

pub data Session {
  gym_id: Text,
  workout: Name,
  long_break: LongBreak,
  slots: List<Slot>,
  started_at: Moment,
  rest_until: Moment,
  rest_seconds: Size = 0,
  lightest_failed: Map<Text, Kg> = Map(),  // by `key_of` the exercise's name
  on_the_bar: Loading? = none,             // as of the last set that was reported
  plan: List<Planned> = [],
  next: Prescription? = none,
}

const extra_rest_after_failure = 60

pub fn Session.new(program: Program, workout: Workout, gym_id: Str, now: Moment) -> Session {
  slots = workout.blocks.map(block => Slot {
    exercise: program.exercise(block.exercise),
    sets: block.sets,
    min_sets: block.min_sets,
  })

  Session {
    gym_id,
    workout: workout.name,
    long_break: program.long_break,
    slots,
    started_at: now,
    rest_until: now,
  }
}

// The rules of NOTES.md, as far as they're about which set comes next.
pub spec fn Session.allows(
  self,
  set: Prescription,
  last_sets: LastSets,
  gym: Gym,
  now: Moment,
) -> Bool {
  @allows_kg(set.exercise, set.kg(), last_sets, now) and is_equipped(set, gym)
}

spec fn Session.allows_kg(
  self,
  exercise: Exercise,
  kg: Kg,
  last_sets: LastSets,
  now: Moment,
) -> Bool {
  key = key_of(exercise.name)
  may_follow(kg, last_sets.get(key), exercise, @long_break, now)
    and if @lightest_failed.get(key) is some(failed) { kg <= failed }
}

pub spec fn is_equipped(set: Prescription, gym: Gym) -> Bool {
  match set.exercise.bar {
    none => set.loading is none
    some(kind) =>
      set.loading is some(load) and is_buildable(load, gym) and is_of_kind(load.bar, kind)
  }
}

// An exercise that can be done now, with the most that its next set should weigh.
data Choice { exercise: Exercise, limit_kg: Kg, target: Target }

// Works out the rest of the session again, and its next set.
pub fn Session.replan(edit self, last_sets: LastSets, gym: Gym, now: Moment) {
  claim if @next is some(set) { @allows(set, last_sets, gym, now) }
  claim identical(self, Session { ..old self, plan: @plan, next: @next })

  choices = @slots.map(slot => @choice_of(slot.exercise, last_sets, gym, now))
  @plan = List.filled_by(@slots.size, at => planned(@slots[at], choices[at]))
  @next = none
  at = @plan.find_where(line => line.sets_left > 0) else return
  choice = choices[at] else panic("a slot with no exercise has no sets")
  @next = prescribe(at, choice, gym)
}

fn Session.choice_of(
  self,
  exercise: Exercise,
  last_sets: LastSets,
  gym: Gym,
  now: Moment,
) -> Choice? {
  claim if result is some(choice) { @allows_kg(choice.exercise, choice.limit_kg, last_sets, now) }

  key = key_of(exercise.name)
  var target = progression.target_after(last_sets.get(key), exercise, @long_break, now)
  if @lightest_failed.get(key) is some(failed) { target = target.capped_at(failed) }
  kind = exercise.bar else return Choice { exercise, limit_kg: 0, target }
  lightest = try gym.bars.filter(bar => is_of_kind(bar, kind)).min_by(bar => bar.kg)
  if lightest.kg > target.ceiling_kg { return none }
  Choice { exercise, limit_kg: max(target.aim_kg, lightest.kg), target }
}

fn planned(slot: Slot, choice: Choice?) -> Planned {
  sets_left = slot.sets - slot.done
  if sets_left == 0 { return Planned { exercise: slot.exercise.name, sets_left } }
  chosen = choice
    else return Planned { exercise: slot.exercise.name, sets_left: 0, cut_for: :no_equipment }
  Planned { exercise: chosen.exercise.name, sets_left }
}

fn prescribe(slot: Size, choice: Choice, gym: Gym) -> Prescription {
  claim is_equipped(result, gym) and result.kg() <= choice.limit_kg
  claim result.exercise == choice.exercise

  Choice { exercise, limit_kg, target } = choice
  load = exercise.bar.map(
    kind => loading.heaviest(gym, kind, limit_kg) else panic("the lightest bar is within the limit")
  )
  Prescription { slot, exercise, loading: load, goal_kg: target.goal_kg, reason: target.reason }
}

// Counts a prescribed set as done, and starts the rest that follows it.
pub fn Session.complete(edit self, set: Prescription, outcome: Outcome, now: Moment) {
  @slots[set.slot].done += 1
  if set.loading is not none { @on_the_bar = set.loading }
  @rest_seconds = set.exercise.rest_seconds
  if outcome is :failed {
    @note_failure(key_of(set.exercise.name), set.kg())
    @rest_seconds += extra_rest_after_failure
  }

  @rest_until = now + 1s * @rest_seconds
}

pub fn Session.note_failure(edit self, key: Str, kg: Kg) {
  @lightest_failed[key] = min(kg, @lightest_failed.get(key) else kg)
}
