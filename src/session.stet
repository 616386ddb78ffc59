// One visit to a gym: what's left of the workout, and which set comes next.
part session_rules, proofs/session

import json { Json }
import ./gym { Gym }
import ./history { History, own_failure_lowers_both }
import ./loading { Loading, is_buildable, is_closest, is_nearest, is_of_kind }
import ./prescription { Prescription }
import ./program { Block, Effort, Exercise, LongBreak, Program, Reps, SetCount, Workout }
import ./progression {
  LastSet, Outcome, Reason, RepsDone, NextLoad, due_after, goal_after, rounding_limit_after,
  may_follow,
}
import ./repetitions { is_worth, target_with_bar, target_without_bar }
import ./trimming { Want }
import ./values { Kg, Name, key_of }

// Each exercise's history, across all gyms and programs, by `key_of` its name.
pub type Histories = Map<Text, History>

// A block of the workout. It has copies of its exercises, so the coach's edits wait for the next
// session.
pub data Slot {
  exercise: Exercise,
  substitutes: List<Exercise>,
  sets: SetCount,
  min_sets: SetCount,
  done: Size = 0,
}

pub type Weather = calm | rough

// Why an exercise can't be done now.
pub type Obstacle = rough_weather | no_bar | bar_too_heavy

// What's left of a slot. One that has an obstacle and no substitute is left out.
pub data Planned is Json {
  exercise: Name,
  sets_done: Size = 0,
  sets_left: Size = 0,
  sets_trimmed: Size = 0,  // for lack of time
  obstacle: Obstacle? = none,
  substitute: Name? = none,
}

pub data Session {
  gym_id: Text,
  workout: Name,
  long_break: LongBreak,
  slots: List<Slot>,
  started_at: Moment,
  weather: Weather = :calm,
  deadline: Moment? = none,
  rest_until: Moment,
  rest_seconds: Size = 0,
  lightest_failed: Map<Text, Kg> = Map(),  // by `key_of` the exercise's name
  on_the_bar: Loading? = none,             // as of the last set that was reported
  plan: List<Planned> = [],
  next: Prescription? = none,
}

const extra_rest_after_failure = 60
const seconds_per_rep = 3  // for each that a target is above the coach's `reps`

pub fn Session.new(program: Program, workout: Workout, gym_id: Str, now: Moment) -> Session {
  claim result.follows(program, workout) and result.is_new(now) and result.gym_id == gym_id
  claim result.weather is :calm and result.deadline is none

  Session {
    gym_id,
    workout: workout.name,
    long_break: program.long_break,
    slots: workout.blocks.map(block => slot_for(block, program)),
    started_at: now,
    rest_until: now,
  }
}

fn slot_for(block: Block, program: Program) -> Slot {
  claim is_copy_of(result, block, program) and result.done == 0

  exercise = program.exercise(block.exercise)
  substitutes = exercise.substitutes.map(name => program.exercise(name))
  Slot { exercise, substitutes, sets: block.sets, min_sets: block.min_sets }
}

pub type Minutes = Int where 0 <= it <= 720

// What a lifter may say as a session starts, or at any point in it. What's left out stays as it
// was.
pub data Conditions is Json {
  weather: Weather? = none,
  minutes: Minutes?? = none,  // The time that they have from now. A null lifts the limit.
}

pub fn Session.set_conditions(edit self, conditions: Conditions, now: Moment) {
  if conditions.minutes is some(limit) { @deadline = limit.map(minutes => now + 1m * minutes) }
  if conditions.weather is some(weather) { @weather = weather }
}

// An exercise that can be done now, with what its next set should weigh.
data Choice {
  exercise: Exercise,
  due_kg: Kg,
  rounding_limit_kg: Kg,  // The most that it may be rounded up to, unless every bar is heavier.
  target_reps: Reps,
  goal_kg: Kg,
  reason: Reason,
} where due_kg <= rounding_limit_kg and target_reps >= exercise.reps

type Prospect = possible(Choice) | blocked(Obstacle)

spec fn Session.is_right_choice(
  self,
  choice: Choice,
  histories: Histories,
  gym: Gym,
  now: Moment,
) -> Bool {
  @can_do(choice.exercise, histories, gym, now)
    and @allows_kg(choice.exercise, choice.rounding_limit_kg, histories, now)
    and choice.due_kg.units == @due(choice.exercise, histories, now)
    and choice.rounding_limit_kg.units == @rounding_limit(choice.exercise, histories, now)
    and choice.goal_kg.units == @goal(choice.exercise, choice.target_reps, histories, now)
    and @is_target(choice.target_reps, choice.exercise, histories, gym, now)
    and @is_true_reason(choice.reason, choice.exercise, histories, now)
}

// How a slot can be done now. If its own exercise has an `obstacle`, the choice is a substitute.
data Pick { choice: Choice?, obstacle: Obstacle? }

// Works out the rest of the session again, and its next set.
pub fn Session.replan(edit self, histories: Histories, gym: Gym, now: Moment) {
  claim @is_planned(histories, gym, now)
  claim identical(self, Session { ..old self, plan: @plan, next: @next })

  picks = @slots.map(slot => @pick(slot, histories, gym, now))
  @plan = List.filled_by(@slots.size, at => planned(@slots[at], picks[at]))
  if @deadline is some(deadline) {
    trim(edit @plan, @slots, picks, deadline - max(now, @rest_until))
  }

  @next = none
  prove every i, slot in @slots {
    if slot.done < slot.sets {
      picks[i].choice?.exercise == @exercise_for(slot, histories, gym, now)
    }
  }

  at = @plan.find_where(line => line.sets_left > 0) else {
    prove every i, slot in @slots {
      if slot.done < slot.sets and picks[i].choice is some(choice) {
        @is_out_of_time(slot, choice.exercise, histories, gym, now)
      }
    } by {
      if picks[i].choice is some(choice) { is_timed(self, slot, choice, histories, gym, now) }
    }

    return
  }

  choice = picks[at].choice else panic("a slot with no exercise has no sets")
  @next = prescribe(at, choice, gym)
  prove @next is some(set) and @is_in_turn(set, histories, gym, now)
  prove @is_right_choice(choice, histories, gym, now)
  prove if @next is some(set) { @allows(set, histories, gym, now) } by {
    if @next is some(set) { is_allowed(self, choice, set, histories, gym, now) }
  }
}

fn Session.pick(self, slot: Slot, histories: Histories, gym: Gym, now: Moment) -> Pick {
  claim if result.choice is some(choice) { @is_right_choice(choice, histories, gym, now) }
  claim if slot.done < slot.sets {
    result.choice?.exercise == @exercise_for(slot, histories, gym, now)
  }

  obstacle = match @prospect(slot.exercise, histories, gym, now) {
    :possible(choice) => return Pick { choice, obstacle: none }
    :blocked(why) => why
  }

  for at, substitute in slot.substitutes {
    invariant every i in 0..at { not @can_do(slot.substitutes[i], histories, gym, now) }

    if @prospect(substitute, histories, gym, now) is :possible(choice) {
      return Pick { choice, obstacle }
    }
  }

  Pick { choice: none, obstacle }
}

fn Session.prospect(
  self,
  exercise: Exercise,
  histories: Histories,
  gym: Gym,
  now: Moment,
) -> Prospect {
  claim (result is :possible(_)) == @can_do(exercise, histories, gym, now)
  claim if result is :possible(choice) {
    choice.exercise == exercise and @is_right_choice(choice, histories, gym, now)
  }

  if @weather is :rough and not exercise.safe_in_rough_weather { return :blocked(:rough_weather) }
  history = histories.get(key_of(exercise.name)) else History()
  kind = exercise.bar else return :possible(@choice_without_bar(exercise, history, now))
  empty_bar = loading.lightest(gym, kind) else return :blocked(:no_bar)
  followed = @choose_history(exercise, history, now)
  if history.rules_out_bar or empty_bar.kg > followed.load.allowed_kg {
    return :blocked(:bar_too_heavy)
  }

  :possible(@choice_with_bar(exercise, followed, history.last_effort, gym, kind, now))
}

// The history that a set with a bar follows: its last set, and what comes after that.
data Followed { last: LastSet?, load: NextLoad, goal_without_light_kg: Kg }

// It's the one that's due more, and a tie goes to the one with light sets.
fn Session.choose_history(self, exercise: Exercise, history: History, now: Moment) -> Followed {
  last_with_light = history.last_with_light()
  last_without_light = history.last_without_light(exercise, @long_break, now)
  with_light = @load_after(last_with_light, exercise, now)
  without_light = @load_after(last_without_light, exercise, now)
  goal_without_light_kg = without_light.goal_kg
  if with_light.due_kg >= without_light.due_kg {
    Followed { last: last_with_light, load: with_light, goal_without_light_kg }
  } else {
    Followed { last: last_without_light, load: without_light, goal_without_light_kg }
  }
}

// A set that isn't light joins the history without light sets, so it keeps what that has earned.
fn Followed.goal_kg(self, is_light: Bool) -> Kg {
  if is_light { @load.goal_kg } else { max(@load.goal_kg, @goal_without_light_kg) }
}

fn Session.choice_with_bar(
  self,
  exercise: Exercise,
  followed: Followed,
  last_effort: Effort?,
  gym: Gym,
  kind: Str,
  now: Moment,
) -> Choice {
  NextLoad { due_kg, allowed_kg, .. } = followed.load
  may_round_up = progression.may_round_up(followed.last, last_effort, exercise, @long_break, now)
  rounding_limit_kg = if may_round_up { allowed_kg } else { due_kg }
  target_reps = choose_target(gym, kind, exercise, due_kg, rounding_limit_kg)
  Choice {
    exercise,
    due_kg,
    rounding_limit_kg,
    target_reps,
    goal_kg: followed.goal_kg(is_light: target_reps > exercise.reps),
    reason: progression.reason_for(due_kg, followed.last, @long_break, now),
  }
}

fn Session.choice_without_bar(self, exercise: Exercise, history: History, now: Moment) -> Choice {
  Choice {
    exercise,
    due_kg: 0,
    rounding_limit_kg: 0,
    target_reps: repetitions.choose_without_bar(
      exercise, history.last_body_weight, @long_break, now,
    ),
    goal_kg: @load_after(history.last, exercise, now).goal_kg,
    reason: progression.reason_for(0, history.last, @long_break, now),
  }
}

// What follows from `last`, but no more than was failed earlier in this session.
fn Session.load_after(self, last: LastSet?, exercise: Exercise, now: Moment) -> NextLoad {
  usual = progression.load_after(last, exercise, @long_break, now)
  if @lightest_failed.get(key_of(exercise.name)) is some(failed) {
    usual.capped_at(failed)
  } else {
    usual
  }
}

// The target that makes up for this gym's plates. Searching those is most of a plan's work, so
// it's only done here if the coach allows more repetitions.
fn choose_target(
  gym: Gym,
  kind: Str,
  exercise: Exercise,
  due_kg: Kg,
  rounding_limit_kg: Kg,
) -> Reps {
  require due_kg <= rounding_limit_kg
  claim if exercise.bar == kind {
    makes_up_for_plates(result, exercise, due_kg.units, rounding_limit_kg.units, gym)
  }

  if exercise.max_reps is none { return exercise.reps }
  load = rounded(gym, kind, due_kg, rounding_limit_kg)
  repetitions.choose_with_bar(exercise, due_kg, load.kg)
}

fn planned(slot: Slot, pick: Pick) -> Planned {
  line = Planned { exercise: slot.exercise.name, sets_done: slot.done }
  if slot.done == slot.sets { return line }
  Planned {
    ..line,
    sets_left: if pick.choice is none { 0 } else { slot.sets - slot.done },
    obstacle: pick.obstacle,
    substitute: if pick.obstacle is none { none } else { pick.choice?.exercise.name },
  }
}

// Cuts the plan down to the time that's left once the lifter has rested.
fn trim(edit plan: List<Planned>, slots: [Slot], picks: [Pick], time_left: Duration) {
  proved require plan.size == slots.size and picks.size == slots.size
  claim plan.size == slots.size
  claim every at in 0..plan.size { plan[at].sets_left <= (old plan)[at].sets_left }
  claim if every line in plan { line.sets_left == 0 } {
    every at in 0..plan.size {
      if (old plan)[at].sets_left > 0 and picks[at].choice is some(choice) {
        time_left.seconds() < least_seconds(slots[at], choice.exercise, choice.target_reps)
      }
    }
  }

  var wants = List<Want>()
  for at, slot in slots {
    invariant every i in 0..at {
      wants[i].sets == plan[i].sets_left
        and if picks[i].choice is some(choice) {
          trimming.first_step(wants[i])
            <= least_seconds(slots[i], choice.exercise, choice.target_reps)
        }
    }

    exercise = picks[at].choice?.exercise else slot.exercise
    target_reps = picks[at].choice?.target_reps else exercise.reps
    sets = plan[at].sets_left
    wants.push(Want {
      sets,
      least: (slot.min_sets - slot.done).clamp(0, sets),
      set_seconds: exercise.set_seconds + seconds_per_rep * (target_reps - exercise.reps),
      rest_seconds: exercise.rest_seconds,
      is_started: slot.done > 0,
    })
  }

  for at, grant in trimming.fit(wants, max(time_left, 0s).seconds()) {
    plan[at].sets_left = grant.sets
    plan[at].sets_trimmed = grant.want.sets - grant.sets
  }
}

fn prescribe(slot: Size, choice: Choice, gym: Gym) -> Prescription {
  claim result.slot == slot and is_made_from(result, choice, gym)

  Choice { exercise, due_kg, rounding_limit_kg, target_reps, goal_kg, reason } = choice
  load = exercise.bar.map(kind => rounded(gym, kind, due_kg, rounding_limit_kg))
  extra_reps = target_reps - exercise.reps
  Prescription { slot, exercise, loading: load, due_kg, extra_reps, goal_kg, reason }
}

// The load that this gym makes of `due_kg`. If every bar is heavier, it's the lightest, empty.
fn rounded(gym: Gym, kind: Str, due_kg: Kg, rounding_limit_kg: Kg) -> Loading {
  require due_kg <= rounding_limit_kg
  claim is_buildable(result, gym) and is_of_kind(result.bar, kind)
  claim is_rounded(result.kg, gym, kind, due_kg.units, rounding_limit_kg.units)

  loading.nearest(gym, kind, due_kg, rounding_limit_kg)
    else loading.lightest(gym, kind)
    else panic("an exercise is only chosen if the gym has its bar")
}

// Counts a prescribed set as done, and starts the rest that follows it.
pub fn Session.complete(edit self, set: Prescription, outcome: Outcome, now: Moment) {
  @slots[set.slot].done += 1
  if set.loading is not none { @on_the_bar = set.loading }
  @rest_seconds = set.exercise.rest_seconds
  if outcome is :failed {
    @note_failure(key_of(set.exercise.name), set.kg())
    @rest_seconds += extra_rest_after_failure
  }

  @rest_until = now + 1s * @rest_seconds
}

pub fn Session.note_failure(edit self, key: Str, kg: Kg) {
  @lightest_failed[key] = min(kg, @lightest_failed.get(key) else kg)
}
