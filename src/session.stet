// One visit to a gym: what's left of the workout, and which set comes next.
part session_choice, next_set_terms, session_change_terms
part proofs/numbered_rules, proofs/rounding, proofs/session_choice

import json { Json }
import ./gym { Gym }
import ./history { History, own_failure_lowers_both }
import ./loading { Loading, is_buildable, is_closest, is_nearest, is_of_kind }
import ./prescription { Prescription }
import ./program { Block, Effort, Exercise, LongBreak, Program, Reps, SetCount, Workout }
import ./progression {
  LastSet, NextLoad, Outcome, Reason, RepsDone, due_after, goal_after, may_follow,
  rounding_limit_after,
}
import ./repetitions { is_worth, target_with_bar, target_without_bar }
import ./trimming { Want }
import ./values { Kg, Name, key_of }

// Each exercise's history, across all gyms and programs, by `key_of` its name.
pub type Histories = Map<Text, History>

// A block of the workout. It has copies of its exercises, so the coach's edits wait for the next
// session.
pub data Slot {
  exercise: Exercise,
  substitutes: List<Exercise>,
  sets: SetCount,
  min_sets: SetCount,
  done: Size = 0,
}

pub type Weather = calm | rough

// Why an exercise can't be done now.
pub type Obstacle = rough_weather | no_bar | bar_too_heavy

// What's left of a slot. One that has an obstacle and no substitute is left out.
pub data Planned is Json {
  exercise: Name,
  sets_done: Size = 0,
  sets_left: Size = 0,
  sets_trimmed: Size = 0,  // for lack of time
  obstacle: Obstacle? = none,
  substitute: Name? = none,
}

pub data Session {
  gym_id: Text,
  workout: Name,
  long_break: LongBreak,
  slots: List<Slot>,
  started_at: Moment,
  weather: Weather = :calm,
  deadline: Moment? = none,
  rest_until: Moment,
  rest_seconds: Size = 0,
  lightest_failed: Map<Text, Kg> = Map(),  // by `key_of` the exercise's name
  on_the_bar: Loading? = none,             // as of the last set that was reported
  plan: List<Planned> = [],
  next: Prescription? = none,
}

const extra_rest_after_failure = 60
const seconds_per_rep = 3  // for each that a target is above the coach's `reps`

pub fn Session.new(program: Program, workout: Workout, gym_id: Str, now: Moment) -> Session {
  claim result.follows(program, workout) and result.is_new(now) and result.gym_id == gym_id
  claim result.weather is :calm and result.deadline is none

  Session {
    gym_id,
    workout: workout.name,
    long_break: program.long_break,
    slots: workout.blocks.map(block => slot_for(block, program)),
    started_at: now,
    rest_until: now,
  }
}

fn slot_for(block: Block, program: Program) -> Slot {
  claim is_copy_of(result, block, program) and result.done == 0

  exercise = program.exercise(block.exercise)
  substitutes = exercise.substitutes.map(name => program.exercise(name))
  Slot { exercise, substitutes, sets: block.sets, min_sets: block.min_sets }
}

pub type Minutes = Int where 0 <= it <= 720

// What a lifter may say as a session starts, or at any point in it. What's left out stays as it
// was.
pub data Conditions is Json {
  weather: Weather? = none,
  minutes: Minutes?? = none,  // The time that they have from now. A null lifts the limit.
}

pub fn Session.set_conditions(edit self, conditions: Conditions, now: Moment) {
  if conditions.minutes is some(limit) { @deadline = limit.map(minutes => now + 1m * minutes) }
  if conditions.weather is some(weather) { @weather = weather }
}

// Works out the rest of the session again, and its next set.
pub fn Session.replan(edit self, histories: Histories, gym: Gym, now: Moment) {
  claim @is_planned(histories, gym, now)
  claim identical(self, Session { ..old self, plan: @plan, next: @next })

  picks = @slots.map(slot => @pick(slot, histories, gym, now))
  @plan = List.filled_by(@slots.size, at => planned(@slots[at], picks[at]))
  if @deadline is some(deadline) {
    trim(edit @plan, @slots, picks, deadline - max(now, @rest_until))
  }

  @next = none
  prove every i, slot in @slots {
    if slot.done < slot.sets {
      picks[i].choice?.exercise == @exercise_for(slot, histories, gym, now)
    }
  }

  at = @plan.find_where(line => line.sets_left > 0) else {
    prove every i, slot in @slots {
      if slot.done < slot.sets and picks[i].choice is some(choice) {
        @is_out_of_time(slot, choice.exercise, histories, gym, now)
      }
    } by {
      if picks[i].choice is some(choice) { is_timed(self, slot, choice, histories, gym, now) }
    }

    return
  }

  choice = picks[at].choice else panic("a slot with no exercise has no sets")
  @next = prescribe(at, choice, gym)
  prove @next is some(set) and @is_in_turn(set, histories, gym, now)
  prove @is_right_choice(choice, histories, gym, now)
  prove if @next is some(set) { @allows(set, histories, gym, now) } by {
    if @next is some(set) { is_allowed(self, choice, set, histories, gym, now) }
  }
}

fn planned(slot: Slot, pick: Pick) -> Planned {
  line = Planned { exercise: slot.exercise.name, sets_done: slot.done }
  if slot.done == slot.sets { return line }
  Planned {
    ..line,
    sets_left: if pick.choice is none { 0 } else { slot.sets - slot.done },
    obstacle: pick.obstacle,
    substitute: if pick.obstacle is none { none } else { pick.choice?.exercise.name },
  }
}

// Cuts the plan down to the time that's left once the lifter has rested.
fn trim(edit plan: List<Planned>, slots: [Slot], picks: [Pick], time_left: Duration) {
  proved require plan.size == slots.size and picks.size == slots.size
  claim plan.size == slots.size
  claim every at in 0..plan.size { plan[at].sets_left <= (old plan)[at].sets_left }
  claim if every line in plan { line.sets_left == 0 } {
    every at in 0..plan.size {
      if (old plan)[at].sets_left > 0 and picks[at].choice is some(choice) {
        time_left.seconds() < least_seconds(slots[at], choice.exercise, choice.target_reps)
      }
    }
  }

  var wants = List<Want>()
  for at, slot in slots {
    invariant every i in 0..at {
      wants[i].sets == plan[i].sets_left
        and if picks[i].choice is some(choice) {
          trimming.first_step(wants[i])
            <= least_seconds(slots[i], choice.exercise, choice.target_reps)
        }
    }

    exercise = picks[at].choice?.exercise else slot.exercise
    target_reps = picks[at].choice?.target_reps else exercise.reps
    sets = plan[at].sets_left
    wants.push(Want {
      sets,
      least: (slot.min_sets - slot.done).clamp(0, sets),
      set_seconds: exercise.set_seconds + seconds_per_rep * (target_reps - exercise.reps),
      rest_seconds: exercise.rest_seconds,
      is_started: slot.done > 0,
    })
  }

  for at, grant in trimming.fit(wants, max(time_left, 0s).seconds()) {
    plan[at].sets_left = grant.sets
    plan[at].sets_trimmed = grant.want.sets - grant.sets
  }
}

// Counts a prescribed set as done, and starts the rest that follows it.
pub fn Session.complete(edit self, set: Prescription, outcome: Outcome, now: Moment) {
  @slots[set.slot].done += 1
  if set.loading is not none { @on_the_bar = set.loading }
  @rest_seconds = set.exercise.rest_seconds
  if outcome is :failed {
    @note_failure(key_of(set.exercise.name), set.kg())
    @rest_seconds += extra_rest_after_failure
  }

  @rest_until = now + 1s * @rest_seconds
}

pub fn Session.note_failure(edit self, key: Str, kg: Kg) {
  @lightest_failed[key] = min(kg, @lightest_failed.get(key) else kg)
}
