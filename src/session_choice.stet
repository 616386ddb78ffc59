// Chooses a block's exercise, and the load and the target of its next set.
part of session

// An exercise that can be done now, with what its next set should weigh.
data Choice {
  exercise: Exercise,
  due_kg: Kg,
  rounding_limit_kg: Kg,  // The most that it may be rounded up to, unless every bar is heavier.
  target_reps: Reps,
  goal_kg: Kg,
  reason: Reason,
} where due_kg <= rounding_limit_kg and target_reps >= exercise.reps

type Prospect = possible(Choice) | blocked(Obstacle)

// How a slot can be done now. If its own exercise has an `obstacle`, the choice is a substitute.
data Pick { choice: Choice?, obstacle: Obstacle? }

fn Session.pick(self, slot: Slot, histories: Histories, gym: Gym, now: Moment) -> Pick {
  claim if result.choice is some(choice) { @is_right_choice(choice, histories, gym, now) }
  claim if slot.done < slot.sets {
    result.choice?.exercise == @exercise_for(slot, histories, gym, now)
  }

  obstacle = match @prospect(slot.exercise, histories, gym, now) {
    :possible(choice) => return Pick { choice, obstacle: none }
    :blocked(why) => why
  }

  for at, substitute in slot.substitutes {
    invariant every i in 0..at { not @can_do(slot.substitutes[i], histories, gym, now) }

    if @prospect(substitute, histories, gym, now) is :possible(choice) {
      return Pick { choice, obstacle }
    }
  }

  Pick { choice: none, obstacle }
}

fn Session.prospect(
  self,
  exercise: Exercise,
  histories: Histories,
  gym: Gym,
  now: Moment,
) -> Prospect {
  claim (result is :possible(_)) == @can_do(exercise, histories, gym, now)
  claim if result is :possible(choice) {
    choice.exercise == exercise and @is_right_choice(choice, histories, gym, now)
  }

  if @weather is :rough and not exercise.safe_in_rough_weather { return :blocked(:rough_weather) }
  history = histories.get(key_of(exercise.name)) else History()
  kind = exercise.bar else return :possible(@choice_without_bar(exercise, history, now))
  empty_bar = loading.lightest(gym, kind) else return :blocked(:no_bar)
  followed = @choose_history(exercise, history, now)
  if history.rules_out_bar or empty_bar.kg > followed.load.allowed_kg {
    return :blocked(:bar_too_heavy)
  }

  :possible(@choice_with_bar(exercise, followed, history.last_effort, gym, kind, now))
}

// The history that a set with a bar follows: its last set, and what comes after that.
data Followed { last: LastSet?, load: NextLoad, goal_without_light_kg: Kg }

// It's the one that's due more, and a tie goes to the one with light sets.
fn Session.choose_history(self, exercise: Exercise, history: History, now: Moment) -> Followed {
  last_with_light = history.last_with_light()
  last_without_light = history.last_without_light(exercise, @long_break, now)
  with_light = @load_after(last_with_light, exercise, now)
  without_light = @load_after(last_without_light, exercise, now)
  goal_without_light_kg = without_light.goal_kg
  if with_light.due_kg >= without_light.due_kg {
    Followed { last: last_with_light, load: with_light, goal_without_light_kg }
  } else {
    Followed { last: last_without_light, load: without_light, goal_without_light_kg }
  }
}

// A set that isn't light joins the history without light sets, so it keeps what that has earned.
fn Followed.goal_kg(self, is_light: Bool) -> Kg {
  if is_light { @load.goal_kg } else { max(@load.goal_kg, @goal_without_light_kg) }
}

fn Session.choice_with_bar(
  self,
  exercise: Exercise,
  followed: Followed,
  last_effort: Effort?,
  gym: Gym,
  kind: Str,
  now: Moment,
) -> Choice {
  NextLoad { due_kg, allowed_kg, .. } = followed.load
  may_round_up = progression.may_round_up(followed.last, last_effort, exercise, @long_break, now)
  rounding_limit_kg = if may_round_up { allowed_kg } else { due_kg }
  target_reps = choose_target(gym, kind, exercise, due_kg, rounding_limit_kg)
  Choice {
    exercise,
    due_kg,
    rounding_limit_kg,
    target_reps,
    goal_kg: followed.goal_kg(is_light: target_reps > exercise.reps),
    reason: progression.reason_for(due_kg, followed.last, @long_break, now),
  }
}

fn Session.choice_without_bar(self, exercise: Exercise, history: History, now: Moment) -> Choice {
  Choice {
    exercise,
    due_kg: 0,
    rounding_limit_kg: 0,
    target_reps: repetitions.choose_without_bar(
      exercise, history.last_body_weight, @long_break, now,
    ),
    goal_kg: @load_after(history.last, exercise, now).goal_kg,
    reason: progression.reason_for(0, history.last, @long_break, now),
  }
}

// What follows from `last`, but no more than was failed earlier in this session.
fn Session.load_after(self, last: LastSet?, exercise: Exercise, now: Moment) -> NextLoad {
  usual = progression.load_after(last, exercise, @long_break, now)
  if @lightest_failed.get(key_of(exercise.name)) is some(failed) {
    usual.capped_at(failed)
  } else {
    usual
  }
}

// The target that makes up for this gym's plates. Searching those is most of a plan's work, so
// it's only done here if the coach allows more repetitions.
fn choose_target(
  gym: Gym,
  kind: Str,
  exercise: Exercise,
  due_kg: Kg,
  rounding_limit_kg: Kg,
) -> Reps {
  require due_kg <= rounding_limit_kg
  claim if exercise.bar == kind {
    makes_up_for_plates(result, exercise, due_kg.units, rounding_limit_kg.units, gym)
  }

  if exercise.max_reps is none { return exercise.reps }
  load = rounded(gym, kind, due_kg, rounding_limit_kg)
  repetitions.choose_with_bar(exercise, due_kg, load.kg)
}

fn prescribe(slot: Size, choice: Choice, gym: Gym) -> Prescription {
  claim result.slot == slot and is_made_from(result, choice, gym)

  Choice { exercise, due_kg, rounding_limit_kg, target_reps, goal_kg, reason } = choice
  load = exercise.bar.map(kind => rounded(gym, kind, due_kg, rounding_limit_kg))
  extra_reps = target_reps - exercise.reps
  Prescription { slot, exercise, loading: load, due_kg, extra_reps, goal_kg, reason }
}

// The load that this gym makes of `due_kg`. If every bar is heavier, it's the lightest, empty.
fn rounded(gym: Gym, kind: Str, due_kg: Kg, rounding_limit_kg: Kg) -> Loading {
  require due_kg <= rounding_limit_kg
  claim is_buildable(result, gym) and is_of_kind(result.bar, kind)
  claim is_rounded(result.kg, gym, kind, due_kg.units, rounding_limit_kg.units)

  loading.nearest(gym, kind, due_kg, rounding_limit_kg)
    else loading.lightest(gym, kind)
    else panic("an exercise is only chosen if the gym has its bar")
}
