// Why a right choice gives a set that keeps the rules, and is timed by that set's target.
part of session

spec fn Session.is_right_choice(
  self,
  choice: Choice,
  histories: Histories,
  gym: Gym,
  now: Moment,
) -> Bool {
  @can_do(choice.exercise, histories, gym, now)
    and @allows_kg(choice.exercise, choice.rounding_limit_kg, histories, now)
    and choice.due_kg.units == @due(choice.exercise, histories, now)
    and choice.rounding_limit_kg.units == @rounding_limit(choice.exercise, histories, now)
    and choice.goal_kg.units == @goal(choice.exercise, choice.target_reps, histories, now)
    and @is_target(choice.target_reps, choice.exercise, histories, gym, now)
    and @is_true_reason(choice.reason, choice.exercise, histories, now)
}

spec fn is_made_from(set: Prescription, choice: Choice, gym: Gym) -> Bool {
  set.exercise == choice.exercise
    and (set.due_kg, set.target_reps()) == (choice.due_kg, choice.target_reps)
    and (set.goal_kg, set.reason) == (choice.goal_kg, choice.reason)
    and is_equipped(set, gym)
    and is_rounded_from(
      set.due_kg.units,
      choice.rounding_limit_kg.units,
      set.exercise,
      set.kg(),
      gym,
    )
}

proof fn is_allowed(
  session: Session,
  choice: Choice,
  set: Prescription,
  histories: Histories,
  gym: Gym,
  now: Moment,
) {
  require session.is_right_choice(choice, histories, gym, now) and is_made_from(set, choice, gym)
  claim session.allows(set, histories, gym, now)

  prove is_rounded_from(
    set.due_kg.units,
    choice.rounding_limit_kg.units,
    set.exercise,
    set.kg(),
    gym,
  )
  prove set.target_reps() == session.target_for(set.exercise, set.kg(), histories, now)
}

proof fn is_timed(
  session: Session,
  slot: Slot,
  choice: Choice,
  histories: Histories,
  gym: Gym,
  now: Moment,
) {
  require session.is_target(choice.target_reps, choice.exercise, histories, gym, now)
  claim if session.deadline is some(deadline)
      and (deadline - max(now, session.rest_until)).seconds()
        < least_seconds(slot, choice.exercise, choice.target_reps) {
    session.is_out_of_time(slot, choice.exercise, histories, gym, now)
  }
}
