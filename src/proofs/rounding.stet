// What README.md promises about rounding, for any set that a session `allows`. That a back-off is
// rounded down is rule 13, in numbered_rules.stet.
part of session

// Without `round_to_nearest`, a load is always rounded down.
pub proof fn rounds_down_unless_asked(
  session: Session,
  set: Prescription,
  histories: Histories,
  gym: Gym,
  now: Moment,
) {
  require session.allows(set, histories, gym, now) and not set.exercise.round_to_nearest
  claim if set.exercise.bar is some(kind) { is_rounded_down(set.kg(), set.due_kg, gym, kind) }
}

// The harm: nobody whose latest set with a bar took more effort than is asked for has the next one
// rounded up, whichever history they follow.
pub proof fn too_hard_a_set_stops_rounding_up(
  session: Session,
  set: Prescription,
  histories: Histories,
  gym: Gym,
  now: Moment,
) {
  require session.allows(set, histories, gym, now)
  require history_of(set.exercise, histories).last_effort is some(effort)
    and effort > set.exercise.effort
  claim if set.exercise.bar is some(kind) { is_rounded_down(set.kg(), set.due_kg, gym, kind) }
}

// The harm: nobody is asked for extra repetitions of more than was due.
pub proof fn rounding_up_adds_no_reps(
  session: Session,
  set: Prescription,
  histories: Histories,
  gym: Gym,
  now: Moment,
) {
  require session.allows(set, histories, gym, now) and set.kg() > set.due_kg
  claim set.target_reps() == set.exercise.reps and not set.is_light()
}

// The harm: nobody is left further from what's due than rounding down would leave them.
pub proof fn is_never_further_than_rounding_down(
  session: Session,
  set: Prescription,
  down: Loading,
  histories: Histories,
  gym: Gym,
  now: Moment,
) {
  require session.allows(set, histories, gym, now) and is_buildable(down, gym)
  require set.exercise.bar is some(kind)
    and set.loading is some(load)
    and is_of_kind(load.bar, kind)
    and is_of_kind(down.bar, kind)
    and is_rounded_down(down.kg, set.due_kg, gym, kind)
  claim (set.kg().units - set.due_kg.units).abs() <= (down.kg.units - set.due_kg.units).abs()

  rounding_limit = session.rounding_limit(set.exercise, histories, now)
  prove is_rounded_from(set.due_kg.units, rounding_limit, set.exercise, set.kg(), gym)
  prove is_equipped(set, gym)
  if set.exercise.bar is some(kind) and set.loading is some(load) {
    nearest_is_no_further(load, down, set.due_kg, rounding_limit, gym, kind)
  }
}

proof fn nearest_is_no_further(
  load: Loading,
  down: Loading,
  due_kg: Kg,
  rounding_limit: Int,
  gym: Gym,
  kind: Str,
) {
  require is_buildable(load, gym) and is_of_kind(load.bar, kind)
  require is_buildable(down, gym) and is_of_kind(down.bar, kind)
  require due_kg.units <= rounding_limit
    and is_nearest(load.kg, gym, kind, due_kg.units, rounding_limit)
  require load.kg.units <= rounding_limit
    or every bar in gym.bars { not is_of_kind(bar, kind) or bar.kg >= load.kg }
  require is_rounded_down(down.kg, due_kg, gym, kind)
  claim (load.kg.units - due_kg.units).abs() <= (down.kg.units - due_kg.units).abs()
}
