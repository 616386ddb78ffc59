// The numbered rules of NOTES.md, in order. `Session.replan` proves that the session `allows` its
// next set, and each lemma here goes from that to a harm that can't happen.
//
// The other rules need no lemma:
// - 1, 4 and 5 are parts of `allows`, in next_set_terms.stet.
// - 6 and 8 are claims of `report_in` and `own_set_in`, and are in `State.rules`.
// - 7 is in `State.rules`, and in the claim at the top of main.stet.
// - 9 is a claim of `Lifter.report`.
// - 12 is only tested, in repeated_writes.tests.
part of session

// Rule 2: nobody is given more than they last failed, whether or not that set had a bar.
pub proof fn never_adds_to_a_failure(
  session: Session,
  set: Prescription,
  histories: Histories,
  gym: Gym,
  now: Moment,
) {
  require session.allows(set, histories, gym, now)
  claim if histories.get(key_of(set.exercise.name))?.last is some(last)
      and last.outcome is :failed {
    set.kg() <= last.kg
  }
}

// Rule 3: after a long break, nobody lifts more than the coach's percentage leaves, unless it's
// an empty bar that the coach said would do, and it's no heavier than their last set.
pub proof fn restarts_lower(
  session: Session,
  set: Prescription,
  histories: Histories,
  gym: Gym,
  now: Moment,
) {
  require session.allows(set, histories, gym, now)

  spec rule = session.long_break
  claim if session.last_set_for(set.exercise, histories, now) is some(last)
      and now - last.at >= 24h * rule.days
      and 100 * set.kg().units > (100 - rule.lower_by_percent) * last.kg.units {
    rule.stop_at_empty_bar
      and set.kg() <= last.kg
      and set.loading is some(load)
      and load.per_side.is_empty()
  }
}

// Rule 3: someone who has only done light sets, and none for a long break, restarts lower than
// the starting load, or than the last one's worth if that's more.
pub proof fn restarts_lower_after_light_sets(
  session: Session,
  set: Prescription,
  histories: Histories,
  gym: Gym,
  now: Moment,
) {
  require session.allows(set, histories, gym, now) and set.exercise.bar is not none

  spec rule = session.long_break
  spec history = history_of(set.exercise, histories)
  claim if history.stored_without_light is none
      and history.stored_with_light is some(light)
      and light.outcome is not :failed
      and now - light.at >= 24h * rule.days {
    most = (100 - rule.lower_by_percent) * max(set.exercise.start_kg, light.kg).units
    set.reason is not :first_time
      and 100 * set.due_kg.units <= most
      and (100 * set.kg().units <= most or rule.stop_at_empty_bar)
  }
}

// Rule 10: nobody is due less for having done light sets. `replayed` is the last set with a bar
// that they'd have without those, which may have earned less than the one that's kept. The second
// claim keeps that true once this set is done. Both give way to `or_starting_load`, if light sets
// are all they've done.
pub proof fn light_sets_cost_nothing(
  session: Session,
  set: Prescription,
  replayed: LastSet?,
  histories: Histories,
  gym: Gym,
  now: Moment,
) {
  require session.allows(set, histories, gym, now) and set.exercise.bar is not none
  require match (history_of(set.exercise, histories).stored_without_light, replayed) {
    (some(kept), some(own)) => own.goal_kg <= kept.goal_kg
      and kept == LastSet { ..own, goal_kg: kept.goal_kg }
    (none, none) => true
    else => false
  }

  spec floor = history_of(set.exercise, histories)
    .or_starting_load(replayed, set.exercise, session.long_break, now)
  claim set.due_kg.units >= session.due_after(floor, set.exercise, now)
  claim set.is_light() or set.goal_kg.units >= session.goal_after(floor, set.exercise, now)
}

// Rule 11: however many repetitions are reported, a light set isn't worth more than was due.
pub proof fn worth_is_at_most_due(
  session: Session,
  set: Prescription,
  reps: RepsDone,
  worth: Int,
  histories: Histories,
  gym: Gym,
  now: Moment,
) {
  require session.allows(set, histories, gym, now) and set.is_light()
  require is_worth(worth, set.exercise, set.kg(), min(reps, set.target_reps()))
  claim worth <= set.due_kg.units
}

// Rule 13: nobody who has failed, or is told to back off, has the load rounded back up.
pub proof fn no_back_off_is_rounded_up(
  session: Session,
  set: Prescription,
  histories: Histories,
  gym: Gym,
  now: Moment,
) {
  require session.allows(set, histories, gym, now)
  require set.reason is :back_off
    or session.last_set_for(set.exercise, histories, now)?.outcome == :failed
  claim if set.exercise.bar is some(kind) { is_rounded_down(set.kg(), set.due_kg, gym, kind) }
}

// Rule 13: nobody is given more, or is due more, for having failed a set of their own. They had
// been given `earlier` in the session `was`, and since then they've failed `kg`.
pub proof fn own_failure_raises_nothing(
  was: Session,
  earlier: Prescription,
  histories_before: Histories,
  given_at: Moment,
  kg: Kg,
  effort: Effort,
  session: Session,
  set: Prescription,
  histories: Histories,
  gym: Gym,
  now: Moment,
) {
  require was.allows(earlier, histories_before, gym, given_at) and given_at <= now
  require session.allows(set, histories, gym, now) and set.exercise == earlier.exercise
  require session.long_break == was.long_break
    and session.remembers(was, set.exercise.name, kg, true)
  require history_of(set.exercise, histories)
    .has_own_set(history_of(set.exercise, histories_before), kg, effort, true, now)

  // `allows` says this too, but the prover needs to know that these calls return.
  require if set.exercise.bar is some(kind)
      and set.loading is some(load)
      and earlier.loading is some(had) {
    is_of_kind(load.bar, kind) and is_of_kind(had.bar, kind)
  }

  claim set.due_kg <= earlier.due_kg and set.kg() <= earlier.kg()

  exercise = set.exercise
  if exercise.bar is some(kind) and set.loading is some(load) and earlier.loading is some(had) {
    prove kg > 0
    (before, history) = (history_of(exercise, histories_before), history_of(exercise, histories))
    own_failure_lowers_both(before, history, kg, effort, exercise, was.long_break, given_at, now)
    prove set.due_kg <= earlier.due_kg
    no_back_off_is_rounded_up(session, set, histories, gym, now)
    rounding_limit = was.rounding_limit(exercise, histories_before, given_at)
    prove is_rounded_from(earlier.due_kg.units, rounding_limit, exercise, had.kg, gym)
    prove is_equipped(set, gym) and is_equipped(earlier, gym)
    rounding_less_down_is_no_heavier(
      load, set.due_kg, had, earlier.due_kg, rounding_limit, gym, kind,
    )
  }
}

// For rule 13: if less is due and it's rounded down, the load is no heavier.
proof fn rounding_less_down_is_no_heavier(
  down: Loading,
  less_kg: Kg,
  load: Loading,
  due_kg: Kg,
  rounding_limit: Int,
  gym: Gym,
  kind: Str,
) {
  require is_buildable(load, gym) and is_of_kind(load.bar, kind)
  require is_buildable(down, gym) and is_of_kind(down.bar, kind)
  require due_kg.units <= rounding_limit
    and is_nearest(load.kg, gym, kind, due_kg.units, rounding_limit)
  require less_kg <= due_kg and is_rounded_down(down.kg, less_kg, gym, kind)
  claim down.kg <= load.kg
}
