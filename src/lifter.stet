// What one lifter's next set depends on. Only this module can change it, and each method that does
// works out the next set again.
import server/store
import ./gym { Gym }
import ./history { History }
import ./prescription { Prescription }
import ./program { Effort }
import ./progression { RepsDone, never_asks_more }
import ./session { Conditions, Histories, Session }
import ./values { Kg, key_of }
import ./loading

// A session that's left open ends after a shift, so its loads can't be picked up after a break.
const session_lifetime = 12h

pub type Lifter {
  pub readonly histories: Histories = Map(),
  pub readonly session: Session? = none,

  // This goes up whenever the next set is a different one, so that a report can't be taken for
  // another set.
  pub readonly set_number: Size = 0,
  pub readonly reported: List<Size> = [],  // the numbers that were taken in the latest session
}
  // A number that was taken can't be taken again.
  claim every number in @reported { number < @set_number }

  // A number is never used for another set.
  claim every method except [go_on_with] {
    @set_number >= old @set_number
      and (@set_number > old @set_number
        or @session is none
        or identical(@session, old @session)
        or @has_same_next_set(old self))
  }

  claim every method except [start, report] { @reported == old @reported }

  // Once a session has started, nothing changes its gym or its copies of the coach's program.
  claim every method except [start, go_on_with] {
    if @session is some(open) { (old @session) is some(was) and open.continues(was) }
  }

pub Lifter is Equal

pub Lifter is store.Row {
  version = 2
  histories as "last_sets"

  // A waiting set had no `due_kg`. It was due its goal, unless that was over one jump away.
  fn upgrade(take old: LifterV1) -> Lifter {
    LifterV1 { histories, session, set_number, reported } = take old
    var waiting = session
    if edit waiting is some(open) and edit open.next is some(set) and set.loading is not none {
      last = histories.get(key_of(set.exercise.name))?.stored_without_light
      set.due_kg = min(set.goal_kg, (last?.kg else set.goal_kg) + set.exercise.max_jump_kg)
    }

    Lifter { histories, session: waiting, set_number, reported }
  }
}

type LifterV1 {
  histories: Histories = Map(),
  session: Session? = none,
  set_number: Size = 0,
  reported: List<Size> = [],
}
  claim every number in @reported { number < @set_number }

pub LifterV1 is store.Row { histories as "last_sets" }

pub fn Lifter.new() -> Lifter { Lifter {} }

pub type Refusal = no_session | already_lifting | already_reported | not_the_next_set

pub fn Lifter.current(self, now: Moment) -> read Session? {
  claim (result is not none) == (@session is some(open) and now - open.started_at < 12h)
  claim result is none or identical(result, @session)

  if @session is some(open) and now - open.started_at < session_lifetime { open } else { none }
}

// The set to show. There's none if the keeper has since taken away something that it needs.
pub fn Lifter.next_set(self, gym: Gym, now: Moment) -> Prescription? {
  claim if result is some(set) {
    @session?.next == result and if set.loading is some(load) { loading.is_buildable(load, gym) }
  }

  claim if @current(now)?.next is some(set) and result is none {
    set.loading is some(load) and not loading.is_buildable(load, gym)
  }

  set = try @current(now)?.next
  if set.loading is some(load) and not load.is_still_in(gym) { none } else { set }
}

pub spec fn Lifter.history_of(self, exercise: Str) -> History {
  @histories.get(key_of(exercise)) else History()
}

pub spec fn Lifter.is_planned(self, gym: Gym, now: Moment) -> Bool {
  if @session is some(open) { open.is_planned(@histories, gym, now) }
}

// The lifter would do just the same for either: the block, the exercise, the bar, the plates and
// the target.
pub spec fn Lifter.has_same_next_set(self, was: Lifter) -> Bool {
  @session?.next is some(set)
    and was.session?.next is some(earlier)
    and set.slot == earlier.slot
    and set.exercise == earlier.exercise
    and set.loading == earlier.loading
    and set.target_reps() == earlier.target_reps()
}

pub fn Lifter.start(edit self, take new: Session, gym: Gym, now: Moment) {
  proved require new.next is none
  claim fails == ((old self).current(now)?.next is not none)
  claim if succeeds { @is_planned(gym, now) and @set_number > old @set_number }
  claim if succeeds { @reported.is_empty() } else { @reported == old @reported }
  claim if succeeds {
    @session is some(open)
      and identical(open, Session { ..old new, plan: open.plan, next: open.next })
  }

  claim identical(@histories, old @histories)

  if @current(now)?.next is not none { fail Refusal.already_lifting }
  @reported.clear()
  @go_on_with(new, gym, now)
}

// Works out the next set again, for new conditions and the gym as it is now.
pub fn Lifter.adjust(edit self, conditions: Conditions, gym: Gym, now: Moment) {
  claim if succeeds and conditions.weather == :rough and @session?.next is some(set) {
    set.exercise.safe_in_rough_weather
  }

  claim fails == ((old self).current(now) is none)
  claim if succeeds { @is_planned(gym, now) }
  claim if succeeds {
    (@set_number == old @set_number) == @has_same_next_set(old self)
  }

  claim identical(@histories, old @histories)
  claim if succeeds {
    (old @session) is some(was)
      and @session is some(open)
      and open.heeds(conditions, was.weather, was.deadline, now)
      and identical(open, Session {
        ..was,
        weather: open.weather,
        deadline: open.deadline,
        plan: open.plan,
        next: open.next,
      })
  }

  var open = copy @current(now) else fail Refusal.no_session
  open.set_conditions(conditions, now)
  @go_on_with(open, gym, now)
}

// Takes the lifter's report of set `number`, and returns that set.
pub fn Lifter.report(
  edit self,
  number: Int,
  reps: RepsDone,
  effort: Effort,
  gym: Gym,
  now: Moment,
) -> Prescription {
  claim succeeds == ((old self).current(now)?.next is not none and number == old @set_number)
  claim if fails { identical(self, old self) }

  // The harm: nobody is told that a set was saved unless it was taken, nor the other way round.
  claim if succeeds { @reported == old @reported + [number] }
  claim if (old self).current(now) is not none {
    (fails Refusal.already_reported) == (old @reported).any(taken => taken == number)
  }

  claim if succeeds { @is_planned(gym, now) }
  claim if succeeds {
    (old @session) is some(was)
      and @session is some(open)
      and open.weather == was.weather
      and open.deadline == was.deadline
      and open.remembers(was, result.exercise.name, result.kg(), reps < result.exercise.reps)
      and open.counts(was, result, reps < result.exercise.reps, now)
  }

  // It's the set that was prescribed, and the same report can't be taken again.
  claim if succeeds {
    (old @session)?.next == result and number == old @set_number and @set_number > number
  }

  // Later sets follow from this one, and other exercises aren't affected.
  claim if succeeds {
    @history_of(result.exercise.name)
      .has_prescribed_set((old self).history_of(result.exercise.name), result, reps, effort, now)
  }

  claim if succeeds {
    every key: Text {
      key == key_of(result.exercise.name) or @histories.get(key) == (old @histories).get(key)
    }
  }

  // The harm: nobody who has just failed is told to add weight.
  claim if succeeds and reps < result.exercise.reps and @session?.next is some(next) {
    key_of(next.exercise.name) != key_of(result.exercise.name) or next.kg() <= result.kg()
  }

  var open = copy @current(now) else fail Refusal.no_session
  if @reported.any(taken => taken == number) { fail Refusal.already_reported }
  set = open.next.take() else fail Refusal.not_the_next_set
  if number != @set_number { fail Refusal.not_the_next_set }
  edit history = @histories.get_or_insert(key_of(set.exercise.name), History())
  history.add_prescribed_set(set, reps, effort, now)
  open.complete(set, set.outcome(reps, effort), now)
  @go_on_with(open, gym, now)
  @reported.push(number)
  set
}

// Takes a working or a failed set that the lifter chose for themselves. `gym` is their session's,
// if they have one.
pub fn Lifter.add_own_set(
  edit self,
  exercise: Str,
  kg: Kg,
  effort: Effort,
  failed: Bool,
  gym: Gym,
  now: Moment,
) {
  claim @is_planned(gym, now)
  claim @history_of(exercise).has_own_set((old self).history_of(exercise), kg, effort, failed, now)
  claim every other: Text {
    other == key_of(exercise) or @histories.get(other) == (old @histories).get(other)
  }

  // The harm: nobody is due more weight for having failed.
  claim if failed {
    never_asks_more(@history_of(exercise).last, (old self).history_of(exercise).last)
      and never_asks_more(
        @history_of(exercise).stored_without_light,
        (old self).history_of(exercise).stored_without_light,
      )
      and never_asks_more(
        @history_of(exercise).last_with_light(),
        (old self).history_of(exercise).last_with_light(),
      )
  }

  claim if (old self).current(now) is some(was) {
    @session is some(open)
      and (@set_number == old @set_number) == @has_same_next_set(old self)
      and open.remembers(was, exercise, kg, failed)
      and identical(open, Session {
        ..was,
        lightest_failed: open.lightest_failed,
        plan: open.plan,
        next: open.next,
      })
  }

  key = key_of(exercise)
  @histories.get_or_insert(key, History()).add_own_set(kg, effort, failed, now)
  var open = copy @current(now) else {
    @session = none  // It may have expired, and then its next set is out of date.
    return
  }

  if failed { open.note_failure(key, kg) }
  @go_on_with(open, gym, now)
}

pub fn Lifter.end(edit self, now: Moment) {
  claim if succeeds { @session is none }
  claim identical(@histories, old @histories)

  if @current(now) is none { fail Refusal.no_session }
  @session = none
}

// A set that's waiting in `open` may have been done already, so it keeps its number if it stays.
fn Lifter.go_on_with(edit self, take open: Session, gym: Gym, now: Moment) {
  waiting = copy open.next
  open.replan(@histories, gym, now)
  stays = waiting is some(was) and open.next is some(set) and set.is_same_set(was)
  if not stays { @set_number += 1 }
  @session = open
}
