// What a lifter is shown of their session.
import json { Json }
import ./gym { Gym }
import ./lifter { Lifter }
import ./loading
import ./plate_changes { PlateChanges }
import ./prescription { Prescription }
import ./progression { Reason }
import ./session { Planned, Session, Weather }
import ./values { Kg, PositiveKg }

type Status = lifting | gym_changed | finished

data NextSet {
  number: Int,
  exercise: Text,
  reps: Int,
  target_reps: Int,
  effort: Int,
  kg: Kg,
  due_kg: Kg,
  reason: Reason,
  bar: Text?,
  per_side: List<PositiveKg>,
  changes: PlateChanges,
  rest_seconds: Int,
  rest_until: Moment,
}

NextSet is Json { writes_null = true }

pub data SessionReply {
  status: Status,
  gym: Text,
  workout: Text,
  weather: Weather,
  deadline: Moment?,
  next: NextSet?,
  plan: List<Planned>,
}

pub SessionReply is Json { writes_null = true }

// The reply has the lifter's next set as it was prescribed, unless the gym can no longer build it.
pub spec fn SessionReply.shows(self, lifter: Lifter, gym: Gym) -> Bool {
  opaque

  open = lifter.session else return false
  @gym == open.gym_id
    and @workout == open.workout
    and @weather == open.weather
    and @deadline == open.deadline
    and @plan == open.plan
    and match (open.next, @next) {
      (some(set), some(shown)) => @status is :lifting
        and shown.number == lifter.set_number
        and shown.describes(set, open)
        and shown.can_be_loaded_in(gym)
      (some(set), none) => @status is :gym_changed
        and set.loading is some(load)
        and not loading.is_buildable(load, gym)
      (none, none) => @status is :finished
      (none, some(_)) => false
    }
}

spec fn NextSet.describes(self, set: Prescription, open: Session) -> Bool {
  @exercise == set.exercise.name
    and @reps == set.exercise.reps
    and @target_reps == set.target_reps()
    and @effort == set.exercise.effort
    and @due_kg == set.due_kg
    and @reason == set.reason
    and @rest_seconds == open.rest_seconds
    and @rest_until == open.rest_until
    and match set.loading {
      none => @kg == 0 and @bar is none and @changes == PlateChanges {}
      some(load) => @kg == load.kg
        and @bar == load.bar.name
        and @per_side == load.per_side
        and @changes.lead_to(open.on_the_bar, load)
    }
}

// Rule 1, for someone who has only the reply: they find that bar, and two of each plate that's
// listed, and then they're lifting `kg`.
spec fn NextSet.can_be_loaded_in(self, gym: Gym) -> Bool {
  name = @bar else return @kg == 0 and @per_side.size == 0
  loading.has_pairs_for(gym.plates, @per_side) and any bar in gym.bars {
    bar.name == name and @kg.units == bar.kg.units + 2 * @per_side.sum(kg => kg.units)
  }
}

// Returns none if the lifter has no session.
pub fn of(lifter: Lifter, gym: Gym, now: Moment) -> SessionReply? {
  claim (result is none) == (lifter.current(now) is none)
  claim if result is some(reply) { reply.shows(lifter, gym) }

  open = try lifter.current(now)
  next = lifter.next_set(gym, now).map(set => describe(set, lifter.set_number, open))
  status: Status = if next is not none {
    :lifting
  } else if open.next is not none {
    :gym_changed
  } else {
    :finished
  }

  SessionReply {
    status,
    gym: open.gym_id,
    workout: open.workout,
    weather: open.weather,
    deadline: open.deadline,
    next,
    plan: open.plan,
  }
}

fn describe(set: Prescription, number: Int, open: Session) -> NextSet {
  NextSet {
    number,
    exercise: set.exercise.name,
    reps: set.exercise.reps,
    target_reps: set.target_reps(),
    effort: set.exercise.effort,
    kg: set.kg(),
    due_kg: set.due_kg,
    reason: set.reason,
    bar: set.loading?.bar.name,
    per_side: set.loading?.per_side else [],
    changes: set.loading.map(load => plate_changes.between(open.on_the_bar, load))
      else PlateChanges {},
    rest_seconds: open.rest_seconds,
    rest_until: open.rest_until,
  }
}
