// What a lifter is shown of their session.
import json { Json }
import ./gym { Gym }
import ./lifter { Lifter }
import ./plate_changes { PlateChanges }
import ./progression { Reason }
import ./session { Planned, Prescription, Session, Weather }
import ./values { Kg, PositiveKg }

type Status = lifting | gym_changed | finished

data NextSet {
  number: Int,
  exercise: Text,
  reps: Int,
  effort: Int,
  kg: Kg,
  reason: Reason,
  bar: Text?,
  per_side: List<PositiveKg>,
  changes: PlateChanges,
  rest_seconds: Int,
  rest_until: Moment,
}

NextSet is Json { writes_null = true }

pub data SessionReply {
  status: Status,
  gym: Text,
  workout: Text,
  weather: Weather,
  deadline: Moment?,
  next: NextSet?,
  plan: List<Planned>,
}

pub SessionReply is Json { writes_null = true }

// Returns none if the lifter has no session.
pub fn of(lifter: Lifter, gym: Gym, now: Moment) -> SessionReply? {
  open = try lifter.current(now)
  next = lifter.next_set(gym, now).map(set => describe(set, lifter.set_number, open))
  status: Status = if next is not none {
    :lifting
  } else if open.next is not none {
    :gym_changed
  } else {
    :finished
  }

  SessionReply {
    status,
    gym: open.gym_id,
    workout: open.workout,
    weather: open.weather,
    deadline: open.deadline,
    next,
    plan: open.plan,
  }
}

fn describe(set: Prescription, number: Int, open: Session) -> NextSet {
  NextSet {
    number,
    exercise: set.exercise.name,
    reps: set.exercise.reps,
    effort: set.exercise.effort,
    kg: set.kg(),
    reason: set.reason,
    bar: set.loading?.bar.name,
    per_side: set.loading?.per_side else [],
    changes: set.loading.map(load => plate_changes.between(open.on_the_bar, load))
      else PlateChanges {},
    rest_seconds: open.rest_seconds,
    rest_until: open.rest_until,
  }
}
