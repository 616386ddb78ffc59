// Decides which sets to keep when there isn't time for them all.
import ./program { RestSeconds }

pub type Sets = Int where 0 <= it <= 20

// The coach's longest set, with time for the most extra repetitions.
type SetSeconds = Int where 1 <= it <= 3_600 + 3 * 999

// The sets that are left of one block. It isn't worth starting for fewer than `least`.
pub data Want {
  sets: Sets,
  least: Sets,
  set_seconds: SetSeconds,
  rest_seconds: RestSeconds,
  is_started: Bool,
} where least <= sets

fn Want.seconds_each(self) -> Int { @set_seconds + @rest_seconds }

pub data Grant { want: Want, sets: Sets } where sets <= want.sets

// The blocks are done in order, and each set but the very last is followed by its rest.
spec fn seconds_for(grants: [Grant]) -> Int {
  last = grants.find_last_where(grant => grant.sets > 0) else return 0
  with_rests(grants) - grants[last].want.rest_seconds
}

// The same, if block `at` had `more` sets, which is at least one.
spec fn seconds_with(grants: [Grant], at: Int, more: Int) -> Int {
  grant = grants.get(at) else return 0
  last = max(at, grants.find_last_where(each => each.sets > 0) else at)
  with_rests(grants) + more * grant.want.seconds_each() - grants[last].want.rest_seconds
}

spec fn with_rests(grants: [Grant]) -> Int {
  grants.sum(grant => grant.sets * grant.want.seconds_each())
}

spec fn is_worth_doing(grant: Grant) -> Bool {
  grant.want.is_started or grant.sets == 0 or grant.sets >= grant.want.least
}

// The blocks are in order of importance. Each gets its least before any gets more.
pub fn fit(wants: [Want], seconds: Size) -> List<Grant> {
  claim result.size == wants.size and every at in 0..wants.size { result[at].want == wants[at] }
  claim seconds_for(result) <= seconds
  claim every grant in result { is_worth_doing(grant) }

  // Nothing is cut without need: a block only goes short if more of it wouldn't fit.
  claim every at, grant in result {
    grant.sets == grant.want.sets or seconds_with(result, at, next_step(grant)) > seconds
  }

  claim if every grant in result { grant.sets == 0 } {
    every want in wants { want.sets == 0 or first_step(want) > seconds }
  }

  var grants = wants.map(want => Grant { want, sets: 0 })
  for at, want in wants {
    invariant is_for(grants, wants) and seconds_for(grants) <= seconds
    invariant every i, grant in grants {
      is_worth_doing(grant)
        and if i < at {
          grant.sets >= grant.want.least or seconds_with(grants, i, next_step(grant)) > seconds
        } else {
          grant.sets == 0
        }
    }

    fitting = min(want.least, room_for(grants, at, seconds))
    if fitting == want.least or want.is_started { add_sets(edit grants, at, fitting) }
  }

  for at, want in wants {
    // The extra sets never take the plan past its time.
    invariant is_for(grants, wants) and seconds_for(grants) <= seconds
    invariant every i, grant in grants {
      is_worth_doing(grant)
        and (grant.sets == grant.want.sets
          or seconds_with(grants, i, next_step(grant)) > seconds
          or (i >= at and grant.sets >= grant.want.least))
    }

    if grants[at].sets < want.least { continue }
    more = min(want.sets - grants[at].sets, room_for(grants, at, seconds))
    add_sets(edit grants, at, more)
  }

  grants
}

spec fn is_for(grants: [Grant], wants: [Want]) -> Bool {
  grants.size == wants.size and every at in 0..wants.size { grants[at].want == wants[at] }
}

// How many more sets of block `at` would fit.
fn room_for(grants: [Grant], at: Size, seconds: Size) -> Int {
  proved require at < grants.size
  claim result >= 0
  claim every more in 1..=20 {
    (more <= result) == (seconds_with(grants, at, more) <= seconds)
  }

  last = max(at, grants.find_last_where(grant => grant.sets > 0) else at)
  taken = grants.sum(grant => grant.sets * grant.want.seconds_each())
  max(seconds + grants[last].want.rest_seconds - taken, 0) / grants[at].want.seconds_each()
}

// Its claims give `fit` the effect on each time. The last says that no block gains room by this.
fn add_sets(edit grants: List<Grant>, at: Size, more: Sets) {
  proved require at < grants.size and grants[at].sets + more <= grants[at].want.sets
  claim grants.size == old grants.size
  claim every i in 0..grants.size {
    grants[i].want == (old grants)[i].want
      and grants[i].sets == (old grants)[i].sets + if i == at { more } else { 0 }
  }

  claim seconds_for(grants)
    == if more == 0 { seconds_for(old grants) } else { seconds_with(old grants, at, more) }
  claim every n in 1..=20 {
    if more + n <= 20 {
      seconds_with(grants, at, n) == seconds_with(old grants, at, more + n)
    }
  }

  claim every i in 0..grants.size {
    every n in 1..=20 { seconds_with(grants, i, n) >= seconds_with(old grants, i, n) }
  }

  grants[at].sets += more
}

// The fewest sets that are worth adding to a block.
spec fn next_step(grant: Grant) -> Int {
  if grant.want.is_started { 1 } else { max(grant.want.least - grant.sets, 1) }
}

// The time that those would take, if nothing else were done.
pub spec fn first_step(want: Want) -> Int {
  next_step(Grant { want, sets: 0 }) * want.seconds_each() - want.rest_seconds
}
