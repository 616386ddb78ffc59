// Decides which sets to keep when there isn't time for them all.

pub type Sets = Int where 0 <= it <= 20
pub type SetSeconds = Int where 1 <= it <= 7_200

// The sets that are left of one block. It isn't worth starting for fewer than `least`.
pub data Want { sets: Sets, least: Sets, seconds_each: SetSeconds, is_started: Bool }
  where least <= sets

pub data Grant { want: Want, sets: Sets } where sets <= want.sets

spec fn seconds_for(grants: [Grant]) -> Int {
  grants.sum(grant => grant.sets * grant.want.seconds_each)
}

spec fn is_worth_doing(grant: Grant) -> Bool {
  grant.want.is_started or grant.sets == 0 or grant.sets >= grant.want.least
}

// The blocks are in order of importance. Each gets its least before any gets more.
pub fn fit(wants: [Want], seconds: Size) -> List<Grant> {
  claim result.size == wants.size and every at in 0..wants.size { result[at].want == wants[at] }
  claim seconds_for(result) <= seconds
  claim every grant in result { is_worth_doing(grant) }

  // Nothing is cut without need: a block only goes short if more of it wouldn't fit.
  claim every grant in result {
    grant.sets == grant.want.sets or seconds_for(result) + next_step(grant) > seconds
  }

  claim if every grant in result { grant.sets == 0 } {
    every want in wants { want.sets == 0 or first_step(want) > seconds }
  }

  var grants = List<Grant>(), left = seconds
  for want in wants {
    invariant left >= 0 and left == seconds - seconds_for(grants)
    invariant every grant in grants { grant.sets >= grant.want.least or next_step(grant) > left }

    fitting = min(want.least, left / want.seconds_each)
    sets = if fitting == want.least or want.is_started { fitting } else { 0 }
    grants.push(Grant { want, sets })
    left -= sets * want.seconds_each
  }

  for at, edit grant in grants {
    invariant left >= 0 and left == seconds - seconds_for(grants)
    invariant every i in 0..grants.size {
      grants[i].sets == grants[i].want.sets
        or next_step(grants[i]) > left
        or (i >= at and grants[i].sets >= grants[i].want.least)
    }

    if grant.sets < grant.want.least { continue }
    more = min(grant.want.sets - grant.sets, left / grant.want.seconds_each)
    grant.sets += more
    left -= more * grant.want.seconds_each
  }

  grants
}

// The time that the smallest worthwhile addition to a block would take.
spec fn next_step(grant: Grant) -> Int {
  grant.want.seconds_each
    * if grant.want.is_started { 1 } else { max(grant.want.least - grant.sets, 1) }
}

// The same, for a block that has been given nothing.
pub spec fn first_step(want: Want) -> Int { next_step(Grant { want, sets: 0 }) }
