// What the next set of one exercise follows from. The same name may be done with a bar and without.
import server/store
import ./progression { LastSet, after_own_set }
import ./values { Kg }

pub type History {
  pub readonly last: LastSet? = none,
  pub readonly last_loaded: LastSet? = none,  // as if the sets at 0 kg hadn't been done

  // A set at 0 kg has failed, and no set has been completed since.
  pub readonly rules_out_bar: Bool = false,
}
  // So the bar can't miss the last set if it was loaded, or if it failed.
  claim if @last is some(set) {
    if set.kg > 0 {
      @last_loaded is some(loaded)
        and (loaded.kg, loaded.goal_kg) == (set.kg, set.goal_kg)
        and (loaded.outcome, loaded.at) == (set.outcome, set.at)
    } else {
      @rules_out_bar == (set.outcome is :failed)
    }
  }

pub History is Equal

pub History is store.Row {
  version = 2

  // Only the last set used to be stored, so this adds each set that it remembers.
  fn upgrade(take last: LastSet) -> History {
    var history = History {}
    if last.attempts is some(attempts) {
      if attempts.set_before() is some(set) { history.add(set) }
      history.add_own(attempts.lightest_kg, true, attempts.first_at)
      history.add_own(last.kg, true, last.at)
    } else {
      history.add(last)
    }

    history
  }
}

pub fn History.new() -> History { History {} }

// Since `was`, one set of `kg` was done. At 0 kg, all that it can do to the bar is to rule it out
// by failing, and then only a completed set brings the bar back.
pub spec fn History.follows(self, was: History, kg: Kg, failed: Bool) -> Bool {
  (kg > 0 or @last_loaded == was.last_loaded)
    and @rules_out_bar == if failed { kg == 0 or was.rules_out_bar } else { false }
}

pub fn History.add(edit self, set: LastSet) {
  @last = set
  if set.kg > 0 { @last_loaded = set }
  @rules_out_bar = set.outcome is :failed and (set.kg == 0 or @rules_out_bar)
}

pub fn History.add_own(edit self, kg: Kg, failed: Bool, now: Moment) {
  @last = after_own_set(@last, kg, failed, now)
  if kg > 0 { @last_loaded = after_own_set(@last_loaded, kg, failed, now) }
  @rules_out_bar = failed and (kg == 0 or @rules_out_bar)
}
