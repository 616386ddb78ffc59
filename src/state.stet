// The stored data, and the rules that it follows. Rows are kept in memory, and each change is
// synced to a log on disk before its response is sent.
import server/private_rows { Private }
import server/saved_state { Tx }
import server/store
import ./access
import ./gym { Gym }
import ./lifter { Lifter }
import ./program { Program }
import ./progress { LoggedSet }
import ./session { Histories }
import ./values { key_of }

// Anyone who knows this row's id may read it, and only its author may change it.
pub data Authored<T> { author: Text, content: T }

pub data ByAuthor<T> { author: store.Index<Text> }

pub ByAuthor<T: Copy + Owned> is store.Indexes<Text, Authored<T>> {
  fn add_keys(edit self, _id: Text, row: Authored<T>) { @author.add(row.author) }
}

pub type State {
  pub gyms: store.Table<Text, Authored<Gym>, store.InMemory, ByAuthor<Gym>> = store.Table(),
  pub programs: store.Table<Text, Authored<Program>, store.InMemory, ByAuthor<Program>> =
    store.Table(),
  pub lifters: store.Table<Text, Private<Lifter>> = store.Table(),  // by member

  // By member, `key_of` the exercise's name, and an id that sorts by time.
  pub sets: store.Table<(Text, Text, Text), Private<LoggedSet>> = store.Table(),
}

pub State is store.Tables

pub const database = saved_state.Database<State>.new()

// If a gym has been deleted, no equipment is known to be there, but a lifter can still report the
// set that they were doing.
pub fn State.gym_at(self, id: Str) -> Gym {
  claim if @gyms.row(id) is some(row) { result == row.content } else { result.bars.size == 0 }

  @gyms.get(id)?.content else no_gym()
}

// The session's gym as it is now.
pub fn State.gym_of(self, lifter: Lifter) -> Gym {
  if lifter.session is some(open) { @gym_at(open.gym_id) } else { no_gym() }
}

fn no_gym() -> Gym { Gym { name: "No gym", bars: [], plates: [] } }

// How many exercises a member's log has. This reads one key of each, and skips its other sets.
pub fn State.count_exercises(self, member: Str) -> Size {
  var count = 0, found = @sets.all().under(member).limit(1).keys()
  while copy found is [(_, exercise, _)] {
    count += 1
    found = @sets.all().under(member).after((member, exercise)).limit(1).keys()
  }

  count
}

fn has_left(tx: Tx) -> Bool { tx.members.get(tx.user_id) is none }

// Deletes a batch of a removed member's data, and returns whether there's more. The library calls
// it as that member.
pub fn State.remove_member(edit self, edit tx: Tx, _member_id: Str) -> Bool {
  require has_left(tx)

  // A new table won't compile until it's listed here.
  State { gyms: _, programs: _, lifters: _, sets: _ } = self
  for id in @gyms.all_with_key(it => it.author, tx.user_id).keys() { @gyms.remove(id) }
  for id in @programs.all_with_key(it => it.author, tx.user_id).keys() { @programs.remove(id) }
  @lifters.remove(tx.user_id)
  _ = @sets.remove_range(:under(tx.user_id), limit: 1_000)
  @sets.count_under(tx.user_id) > 0
}

pub State is saved_state.Stored {
  keeps_members = true

  // This runs after every change, whichever route made it. If a rule is broken, nothing is saved.
  fn rules(before: State, after: State, edit tx: Tx) {
    // A new table won't compile until it's listed here.
    State { gyms, programs, lifters, sets } = after
    user = tx.user_id

    only_own_gyms = gyms.all_old_rows(before.gyms, row => row.author == user)
      and gyms.all_new_values(before.gyms, row => row.author, author => author == user)
    kept_only_own_gyms = tx.keeps_rule("only its keeper can change a gym", only_own_gyms)
    proved require kept_only_own_gyms

    tx.guard_rule(
      "a member keeps at most 100 gyms",
      gyms.count_by(it => it.author, user) <= 100,
      message: "You have too many gyms.",
    )

    only_own_programs = programs.all_old_rows(before.programs, row => row.author == user)
      and programs.all_new_values(before.programs, row => row.author, author => author == user)
    kept_only_own_programs = tx.keeps_rule("only its coach can change a program", only_own_programs)
    proved require kept_only_own_programs

    tx.guard_rule(
      "a member has at most 100 programs",
      programs.count_by(it => it.author, user) <= 100,
      message: "You have too many programs.",
    )

    only_own_training = lifters.all_changes(before.lifters, (member, _, _) => member == user)
      and lifters.all_new_values(before.lifters, row => row.owner, owner => owner == user)
    kept_only_own_training =
      tx.keeps_rule("only a lifter can change their training", only_own_training)
    proved require kept_only_own_training

    only_own_sets = sets.all_changes(before.sets, ((member, _, _), _, _) => member == user)
      and sets.all_new_values(before.sets, row => row.owner, owner => owner == user)
    kept_only_own_sets = tx.keeps_rule("only a lifter can change their log", only_own_sets)
    proved require kept_only_own_sets

    tx.guard_rule(
      "a lifter logs at most 100,000 sets",
      sets.count_under(user) <= 100_000,
      message: "Your log is full.",
    )

    is_leaving = has_left(tx)
    log_is_fixed =
      sets.all_changes(before.sets, (_, was, now) => was is none or (now is none and is_leaving))
    kept_log_is_fixed = tx.keeps_rule("a logged set stays until its lifter leaves", log_is_fixed)
    proved require kept_log_is_fixed

    one_set = sets.size() <= before.sets.size() + 1
    kept_one_set = tx.keeps_rule("a change logs at most one set", one_set)
    proved require kept_one_set

    // Loads follow from the histories, so the next three rules tie those to the log.
    viewer = access.writer_for(tx)
    logged_is_last = sets.all_changes(before.sets, ((_, exercise, _), _, now) => {
      if now is some(row) {
        viewer.open(row) is some(set)
          and key_of(set.exercise) == exercise
          and set.at == tx.now
          and (set.is_for_record
            or (lifters.get(user) is some(stored)
              and viewer.open(stored) is some(lifter)
              and lifter.histories.get(exercise)?.last is some(last)
              and (last.kg, last.at, last.outcome is :failed) == (set.kg, set.at, set.failed)))
      } else {
        true
      }
    })

    kept_logged_is_last = tx.keeps_rule("a new set becomes its exercise's last", logged_is_last)
    proved require kept_logged_is_last

    change_is_logged = lifters.all_changes(before.lifters, (_, was, now) => {
      if now is none { return is_leaving }
      changed_between(histories_in(was, viewer), histories_in(now, viewer)).all(exercise => {
        sets.count_under((user, exercise)) > before.sets.count_under((user, exercise))
      })
    })

    kept_change_is_logged = tx.keeps_rule("only a logged set changes a history", change_is_logged)
    proved require kept_change_is_logged

    only_recorded = sets.all_changes(before.sets, (_, _, now) => {
      is_for_record = now is some(row) and viewer.open(row) is some(set) and set.is_for_record
      not is_for_record or lifters.all_changes(before.lifters, (_, _, _) => false)
    })

    kept_only_recorded = tx.keeps_rule("a set for the record changes no training", only_recorded)
    proved require kept_only_recorded
  }
}

const no_histories: Histories = Map()

fn histories_in(row: Private<Lifter>?, viewer: access.Viewer) -> read Histories {
  if row is some(stored) and viewer.open(stored) is some(lifter) {
    lifter.histories
  } else {
    no_histories
  }
}

// The exercises whose history was added, changed or dropped.
fn changed_between(before: Histories, after: Histories) -> List<Text> {
  claim every key in result { before.get(key) != after.get(key) }
  claim every key: Text { before.get(key) == after.get(key) or result.has(key) }

  var changed = List<Text>()
  for key, history in after {
    if before.get(key) != history { changed.push(key) }
  }

  for key, _ in before {
    if not after.has(key) { changed.push(key) }
  }

  changed
}
