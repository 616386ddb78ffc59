// The stored data, and the rules that it follows. Rows are kept in memory, and each change is
// synced to a log on disk before its response is sent.
import server/private_rows { Private }
import server/saved_state { Tx }
import server/store
import ./gym { Gym }
import ./lifter { Lifter }
import ./program { Program }
import ./progress { LoggedSet }

// Anyone who knows this row's id may read it, and only its author may change it.
pub data Authored<T> { author: Text, content: T }

pub data ByAuthor<T> { author: store.Index<Text> }

pub ByAuthor<T: Copy + Owned> is store.Indexes<Text, Authored<T>> {
  fn add_keys(edit self, _id: Text, row: Authored<T>) { @author.add(row.author) }
}

pub type State {
  pub gyms: store.Table<Text, Authored<Gym>, store.InMemory, ByAuthor<Gym>> = store.Table(),
  pub programs: store.Table<Text, Authored<Program>, store.InMemory, ByAuthor<Program>> =
    store.Table(),
  pub lifters: store.Table<Text, Private<Lifter>> = store.Table(),  // by member

  // By member, `key_of` the exercise's name, and an id that sorts by time.
  pub sets: store.Table<(Text, Text, Text), Private<LoggedSet>> = store.Table(),
}

pub State is store.Tables

pub const database = saved_state.Database<State>.new()

// Deletes a batch of a removed member's data, and returns whether there's more. The library calls
// it as that member.
pub fn State.remove_member(edit self, edit tx: Tx, _member_id: Str) -> Bool {
  // A new table won't compile until it's listed here.
  State { gyms: _, programs: _, lifters: _, sets: _ } = self
  for id in @gyms.all_with_key(it => it.author, tx.user_id).keys() { @gyms.remove(id) }
  for id in @programs.all_with_key(it => it.author, tx.user_id).keys() { @programs.remove(id) }
  @lifters.remove(tx.user_id)
  _ = @sets.remove_range(:under(tx.user_id), limit: 1_000)
  @sets.count_under(tx.user_id) > 0
}

pub State is saved_state.Stored {
  keeps_members = true

  // This runs after every change, whichever route made it. If a rule is broken, nothing is saved.
  fn rules(before: State, after: State, edit tx: Tx) {
    // A new table won't compile until it's listed here.
    State { gyms, programs, lifters, sets } = after
    user = tx.user_id

    only_own_gyms = gyms.all_old_rows(before.gyms, row => row.author == user)
      and gyms.all_new_values(before.gyms, row => row.author, author => author == user)
    kept_only_own_gyms = tx.keeps_rule("only its keeper can change a gym", only_own_gyms)
    proved require kept_only_own_gyms

    tx.guard_rule(
      "a member keeps at most 100 gyms",
      gyms.count_by(it => it.author, user) <= 100,
      message: "You have too many gyms.",
    )

    only_own_programs = programs.all_old_rows(before.programs, row => row.author == user)
      and programs.all_new_values(before.programs, row => row.author, author => author == user)
    kept_only_own_programs = tx.keeps_rule("only its coach can change a program", only_own_programs)
    proved require kept_only_own_programs

    tx.guard_rule(
      "a member has at most 100 programs",
      programs.count_by(it => it.author, user) <= 100,
      message: "You have too many programs.",
    )

    only_own_training = lifters.all_changes(before.lifters, (member, _, _) => member == user)
      and lifters.all_new_values(before.lifters, row => row.owner, owner => owner == user)
    kept_only_own_training =
      tx.keeps_rule("only a lifter can change their training", only_own_training)
    proved require kept_only_own_training

    only_own_sets = sets.all_changes(before.sets, ((member, _, _), _, _) => member == user)
      and sets.all_new_values(before.sets, row => row.owner, owner => owner == user)
    kept_only_own_sets = tx.keeps_rule("only a lifter can change their log", only_own_sets)
    proved require kept_only_own_sets

    tx.guard_rule(
      "a lifter logs at most 100,000 sets",
      sets.count_under(user) <= 100_000,
      message: "Your log is full.",
    )
  }
}
