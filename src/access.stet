// Who may do what. Handlers find rows through these functions, and don't test the caller
// themselves.
import error
import server/saved_state { Tx }
import ./state { Authored }

// Fails unless the row exists, and the change is made for its author.
pub fn check_author<T>(row: Authored<T>?, tx: Tx) {
  claim succeeds == (row is some(found) and found.author == tx.user_id)

  existing = row else fail error.not_found()
  if existing.author != tx.user_id { fail error.forbidden(code: "not_the_author") }
}
