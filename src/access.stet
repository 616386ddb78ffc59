// Who may do what. Handlers find rows through these functions, and don't test the caller
// themselves.
import error
import server/http
import server/private_rows { Private, Reader }
import server/saved_state { Tx }
import ./lifter { Lifter }
import ./state { Authored, State }

// Fails unless the row exists, and the change is made for its author.
pub fn check_author<T>(row: Authored<T>?, tx: Tx) {
  claim succeeds == (row is some(found) and found.author == tx.user_id)

  existing = row else fail error.not_found()
  if existing.author != tx.user_id { fail error.forbidden(code: "not_the_author") }
}

// Who is asking. The field is private, so that a handler can't read anyone else's training.
pub check Viewer { reader: Reader }

pub fn viewer_for(caller: http.SignedIn<Text>) -> Viewer {
  claim result.reader.owner == caller.id

  Viewer { reader: private_rows.read_as(caller.id) }
}

// Who a change is for, which a handler can't set.
pub fn writer_for(tx: Tx) -> Viewer {
  claim result.reader.owner == tx.user_id

  Viewer { reader: private_rows.read_as(tx.user_id) }
}

pub spec fn Viewer.stored_lifter(self, state: State) -> Lifter? {
  stored = try state.lifters.row(@reader.owner)
  @open(stored)
}

// A member who has never trained has no row yet.
pub fn Viewer.lifter(self, state: State) -> Lifter {
  claim identical(result, @stored_lifter(state) else Lifter.new())

  stored = state.lifters.get(@reader.owner) else return Lifter.new()
  @own(stored)
}

// Opens a row, unless it's someone else's.
pub fn Viewer.open<T>(self, stored: Private<T>) -> read T? { stored.read(@reader) }

// Opens a row that was found under the viewer's own id.
pub fn Viewer.own<T: Copy>(self, stored: Private<T>) -> T {
  stored.read(@reader) else panic("a private row is stored under its owner")
}
