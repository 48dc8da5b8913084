// Reading for a caller who is still signed in. A token is checked when its request begins, and a
// change of password may end it before that request gets to read.
import error
import server/http { Request, SignedIn }
import server/rules
import server/saved_state
import ./state { database, State }

// Reads the state, or fails with 401 if the caller's token has ended since their request began. The
// store does the same for each write.
pub inline fn read<T: Copy + Owned>(
  request: Request,
  caller: SignedIn<Text>,
  show: pure fn(State) -> T fails error.Error,
) -> T {
  state = database.state()  // This comes first, so that it has nothing from after the check.
  sessions = database.members().list_sessions(rules.caller(caller))
  if not sessions.any(session => session.is_current) {
    fail error.new(401, "the session has ended", code: "bad_key")
  }

  saved_state.read(request, state, show)
}
