// Proves that a trip's messages change no reply to anyone who isn't on it, whichever trip they ask
// about, and that leaving changes nothing that the others read of the messages. Nothing calls this
// code. Add a function for each new route that reads messages.
import error
import server/http
import server/private_rows { Private }
import ./access
import ./crossings_route { CrossedView }
import ./history { arrival_order_is_ignored, waiting_ignores_order }
import ./message { Message }
import ./names { MessageId }
import ./plan { Plan, upload_order_is_ignored }
import ./plan_route
import ./state { same_writer, State }
import ./thread { ThreadView }
import ./trips
import ./uploads

// A message that's added to a trip, or put in place of another.
pub data Secret { trip: Text, id: MessageId, message: Message }

fn with_secret(state: State, secret: Secret) -> State {
  var changed = copy state
  changed.messages.put((secret.trip, secret.id), Private(secret.trip, secret.message))
  changed
}

type Outcome<T> = replied(T) | refused(error.Error)

fn outcome<T>(reply: fn() -> T fails error.Error) -> Outcome<T> {
  :replied(reply() catch refusal { return :refused(refusal) })
}

// What the member may read of the trip.
fn readable(state: State, member_id: Str, trip: Str) -> Map<MessageId, Message>? {
  viewer = access.viewer_for(state, member_id, trip) catch _ { return none }
  viewer.messages(state)
}

pub fn reads_keep_secret(
  state: State,
  secret: Secret,
  member_id: Str,
  trip: Str,
  id: MessageId,
) -> ProofOnly<Bool> fails nothing {
  claim result

  changed = with_secret(state, secret)
  spec is_outsider = state.name_on(secret.trip, member_id) is none
  if readable(state, member_id, trip) is some(a) and readable(changed, member_id, trip) is some(b) {
    prove if is_outsider {
      every any_id: MessageId { identical(a.get(any_id), b.get(any_id)) }
    }

    prove if is_outsider { a.has(id) == b.has(id) }
    proof if is_outsider { upload_order_is_ignored(a, b) }
    proof if is_outsider { arrival_order_is_ignored(a, b) }
    proof if is_outsider { waiting_ignores_order(a, b) }
  }

  before = replies(state, member_id, trip, id)
  after = replies(changed, member_id, trip, id)
  proof_only(not is_outsider or identical(before, after))
}

pub fn reads_ignore_leaving(
  state: State,
  leaver_id: Str,
  left_trip: Str,
  member_id: Str,
  trip: Str,
  id: MessageId,
) -> ProofOnly<Bool> fails nothing {
  claim result

  var changed = copy state

  // allow(lost-edit): only the replies are compared.
  leave(edit changed, leaver_id, left_trip) catch _ {}
  spec is_other = member_id != leaver_id
  if readable(state, member_id, trip) is some(a) and readable(changed, member_id, trip) is some(b) {
    prove every any_id: MessageId { identical(a.get(any_id), b.get(any_id)) }
  }

  before = replies(state, member_id, trip, id)
  after = replies(changed, member_id, trip, id)
  proof_only(not is_other or identical(before, after))
}

fn leave(edit state: State, member_id: Str, trip: Str) {
  own_name = error.found(access.viewer_for(state, member_id, trip).trip.people.get(member_id))
  trips.take_off(edit state, member_id, trip, own_name)
}

fn replies(
  state: State,
  member_id: Str,
  trip: Str,
  id: MessageId,
) -> (Outcome<Plan>, Outcome<ThreadView>, Outcome<CrossedView>) {
  (
    outcome(() => plan_route.plan_for(state, member_id, trip)),
    outcome(() => thread.thread_for(state, member_id, trip)),
    outcome(() => crossings_route.crossings_for(state, member_id, trip, id)),
  )
}

pub fn upload_keeps_secret(
  state: State,
  secret: Secret,
  member_id: Str,
  trip: Str,
  id: MessageId,
  sent: Message,
) -> ProofOnly<Bool> fails nothing {
  claim result

  changed = with_secret(state, secret)
  spec is_outsider = state.name_on(secret.trip, member_id) is none
  before = upload(state, member_id, trip, id, sent)
  after = upload(changed, member_id, trip, id, sent)
  prove if is_outsider and trip == secret.trip { identical(before, after) }
  prove if trip != secret.trip {
    state.messages.count_in(:under(trip)) == changed.messages.count_in(:under(trip))
  }

  proof if trip != secret.trip { share_ignores_other_trips(state, secret, trip, id) }

  prove if trip != secret.trip {
    every cited: MessageId {
      identical(state.messages.row((trip, cited)), changed.messages.row((trip, cited)))
    }
  }

  prove if trip != secret.trip {
    identical(
      uploads.receipt_for(state, trip, id, sent),
      uploads.receipt_for(changed, trip, id, sent),
    )
  }

  prove if trip != secret.trip { (before is :replied(_)) == (after is :replied(_)) }
  prove if trip != secret.trip and before is :replied(_) { identical(before, after) }
  prove if trip != secret.trip and before is :refused(_) { identical(before, after) }
  proof_only(not is_outsider or identical(before, after))
}

proof fn share_ignores_other_trips(state: State, secret: Secret, trip: Str, id: MessageId) {
  require trip != secret.trip
  claim with_secret(state, secret).messages.count_in(same_writer(trip, id))
    == state.messages.count_in(same_writer(trip, id))
}

fn upload(
  state: State,
  member_id: Str,
  trip: Str,
  id: MessageId,
  sent: Message,
) -> Outcome<http.Response> {
  var scratch = copy state

  // allow(lost-edit): only the reply is compared.
  outcome(() => uploads.accept(edit scratch, member_id, trip, id, sent))
}
