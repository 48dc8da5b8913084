// The route that uploads a message, and the rules on which messages are accepted.
import error
import json { Json }
import server/http { Request, Response, SignedIn }
import server/private_rows { Private }
import server/verbs { Verbs }
import ./access
import ./allowance
import ./message { Message }
import ./names { MessageId, writer_of }
import ./state { max_messages, max_messages_each, same_writer, State }

pub fn add_routes(edit router: http.Router<Text>) {
  // The largest message takes about 67,000 bytes, if JSON has to escape all of its text and values.
  router.with(http.Options { max_body: 72 << 10 }, group => {
    // allow(mass-assignment): a Message is just what its writer sent. The writer is in its key.
    group.write("PUT /trips/:trip/messages/:id", upload)
  })
}

// `missing` is the messages that this one cites and that haven't been uploaded.
pub data Receipt is Json { id: MessageId, missing: List<MessageId> }

pub fn receipt_for(state: State, trip: Str, id: MessageId, sent: Message) -> Receipt {
  claim result.id == id and every cited: MessageId {
    result.missing.has(cited) == (sent.saw.has(cited) and state.messages.row((trip, cited)) is none)
  }

  missing = sent.saw.keys().filter(cited => not state.messages.has((trip, cited))).sorted()
  Receipt { id, missing }
}

fn upload(
  caller: SignedIn<Text>,
  request: Request,
  trip: Str,
  id: MessageId,
  sent: Message,
) -> Response {
  // Its id already makes a retry safe. A stored reply would go stale, and take unpaid memory.
  cost = allowance.cost_of(sent)
  allowance.write(request, caller, cost, is_repeat, ignores_idempotency_key: true, (state, tx) => {
    accept(edit state, tx.user_id, trip, id, sent)
  })
}

// Only a message's first upload gets 201. Marking the others by `as_repeat` would add a header.
fn is_repeat(response: Response) -> Bool { response.status == 200 }

pub fn accept(
  edit state: State,
  member_id: Str,
  trip: Str,
  id: MessageId,
  sent: Message,
) -> Response {
  // Whether a message is accepted mustn't depend on what it cites having arrived, or the order of
  // uploads could change the plan.
  claim succeeds
    == ((old state).name_on(trip, member_id) is some(name)
      and name == writer_of(id)
      and (sent.checkpoint is none or (old state).organizer_of(trip) == member_id)
      and not sent.saw.has(id)
      and every other: MessageId {
        if sent.dismisses(other) { other != id and name == writer_of(other) }
      }
      and match (old state).saved_message(trip, id) {
        some(saved) => saved == sent
        none => (old state).messages.count_in(:under(trip)) < 2_000
          and (old state).messages.count_in(same_writer(trip, id)) < 1_000
      })

  // What's accepted is saved as it was sent, and only the first upload of it gets 201.
  claim if succeeds {
    state.saved_message(trip, id) == sent
      and result.status == if (old state).saved_message(trip, id) is none { 201 } else { 200 }
  }

  claim state.messages.differs_only_at((old state).messages, (trip, id))

  // A message that breaks several rules gets the first of these refusals. README.md promises this
  // order to apps, so the 400s and 403s have to stay interleaved.
  viewer = access.viewer_for(state, member_id, trip)  // 404
  refuse_dismissing_itself(id, sent)                  // 400 dismisses_itself
  viewer.permit_checkpoint(sent.checkpoint)           // 403 not_organizer
  viewer.permit_using_id(id)                          // 403 not_your_id
  refuse_citing_itself(id, sent)                      // 400 cites_itself
  viewer.permit_dismissing(sent.dismissed())          // 403 not_your_id

  // A repeat comes before the limits, so that a retry works on a full trip.
  receipt = receipt_for(state, trip, id, sent)
  if viewer.message(state, id) is some(saved) {
    if saved != sent {
      fail error.conflict("Another message has that id.", code: "id_used")
    }

    return http.json_of(200, receipt)
  }

  refuse_past_limits(state, trip, id)  // 409 trip_full, and then share_used
  state.messages.insert((trip, id), Private(trip, sent))
  http.json_of(201, receipt)
}

fn refuse_dismissing_itself(id: MessageId, sent: Message) {
  if sent.dismissed().has(id) {
    fail error.bad_request("A message can't dismiss itself.", code: "dismisses_itself")
  }
}

fn refuse_citing_itself(id: MessageId, sent: Message) {
  if sent.saw.has(id) {
    fail error.bad_request("A message can't cite itself.", code: "cites_itself")
  }
}

fn refuse_past_limits(state: State, trip: Str, id: MessageId) {
  if state.messages.count_under(trip) >= max_messages {
    fail error.conflict("A trip has at most {max_messages} messages.", code: "trip_full")
  }

  if state.messages.keys_in(same_writer(trip, id)).size >= max_messages_each {
    fail error.conflict(
      "One person can write at most {max_messages_each} of a trip's messages.",
      code: "share_used",
    )
  }
}
