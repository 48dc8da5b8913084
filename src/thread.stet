// The routes that upload a trip's messages and show what comes of them.
import error
import format
import json { Json }
import server/http { Request, Response, SignedIn }
import server/private_rows { Private }
import server/verbs { Verbs }
import ./access
import ./accounts
import ./allowance
import ./crossings { are_crossings, Crossing, crossings_of }
import ./history { Entry, History, Waiting }
import ./message { Message }
import ./names { MessageId, writer_of }
import ./plan { Plan }
import ./state { database, max_messages, max_messages_each, same_writer, State }

pub fn add_routes(edit router: http.Router<Text>) {
  // The largest message takes about 67,000 bytes, if JSON has to escape all of its text and values.
  router.with(http.Options { max_body: 72 << 10 }, group => {
    // allow(mass-assignment): a Message is just what its writer sent. The writer is in its key.
    group.write("PUT /trips/:trip/messages/:id", upload)
  })

  // A full trip of those is 132 MB of JSON, and takes more than the default 256 MiB to show.
  router.with(http.Options { memory: 384 << 20 }, group => {
    group.read("GET /trips/:trip/messages", list)
  })

  router.read("GET /trips/:trip/messages/:id/crossed", list_crossings)
  router.read("GET /trips/:trip/plan", show_plan)
}

// `missing` is the messages that this one cites and that haven't been uploaded.
pub data Receipt is Json { id: MessageId, missing: List<MessageId> }

pub fn receipt_for(state: State, trip: Str, id: MessageId, sent: Message) -> Receipt {
  claim result.id == id and every cited: MessageId {
    result.missing.has(cited) == (sent.saw.has(cited) and state.messages.row((trip, cited)) is none)
  }

  missing = sent.saw.keys().filter(cited => not state.messages.has((trip, cited))).sorted()
  Receipt { id, missing }
}

fn upload(
  caller: SignedIn<Text>,
  request: Request,
  trip: Str,
  id: MessageId,
  sent: Message,
) -> Response {
  // Its id already makes a retry safe. A stored reply would go stale, and take unpaid memory.
  cost = allowance.cost_of(sent)
  allowance.write(request, caller, cost, is_repeat, ignores_idempotency_key: true, (state, tx) => {
    accept(edit state, tx.user_id, trip, id, sent)
  })
}

// Only a message's first upload gets 201. Marking the others by `as_repeat` would add a header.
fn is_repeat(response: Response) -> Bool { response.status == 200 }

pub fn accept(
  edit state: State,
  member_id: Str,
  trip: Str,
  id: MessageId,
  sent: Message,
) -> Response {
  // Whether a message is accepted mustn't depend on what it cites having arrived, or the order of
  // uploads could change the plan.
  claim succeeds
    == ((old state).name_on(trip, member_id) is some(name)
      and name == writer_of(id)
      and (sent.checkpoint is none or (old state).organizer_of(trip) == member_id)
      and not sent.saw.has(id)
      and every other: MessageId {
        if sent.dismisses(other) { other != id and name == writer_of(other) }
      }
      and match (old state).saved_message(trip, id) {
        some(saved) => saved == sent
        none => (old state).messages.count_in(:under(trip)) < 2_000
          and (old state).messages.count_in(same_writer(trip, id)) < 1_000
      })

  // What's accepted is saved as it was sent, and only the first upload of it gets 201.
  claim if succeeds {
    state.saved_message(trip, id) == sent
      and result.status == if (old state).saved_message(trip, id) is none { 201 } else { 200 }
  }

  claim state.messages.differs_only_at((old state).messages, (trip, id))

  viewer = access.viewer_for(state, member_id, trip)
  if sent.dismissed().has(id) {
    fail error.bad_request("A message can't dismiss itself.", code: "dismisses_itself")
  }

  viewer.permit_writing(id, sent)
  if sent.saw.has(id) {
    fail error.bad_request("A message can't cite itself.", code: "cites_itself")
  }

  viewer.permit_dismissing(sent.dismissed())  // Either 400 comes before this 403.

  receipt = receipt_for(state, trip, id, sent)
  if viewer.message(state, id) is some(saved) {
    if saved != sent {
      fail error.conflict("Another message has that id.", code: "id_used")
    }

    return http.json_of(200, receipt)
  }

  if state.messages.count_under(trip) >= max_messages {
    fail error.conflict("A trip has at most {max_messages} messages.", code: "trip_full")
  }

  if state.messages.keys_in(same_writer(trip, id)).size >= max_messages_each {
    fail error.conflict(
      "One person can write at most {max_messages_each} of a trip's messages.",
      code: "share_used",
    )
  }

  state.messages.insert((trip, id), Private(trip, sent))
  http.json_of(201, receipt)
}

pub data MessageView is Json { id: MessageId, writer: Text, message: format.Flat<Message> }

fn message_view(entry: Entry) -> MessageView {
  shown = Message { ..entry.message, written_at: time_to_show(entry.message) }
  MessageView { id: entry.id, writer: writer_of(entry.id), message: format.Flat(shown) }
}

// A wrong clock never stops a message, but a time that RFC 3339 can't write is left out.
fn time_to_show(message: Message) -> Moment? {
  time = try message.written_at
  year_0 = Moment.from_seconds(-62_167_219_200)
  year_10000 = Moment.from_seconds(253_402_300_800)
  if year_0 <= time < year_10000 { time } else { none }
}

// From the start of the year 0 to the end of 9999.
spec fn is_in_rfc_3339(time: Moment) -> Bool {
  -62_167_219_200_000_000 <= time.micros() < 253_402_300_800_000_000
}

pub data ThreadView is Json {
  messages: List<MessageView>,
  waiting: List<Waiting>,
  latest: List<MessageId>,
}

// It has each message that counts, in the history's order, as it was sent but for its time.
spec fn ThreadView.shows(self, history: History, saved: Map<MessageId, Message>) -> Bool {
  @messages.size == history.entries.size
    and every at, view in @messages { view.shows(history.entries[at]) }
    and history.is_waiting(saved, @waiting)
    and history.is_latest(@latest)
}

spec fn MessageView.shows(self, entry: Entry) -> Bool {
  @id == entry.id
    and @writer == writer_of(entry.id)
    and identical(Message { ..@message.value, written_at: entry.message.written_at }, entry.message)
}

// This isn't in pages, so that whoever cites `latest` has really been sent all that it stands for.
fn list(caller: SignedIn<Text>, request: Request, trip: Str) -> Response {
  // A long one is slow to encode, and in here that holds nobody up.
  accounts.read(request, caller, state => http.json_of(200, thread_for(state, caller.id, trip)))
}

pub fn thread_for(state: State, member_id: Str, trip: Str) -> ThreadView {
  claim succeeds == (state.name_on(trip, member_id) is not none)

  // Whoever cites `latest` replaces all that it stands for, so they must have been shown all of it.
  claim if succeeds {
    any messages: Map<MessageId, Message> {
      any history: History {
        state.has_thread(trip, messages)
          and history.follows_from(messages)
          and result.shows(history, messages)
      }
    }
  }

  // Messages can't be removed, so one time that an app can't parse would spoil the thread for good.
  claim if succeeds {
    every view in result.messages {
      if view.message.value.written_at is some(time) { is_in_rfc_3339(time) }
    }
  }

  messages = access.viewer_for(state, member_id, trip).messages(state)
  history = History.of(messages)
  ThreadView {
    messages: history.entries.map(message_view),
    waiting: history.waiting(messages),
    latest: history.latest(),
  }
}

pub data CrossedView is Json { crossed: List<Crossing> }

fn list_crossings(
  caller: SignedIn<Text>,
  request: Request,
  trip: Str,
  id: MessageId,
) -> CrossedView {
  accounts.read(request, caller, state => crossings_for(state, caller.id, trip, id))
}

pub fn crossings_for(state: State, member_id: Str, trip: Str, id: MessageId) -> CrossedView {
  claim if succeeds {
    any messages: Map<MessageId, Message> {
      any history: History {
        state.has_thread(trip, messages)
          and history.follows_from(messages)
          and history.position(id) is some(at)
          and are_crossings(history, at, result.crossed)
      }
    }
  }

  // Someone on the trip is refused only for a message that doesn't count.
  claim if fails and state.name_on(trip, member_id) is not none {
    any messages: Map<MessageId, Message> {
      state.has_thread(trip, messages)
        and (not messages.has(id)
          or any history: History { history.follows_from(messages) and not history.has(id) })
    }
  }

  messages = access.viewer_for(state, member_id, trip).messages(state)
  if not messages.has(id) { fail error.not_found() }

  history = History.of(messages)
  at = history.position(id)
    else fail error.conflict("It's waiting for other messages.", code: "waiting")
  CrossedView { crossed: crossings_of(history, at) }
}

fn show_plan(caller: SignedIn<Text>, request: Request, trip: Str) -> Response {
  accounts.read(request, caller, state => http.json_of(200, plan_for(state, caller.id, trip)))
}

// Everyone on the trip, and nobody else, gets the plan of all of its saved messages.
pub fn plan_for(state: State, member_id: Str, trip: Str) -> Plan {
  claim succeeds == (state.name_on(trip, member_id) is not none)
  claim if fails refusal { identical(refusal, error.not_found()) }
  claim if succeeds {
    any messages: Map<MessageId, Message> {
      state.has_thread(trip, messages) and result.follows_from(messages)
    }
  }

  Plan.of(access.viewer_for(state, member_id, trip).messages(state))
}
