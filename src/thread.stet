// The route that shows a trip's thread: its messages, each after all that its writer had seen.
import format
import json { Json }
import server/http { Request, Response, SignedIn }
import server/verbs { Verbs }
import ./access
import ./history { Entry, History, Waiting }
import ./message { Message }
import ./names { MessageId, writer_of }
import ./sessions
import ./state { State }

pub fn add_routes(edit router: http.Router<Text>) {
  // A full trip can be 132 MB of JSON, and take more than the default 256 MiB to show.
  router.with(http.Options { memory: 384 << 20 }, group => {
    group.read("GET /trips/:trip/messages", list)
  })
}

pub data MessageView is Json { id: MessageId, writer: Text, message: format.Flat<Message> }

fn message_view(entry: Entry) -> MessageView {
  shown = Message { ..entry.message, written_at: time_to_show(entry.message) }
  MessageView { id: entry.id, writer: writer_of(entry.id), message: format.Flat(shown) }
}

// A wrong clock never stops a message, but a time that RFC 3339 can't write is left out.
fn time_to_show(message: Message) -> Moment? {
  time = try message.written_at
  year_0 = Moment.from_seconds(-62_167_219_200)
  year_10000 = Moment.from_seconds(253_402_300_800)
  if year_0 <= time < year_10000 { time } else { none }
}

// From the start of the year 0 to the end of 9999.
spec fn is_in_rfc_3339(time: Moment) -> Bool {
  -62_167_219_200_000_000 <= time.micros() < 253_402_300_800_000_000
}

pub data ThreadView is Json {
  messages: List<MessageView>,
  waiting: List<Waiting>,
  latest: List<MessageId>,
}

// It has each message that counts, in the history's order, as it was sent but for its time.
spec fn ThreadView.shows(self, history: History, saved: Map<MessageId, Message>) -> Bool {
  @messages.size == history.entries.size
    and every at, view in @messages { view.shows(history.entries[at]) }
    and history.is_waiting(saved, @waiting)
    and history.is_latest(@latest)
}

spec fn MessageView.shows(self, entry: Entry) -> Bool {
  @id == entry.id
    and @writer == writer_of(entry.id)
    and identical(Message { ..@message.value, written_at: entry.message.written_at }, entry.message)
}

// This isn't in pages, so that whoever cites `latest` has really been sent all that it stands for.
fn list(caller: SignedIn<Text>, request: Request, trip: Str) -> Response {
  // A long one is slow to encode, and in here that holds nobody up.
  sessions.read(request, caller, state => http.json_of(200, thread_for(state, caller.id, trip)))
}

pub fn thread_for(state: State, member_id: Str, trip: Str) -> ThreadView {
  claim succeeds == (state.name_on(trip, member_id) is not none)

  // Whoever cites `latest` replaces all that it stands for, so they must have been shown all of it.
  claim if succeeds {
    any messages: Map<MessageId, Message> {
      any history: History {
        state.has_thread(trip, messages)
          and history.follows_from(messages)
          and result.shows(history, messages)
      }
    }
  }

  // Messages can't be removed, so one time that an app can't parse would spoil the thread for good.
  claim if succeeds {
    every view in result.messages {
      if view.message.value.written_at is some(time) { is_in_rfc_3339(time) }
    }
  }

  messages = access.viewer_for(state, member_id, trip).messages(state)
  history = History.of(messages)
  ThreadView {
    messages: history.entries.map(message_view),
    waiting: history.waiting(messages),
    latest: history.latest(),
  }
}
