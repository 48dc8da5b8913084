// The stored data, and the rules that it follows. Rows are kept in memory, and each change is
// synced to a log on disk before its response is sent.
import server/private_rows { Private }
import server/saved_state { Tx }
import server/store
import ./message { Message }
import ./names { MessageId, Name, writer_of }

pub const max_messages = 2_000
pub const max_messages_each = 1_000
pub const max_people = 100
pub const max_trips_organized = 10_000

pub type Title = Text where 1 <= it.char_count() <= 200

// One journey of an artwork, with its own people, messages and plan.
pub data Trip {
  title: Title,
  organizer: Text,          // a member's id
  people: Map<Text, Name>,  // by member's id, including the organizer
}

fn Trip.has_organizer(self) -> Bool { @people.has(@organizer) }

// Whether all that has changed is that this member is no longer on it.
fn Trip.is_left_by(self, member_id: Str, was: Trip) -> Bool {
  var expected = copy was
  _ = expected.people.swap_remove(member_id)
  was.people.has(member_id) and self == expected
}

pub data TripIndexes {
  organizer: store.Index<Text>,
  person: store.Index<Text>,

  // By a person's id and the organizer's name, so that a stranger's trips don't slow a list that's
  // narrowed to someone else's.
  person_and_organizer: store.Index<(Text, Text)>,
}

pub TripIndexes is store.Indexes<Text, Private<Trip>> {
  fn add_keys(edit self, _id: Text, stored: Private<Trip>) {
    claim every key: (Text, Text) {
      if @person_and_organizer.has(key) and not (old @person_and_organizer).has(key) {
        saved = stored.read_for_index(@person_and_organizer)
        saved.people.get(saved.organizer) is some(organizer) and organizer == key.1
      }
    }

    @organizer.add(stored.read_for_index(@organizer).organizer)
    for member_id in stored.read_for_index(@person).people.keys() { @person.add(member_id) }

    trip = stored.read_for_index(@person_and_organizer)
    name = trip.people.get(trip.organizer) else return  // `State.rules` refuses such a trip.
    for member_id in trip.people.keys() { @person_and_organizer.add((member_id, name)) }
  }
}

// Each row is private to its trip, so only access.stet can look inside it.
pub type State {
  pub trips: store.Table<Text, Private<Trip>, store.InMemory, TripIndexes> = store.Table(),

  // By trip and message id. Nothing says when a message arrived, so no plan can depend on that.
  pub messages: store.Table<(Text, Text), Private<Message>> = store.Table(),
}

pub State is store.Tables

// The keys of a trip's messages by this id's writer. `;` is the byte after `:`. This isn't a
// `:prefix`, because a proof can't tell that one of those stays within its trip.
pub fn same_writer(trip_id: Str, id: Str) -> store.Range<(Text, Text)> {
  :between((trip_id, "{writer_of(id)}:"), (trip_id, "{writer_of(id)};"))
}

// A member's name on a trip, or none if they aren't on it.
pub spec fn State.name_on(self, trip_id: Str, member_id: Str) -> Name? {
  stored = try @trips.row(trip_id)
  (try stored.read(private_rows.read_as(trip_id))).people.get(member_id)
}

pub spec fn State.organizer_of(self, trip_id: Str) -> Text? {
  stored = try @trips.row(trip_id)
  (try stored.read(private_rows.read_as(trip_id))).organizer
}

pub spec fn State.saved_message(self, trip_id: Str, id: Str) -> Message? {
  stored = try @messages.row((trip_id, id))
  stored.read(private_rows.read_as(trip_id))
}

// Whether these are just the messages that are saved for the trip.
pub spec fn State.has_thread(self, trip_id: Str, messages: Map<MessageId, Message>) -> Bool {
  every id: MessageId { identical(messages.get(id), @saved_message(trip_id, id)) }
}

pub const database = saved_state.Database<State>.new()

pub State is saved_state.Stored {
  keeps_members = true

  // This runs after every change. If a rule is broken, nothing is saved.
  fn rules(before: State, after: State, edit tx: Tx) {
    State { trips, messages } = after  // A new table won't compile until it's listed here.

    only_organizer = trips.all_changes(before.trips, (id, old_row, new_row) => {
      reader = private_rows.read_as(id)
      stored = (old_row else new_row) else return true
      was = stored.read(reader) else return false
      if was.organizer == tx.user_id { return true }
      (new_row else return false).read(reader) is some(trip) and trip.is_left_by(tx.user_id, was)
    })

    kept_by_organizer =
      tx.keeps_rule("only its organizer changes a trip, but others may leave", only_organizer)
    proved require kept_by_organizer

    organizer_stays = trips.all_changes(before.trips, (id, old_row, new_row) => {
      reader = private_rows.read_as(id)
      trip = (new_row else return false).read(reader) else return false
      was = (old_row else return trip.has_organizer()).read(reader) else return false

      // A proof starts from any rows at all, so it's only asked to keep what was already true.
      trip.organizer == was.organizer and (trip.has_organizer() or not was.has_organizer())
    })

    kept_organizer =
      tx.keeps_rule("a trip is never removed, and keeps its organizer", organizer_stays)
    proved require kept_organizer

    organized = trips.count_by(it => it.organizer, tx.user_id)
    tx.guard_rule(
      "a member organizes a limited number of trips",
      organized <= max_trips_organized,
      message: "You organize too many trips.",
    )

    messages_are_fixed = messages.all_old_rows(before.messages, _ => false)
    kept_fixed = tx.keeps_rule("a message is never changed or removed", messages_are_fixed)
    proved require kept_fixed

    signed_by_writer = messages.all_changes(before.messages, ((trip_id, id), _, _) => {
      stored = before.trips.get(trip_id) else return false
      trip = stored.read(private_rows.read_as(trip_id)) else return false
      trip.people.get(tx.user_id) is some(name) and name == writer_of(id)
    })

    kept_signed =
      tx.keeps_rule("people write to their own trips, in their own name", signed_by_writer)
    proved require kept_signed

    terms_by_organizer = messages.all_changes(before.messages, ((trip_id, _), _, new_row) => {
      reader = private_rows.read_as(trip_id)
      message = (new_row else return true).read(reader) else return false
      if message.checkpoint is none { return true }
      stored = before.trips.get(trip_id) else return false
      stored.read(reader)?.organizer == tx.user_id
    })

    kept_terms = tx.keeps_rule("only a trip's organizer sets a checkpoint", terms_by_organizer)
    proved require kept_terms

    dismissed_by_writer = messages.all_changes(before.messages, ((trip_id, id), _, new_row) => {
      message = (new_row else return true).read(private_rows.read_as(trip_id)) else return false
      message.dismissed().all(other => writer_of(other) == writer_of(id))
    })

    kept_own = tx.keeps_rule("only its writer dismisses a message", dismissed_by_writer)
    proved require kept_own

    room_is_shared = messages.all_changes(before.messages, ((trip_id, id), _, _) => {
      2 * messages.keys_in(same_writer(trip_id, id)).size <= max_messages
    })

    kept_shared = tx.keeps_rule("nobody takes over half of a trip's room", room_is_shared)
    proved require kept_shared
  }
}
