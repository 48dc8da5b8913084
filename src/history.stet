// Who had seen what. A History is worked out afresh from a trip's messages, and knows nothing of
// when each one arrived.
part placing

import json { Json }
import ./message { Message }
import ./names { MessageId, writer_of }

pub data Entry { id: MessageId, message: Message }

// Messages, each after all that its writer had seen. The rest of the program refers to one by its
// position in `entries`.
pub type History {
  pub readonly entries: List<Entry> = [],
  positions: Map<MessageId, Size> = Map(),
  seen: List<List<Bool>> = [],  // For each entry, which of those before it its writer had seen.
}
  claim @seen.size == @entries.size and every at, row in @seen { row.size == at }
  claim every at, entry in @entries { @positions.get(entry.id) == at }
  claim every id, at in @positions { at < @entries.size and @entries[at].id == id }

  // No message comes before one that it cites, or without it.
  claim every at, entry in @entries {
    every id in entry.message.saw { @positions.get(id) is some(cited) and cited < at }
  }

  // A writer had seen just the messages that they cite, and whatever those had seen.
  claim every later in 0..@entries.size {
    every earlier in 0..later {
      @seen[later][earlier] == any cited in 0..later {
        @entries[later].message.saw.has(@entries[cited].id) and is_or_saw(@seen, cited, earlier)
      }
    }
  }

  claim is_transitive(@seen)

spec fn is_or_saw(seen: [List<Bool>], later: Int, earlier: Int) -> Bool {
  later == earlier
    or (0 <= later < seen.size and 0 <= earlier < seen[later].size and seen[later][earlier])
}

spec fn is_transitive(seen: [List<Bool>]) -> Bool {
  every a in 0..seen.size {
    every b in 0..a {
      every c in 0..b {
        if is_or_saw(seen, a, b) and is_or_saw(seen, b, c) { is_or_saw(seen, a, c) }
      }
    }
  }
}

// Whether the writer of the message at `later` had seen the one at `earlier`.
pub fn History.had_seen(self, later: Size, earlier: Size) -> Bool {
  earlier < later < @seen.size and @seen[later][earlier]
}

pub proof fn seeing_goes_by_citations(history: History, later: Size, earlier: Size) {
  require later < history.entries.size

  claim history.had_seen(later, earlier) == any cited in 0..history.entries.size {
    history.entries[later].message.saw.has(history.entries[cited].id)
      and (cited == earlier or history.had_seen(cited, earlier))
  }
}

// Whether two messages were written without knowledge of each other.
pub fn History.crossed(self, a: Size, b: Size) -> Bool {
  claim result == not (a == b or @had_seen(a, b) or @had_seen(b, a))

  a != b and not @had_seen(a, b) and not @had_seen(b, a)
}

pub spec fn History.has(self, id: MessageId) -> Bool { @positions.has(id) }

pub spec fn History.has_all(self, ids: Set<MessageId>) -> Bool {
  every id in ids { @has(id) }
}

// Whether this is the history of these messages: none is made up or altered, and a message is here
// once all that it cites are.
pub spec fn History.follows_from(self, messages: Map<MessageId, Message>) -> Bool {
  every entry in @entries {
    messages.get(entry.id) is some(sent) and identical(sent, entry.message)
  } and every id, sent in messages { @has(id) == @has_all(sent.saw) }
}

pub fn History.position(self, id: MessageId) -> Size? {
  claim every at: Size { (result == at) == (@entries.get(at)?.id == id) }

  @positions.get(id)
}

// A message that's left out of the history, and those that it cites which aren't there either.
pub data Waiting is Json { id: MessageId, waits_for: List<MessageId> }

// Whether a message that counts has dismissed this one.
pub spec fn History.has_dismissed(self, id: MessageId) -> Bool {
  any entry in @entries { entry.message.dismisses(id) }
}

// Whether these are the messages that don't count and haven't been dismissed, each once and with
// just what it waits for.
pub spec fn History.is_waiting(
  self,
  messages: Map<MessageId, Message>,
  waiting: [Waiting],
) -> Bool {
  @are_listed(messages, waiting.map(held => held.id)) and every held in waiting {
    messages.get(held.id) is some(sent) and @are_absent(sent.saw.keys(), held.waits_for)
  }
}

spec fn History.are_listed(self, messages: Map<MessageId, Message>, ids: [MessageId]) -> Bool {
  opaque
  ids.strictly_sorted((a, b) => a < b) and every id: MessageId {
    ids.has(id) == (messages.has(id) and not @has(id) and not @has_dismissed(id))
  }
}

// Whether `absent` is those of the ids that aren't in the history, in order.
spec fn History.are_absent(self, ids: [MessageId], absent: [MessageId]) -> Bool {
  absent.strictly_sorted((a, b) => a < b)
    and every id: MessageId { absent.has(id) == (ids.has(id) and not @has(id)) }
}

// My message never drops out of sight, unless I said so in one that everyone can read. The last
// `require` is what `State.rules` asks of each message that's saved.
pub proof fn only_its_writer_hides_a_message(
  messages: Map<MessageId, Message>,
  history: History,
  waiting: [Waiting],
  id: MessageId,
) {
  require messages.has(id) and history.follows_from(messages)
  require history.is_waiting(messages, waiting)
  require every other, sent in messages {
    if sent.dismisses(id) { writer_of(other) == writer_of(id) }
  }

  claim history.has(id) or waiting.map(held => held.id).has(id) or any entry in history.entries {
    writer_of(entry.id) == writer_of(id) and entry.message.dismisses(id)
  }
}

pub proof fn waiting_ignores_order(a: Map<MessageId, Message>, b: Map<MessageId, Message>) {
  require every id: MessageId { identical(a.get(id), b.get(id)) }
  claim if History.of(a) returns history
      and history.waiting(a) returns first
      and history.waiting(b) returns second {
    identical(first, second)
  }

  if History.of(a) returns history
      and history.waiting(a) returns first
      and history.waiting(b) returns second {
    waiting_is_fixed(history, a, b, first, second)
  }
}

// The same messages have just one such list.
proof fn waiting_is_fixed(
  history: History,
  a: Map<MessageId, Message>,
  b: Map<MessageId, Message>,
  first: [Waiting],
  second: [Waiting],
) {
  require every id: MessageId { identical(a.get(id), b.get(id)) }
  require history.is_waiting(a, first) and history.is_waiting(b, second)
  claim identical(first, second)

  spec (ids_a, ids_b) = (first.map(held => held.id), second.map(held => held.id))
  prove identical(ids_a, ids_b) by { same_members_sorted(ids_a, ids_b, (x, y) => x < y) }
  prove every i in 0..first.size { identical(first[i].waits_for, second[i].waits_for) } by {
    same_members_sorted(first[i].waits_for, second[i].waits_for, (x, y) => x < y)
  }
}

// It doesn't give what they say. Someone who answered one would be taken to have seen its past too.
pub fn History.waiting(self, messages: Map<MessageId, Message>) -> List<Waiting> {
  claim @is_waiting(messages, result)

  ids = @ids_to_list(messages)
  waiting = ids.map(id => Waiting { id, waits_for: @absent(messages[id].saw.keys()) })
  prove identical(waiting.map(held => held.id), ids)
  waiting
}

fn History.ids_to_list(self, messages: Map<MessageId, Message>) -> List<MessageId> {
  claim @are_listed(messages, result)

  dismissed = @dismissed()
  @absent(messages.keys()).filter(id => not dismissed.has(id))
}

// Being dismissed keeps a message out of `waiting`, and withdraws its approvals. The rest of it
// still counts if its past arrives.
pub fn History.dismissed(self) -> Set<MessageId> {
  claim every id: MessageId { result.has(id) == @has_dismissed(id) }

  var ids = Set<MessageId>()
  for entry in @entries { ids.extend(entry.message.dismissed()) }
  ids
}

fn History.absent(self, ids: [MessageId]) -> List<MessageId> {
  proved require every j in 0..ids.size {
    every i in 0..j { ids[i] != ids[j] }
  }

  claim @are_absent(ids, result)

  ids.filter(id => not @positions.has(id)).sorted()
}

// Whether these are the messages that no other has seen.
pub spec fn History.is_latest(self, ids: [MessageId]) -> Bool {
  every id in ids { @has(id) } and every at, entry in @entries {
    ids.has(entry.id) == not any later in 0..@entries.size { @had_seen(later, at) }
  }
}

// Whether someone who cites these messages has seen the one at `at`.
pub spec fn History.is_covered_by(self, ids: [MessageId], at: Size) -> Bool {
  any cited in 0..@entries.size {
    ids.has(@entries[cited].id) and (cited == at or @had_seen(cited, at))
  }
}

pub proof fn latest_covers_everything(history: History, latest: [MessageId], at: Size) {
  require history.is_latest(latest) and at < history.entries.size
  claim history.is_covered_by(latest, at)
  decreases history.entries.size - at

  if latest.has(history.entries[at].id) { return }
  prove every later in 0..history.entries.size {
    if history.had_seen(later, at) { history.is_covered_by(latest, at) }
  } by {
    latest_covers_everything(history, latest, later)
  }
}

proof fn seen_is_cited(history: History, later: Size, at: Size) {
  require history.had_seen(later, at)
  claim any entry in history.entries { entry.message.saw.has(history.entries[at].id) }
  decreases later

  prove every cited in 0..later {
    if history.had_seen(cited, at) {
      any entry in history.entries { entry.message.saw.has(history.entries[at].id) }
    }
  } by {
    seen_is_cited(history, cited, at)
  }
}

// The messages that no other has seen. To cite these is to cite the whole history.
pub fn History.latest(self) -> List<MessageId> {
  claim @is_latest(result)

  var cited = Set<MessageId>()
  for done, entry in @entries {
    invariant every id: MessageId {
      cited.has(id) == any i in 0..done { @entries[i].message.saw.has(id) }
    }

    cited.add_all(entry.message.saw)
  }

  prove every at in 0..@entries.size {
    every later in 0..@entries.size {
      if @had_seen(later, at) { cited.has(@entries[at].id) }
    }
  } by {
    seen_is_cited(self, later, at)
  }

  prove every at in 0..@entries.size {
    every later in 0..@entries.size {
      if @entries[later].message.saw.has(@entries[at].id) { @had_seen(later, at) }
    }
  }

  @entries.filter(entry => not cited.has(entry.id)).map(entry => entry.id)
}

// For each entry, whether someone who cites `saw` has seen it.
fn History.seen_through(self, saw: Set<MessageId>) -> List<Bool> {
  claim result.size == @entries.size
  claim every earlier in 0..@entries.size {
    result[earlier] == any cited in 0..@entries.size {
      saw.has(@entries[cited].id) and is_or_saw(@seen, cited, earlier)
    }
  }

  var row = List.filled(@entries.size, false)
  for at in reverse 0..@entries.size {
    invariant every earlier in 0..row.size {
      row[earlier] == any cited in at..row.size {
        saw.has(@entries[cited].id) and is_or_saw(@seen, cited, earlier)
      }
    }

    // If it's already marked, so is all that it had seen.
    if not row[at] and saw.has(@entries[at].id) {
      mark_all(edit row, @seen[at])
      row[at] = true
    }
  }

  row
}

fn mark_all(edit row: [Bool], marks: [Bool]) {
  require marks.size <= row.size
  claim every i in 0..row.size { row[i] == ((old row)[i] or (i < marks.size and marks[i])) }

  for i, is_marked in marks { row[i] = row[i] or is_marked }
}

fn History.add(edit self, take entry: Entry) {
  proved require not @has(entry.id) and @has_all(entry.message.saw)
  claim every id: MessageId { @has(id) == ((old self).has(id) or id == (old entry).id) }
  claim @entries == old @entries + [old entry]

  row = @seen_through(entry.message.saw)
  @positions[entry.id] = @entries.size
  @seen.push(row)
  @entries.push(entry)
}

// Leaves out each message that cites one that isn't here, directly or through others. Until that
// one arrives, nobody can tell what its writer had seen.
pub fn History.of(messages: Map<MessageId, Message>) -> History {
  claim result.follows_from(messages)

  place(in_id_order(messages))
}

// This is the only step that sees the order of the Map, and it leaves no trace of it.
fn in_id_order(messages: Map<MessageId, Message>) -> List<Entry> {
  claim has_distinct_ids(result)
  claim every entry in result {
    messages.get(entry.id) is some(sent) and identical(sent, entry.message)
  }

  claim every id, _ in messages {
    any entry in result { entry.id == id }
  }

  messages.keys().sorted().map(id => Entry { id, message: messages[id] })
}

pub proof fn arrival_order_is_ignored(a: Map<MessageId, Message>, b: Map<MessageId, Message>) {
  require every id: MessageId { identical(a.get(id), b.get(id)) }
  claim if History.of(a) returns first {
    if History.of(b) returns second { identical(first, second) }
  }

  spec (ids_a, ids_b) = (a.keys().sorted(), b.keys().sorted())
  prove every id in ids_a { b.has(id) }
  prove every id in ids_b { a.has(id) }
  prove identical(ids_a, ids_b) by { same_members_sorted(ids_a, ids_b, (x, y) => x < y) }
  prove identical(in_id_order(a), in_id_order(b))
}

// Take any messages that have arrived, along with all that their writers had seen, in the order
// they were written. They all count, whatever else is lost, late or in a circle of citations.
pub proof fn counts_once_its_past_has_arrived(
  messages: Map<MessageId, Message>,
  history: History,
  written: [MessageId],
) {
  require history.follows_from(messages)
  require every at, id in written {
    messages.get(id) is some(sent) and every cited in sent.saw { written[..at].has(cited) }
  }

  claim every id in written { history.has(id) }
  decreases written.size

  if written.last() is some(last) {
    counts_once_its_past_has_arrived(messages, history, written[..written.size - 1])
  }
}
