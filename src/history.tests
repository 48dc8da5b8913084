import random
import ./samples {
  complete, Draft, Messages, model_waiting, seen_by, with_dismissal, written, wrote,
}

fn ids(history: History) -> List<MessageId> { history.entries.map(entry => entry.id) }

test "a writer has seen what they cite, and what that had seen" {
  history = History.of(Map.of_pairs([
    wrote("ann:1"),
    wrote("bo:1", "ann:1"),
    wrote("bo:2", "bo:1"),
    wrote("cy:1", "ann:1"),
  ]))

  expect ids(history) == ["ann:1", "bo:1", "cy:1", "bo:2"]
  expect history.had_seen(3, 0) and not history.had_seen(0, 3)
  expect history.crossed(2, 3) and not history.crossed(0, 3) and not history.crossed(1, 1)
  expect history.latest() == ["cy:1", "bo:2"]
}

test "a message waits for all that its writer had seen" {
  var messages = Map.of_pairs([wrote("ann:1", "bo:1"), wrote("bo:1", "cy:1")])
  expect ids(History.of(messages)).is_empty()

  (id, message) = wrote("cy:1")
  messages[id] = message
  expect ids(History.of(messages)) == ["cy:1", "bo:1", "ann:1"]
}

test "messages that cite each other never count" {
  messages = Map.of_pairs([
    wrote("ann:1", "bo:1"),
    wrote("bo:1", "ann:1"),
    wrote("cy:1", "cy:1"),
    wrote("cy:2"),
  ])

  expect ids(History.of(messages)) == ["cy:2"]
}

fn expect_history_matches_model(messages: Messages) {
  history = History.of(messages)
  placed = ids(history)
  expect placed.sorted() == complete(messages)
  waiting = history.waiting(messages)
  expect waiting.map(held => held.id) == model_waiting(messages)
  for held in waiting {
    expect not held.waits_for.is_empty()
    expect held.waits_for == messages[held.id].saw.keys().filter(id => not placed.has(id)).sorted()
  }

  expect Set.of(history.latest()).size == history.latest().size
  for later, id in placed {
    seen = seen_by(messages, id)
    for earlier, other in placed { expect history.had_seen(later, earlier) == seen.has(other) }
    expect history.latest().has(id) == not placed.any(other => seen_by(messages, other).has(id))
  }
}

test "a history agrees with the model" (drafts: List<Draft>) {
  expect_history_matches_model(written(drafts))
}

test "a history is the same in any order of arrival" (drafts: List<Draft>, seed: u64) {
  messages = written(drafts)
  var arrivals = messages.keys(), rng = random.new(seed)
  rng.shuffle(edit arrivals)
  shuffled = Map.of(arrivals, id => (id, messages[id]))
  expect History.of(shuffled).entries == History.of(messages).entries
}

// Drawn messages cite only earlier ones. These also cite later ones, themselves and a lost one.
test "a history agrees with the model for every way that three messages can cite" {
  names = ["ann:1", "bo:1", "cy:1", "lost:1"]
  for citations in 0..1 << 12 {
    messages = Map.of_pairs(List.filled_by(3, at => {
      saw = List.filled_by(4, i => if ((citations >> (at * 4 + i)) & 1) == 1 {
        names[i]
      } else {
        ""
      })

      wrote(names[at], saw.join(" "))
    }))

    expect_history_matches_model(messages)
  }
}

// Few drawn messages are stuck, and none is in a circle.
test "a history agrees with the model for every way that three messages can cite one and dismiss" {
  names = ["ann:1", "ann:2", "ann:3", "ann:lost", ""]
  for citations in 0..125 {
    for dismissals in 0..64 {
      messages = Map.of_pairs(List.filled_by(3, at => {
        (next, last) = (names[(at + 1) % 3], names[(at + 2) % 3])
        dismissed = ["", "{next}", "{last}", "{next} {last}"][(dismissals >> (at * 2)) & 3]
        with_dismissal(wrote(names[at], names[citations / Int(5).pow(at) % 5]), dismissed)
      }))

      expect_history_matches_model(messages)
    }
  }
}
