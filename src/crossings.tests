import ./samples { complete, Draft, seen_by, written, wrote }

test "messages that crossed disagree on the details that both set differently" {
  history = History.of(Map.of_pairs([
    wrote("ann:1", "", "truck=A receiver=Kim time=9 dock=1"),
    wrote("bo:1", "", "truck=B receiver=Kim time=10 crate=2"),
    wrote("cy:1"),
    wrote("cy:2", "ann:1 bo:1", "truck=C"),
  ]))

  expect crossings_of(history, 0) == [
    Crossing { id: "bo:1", disagrees_on: ["time", "truck"] },
    Crossing { id: "cy:1", disagrees_on: [] },
  ]
}

test "crossings match the model" (drafts: List<Draft>) {
  messages = written(drafts)
  history = History.of(messages)
  for at, entry in history.entries {
    expected = complete(messages).filter(id => {
      id != entry.id
        and not seen_by(messages, id).has(entry.id)
        and not seen_by(messages, entry.id).has(id)
    })

    expect crossings_of(history, at).map(crossing => crossing.id).sorted() == expected
    for crossing in crossings_of(history, at) {
      (own, other) = (entry.message.set, messages[crossing.id].set)
      differing = [Name("receiver"), Name("truck")].filter(detail => {
        own.has(detail) and other.has(detail) and own[detail] != other[detail]
      })

      expect crossing.disagrees_on == differing
    }
  }
}
