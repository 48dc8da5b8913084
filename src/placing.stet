// Puts messages in an order where each comes after all that it cites.
part of history

// Each entry counts its citations that haven't been placed, and is ready when that reaches 0.
fn place(entries: [Entry]) -> History {
  proved require has_distinct_ids(entries)

  claim every placed in result.entries {
    any entry in entries { identical(entry, placed) }
  }

  claim every entry in entries {
    if result.has_all(entry.message.saw) { result.has(entry.id) }
  }

  var cited_by = citers_by_id(entries), ready = citing_nothing(entries)
  var missing_count = entries.map(entry => entry.message.saw.size)
  var history = History {}
  while ready.pop_front() is some(at) {
    invariant every placed in history.entries {
      any entry in entries { identical(entry, placed) }
    }

    invariant missing_count.size == entries.size
    invariant every i in 0..entries.size {
      missing_count[i] == count_missing(entries[i].message.saw.keys(), history.positions)
    }

    invariant every id: MessageId {
      history.has(id) or are_citers(entries, id, cited_by.get(id) else [])
    }

    invariant is_distinct(ready.items())
    invariant every i in ready.items() {
      i < entries.size and missing_count[i] == 0 and not history.has(entries[i].id)
    }

    invariant every i in 0..entries.size {
      if missing_count[i] == 0 { history.has(entries[i].id) or ready.items().has(i) }
    }

    invariant every i in 0..entries.size {
      if history.has(entries[i].id) { missing_count[i] == 0 }
    }

    decreases entries.count(entry => not history.has(entry.id))

    spec before = history.positions

    history.add(entries[at])
    prove every i in 0..entries.size {
      count_missing(entries[i].message.saw.keys(), history.positions)
        == count_missing(entries[i].message.saw.keys(), before)
          - Int(entries[i].message.saw.has(entries[at].id))
    } by {
      one_fewer_missing(entries[i].message.saw, before, history.positions, entries[at].id)
    }

    count_down(cited_by.swap_remove(entries[at].id) else [], edit missing_count, edit ready)
  }

  history
}

spec fn has_distinct_ids(entries: [Entry]) -> Bool {
  every j in 0..entries.size {
    every i in 0..j { entries[i].id != entries[j].id }
  }
}

spec fn is_distinct(positions: [Size]) -> Bool {
  every j in 0..positions.size {
    every i in 0..j { positions[i] != positions[j] }
  }
}

spec fn count_missing(cited: [MessageId], positions: Map<MessageId, Size>) -> Int {
  cited.count(id => not positions.has(id))
}

proof fn one_fewer_missing(
  saw: Set<MessageId>,
  before: Map<MessageId, Size>,
  after: Map<MessageId, Size>,
  added: MessageId,
) {
  require not before.has(added)
  require every id: MessageId { after.has(id) == (before.has(id) or id == added) }
  claim count_missing(saw.keys(), after) == count_missing(saw.keys(), before) - Int(saw.has(added))

  if saw.keys().find_where(id => id == added) is some(at) {
    count_differs_at(saw.keys(), at, id => not after.has(id), id => not before.has(id))
  }
}

spec fn are_citers(entries: [Entry], id: MessageId, citers: [Size]) -> Bool {
  is_distinct(citers)
    and every at in citers { at < entries.size and entries[at].message.saw.has(id) }
    and every at in 0..entries.size {
      if entries[at].message.saw.has(id) { citers.has(at) }
    }
}

// For each id, the positions of the entries that cite it.
fn citers_by_id(entries: [Entry]) -> Map<MessageId, List<Size>> {
  claim every id: MessageId { are_citers(entries, id, result.get(id) else []) }

  var cited_by = Map<MessageId, List<Size>>()
  for at, entry in entries {
    invariant every id: MessageId { are_citers(entries[..at], id, cited_by.get(id) else []) }

    spec before = cited_by
    for cited in entry.message.saw {
      invariant every id: MessageId {
        (cited_by.get(id) else [])
          == if entry.message.saw.has(id) and not _rest.has(id) {
            (before.get(id) else []) + [at]
          } else {
            before.get(id) else []
          }
      }

      cited_by.get_or_insert(cited, []).push(at)
    }
  }

  cited_by
}

fn citing_nothing(entries: [Entry]) -> Deque<Size> {
  claim is_distinct(result.items())
  claim every at in result.items() { at < entries.size and entries[at].message.saw.size == 0 }
  claim every at in 0..entries.size {
    if entries[at].message.saw.size == 0 { result.items().has(at) }
  }

  var ready = Deque<Size>()
  for at, entry in entries {
    invariant every i in ready.items() { i < at and entries[i].message.saw.size == 0 }

    if entry.message.saw.is_empty() { ready.push_back(at) }
  }

  ready
}

// A message has been placed, so each of its citers has one fewer to wait for.
fn count_down(citers: [Size], edit missing_count: [Int], edit ready: Deque<Size>) {
  proved require is_distinct(citers) and is_distinct(ready.items())
  proved require every at in citers {
    at < missing_count.size and missing_count[at] > 0 and not ready.items().has(at)
  }

  claim every at in 0..missing_count.size {
    missing_count[at] == (old missing_count)[at] - Int(citers.has(at))
  }

  claim is_distinct(ready.items())
  claim every at: Size {
    ready.items().has(at)
      == ((old ready).items().has(at) or (citers.has(at) and missing_count[at] == 0))
  }

  for done, next in citers {
    invariant every at in 0..missing_count.size {
      missing_count[at] == (old missing_count)[at] - Int(citers[..done].has(at))
    }

    invariant every at: Size {
      ready.items().has(at)
        == ((old ready).items().has(at) or (citers[..done].has(at) and missing_count[at] == 0))
    }

    missing_count[next] -= 1
    if missing_count[next] == 0 { ready.push_back(next) }
  }
}
