// Drawn steps, in which three accounts start trips, and add and remove each other.
import random
import server/scenarios { Reply, TestClient }
import ../../samples { Choice }
import ./calls { with_key }

// What one of three accounts does. Trips are numbered in the order that they're started.
pub type Step =
  | start(by: Choice)
  | add(by: Choice, trip: Int, person: Choice)
  | remove(by: Choice, trip: Int, person: Choice)

// Most steps are refused, so it takes many to get anywhere.
pub fn drawn_steps(seed: u64) -> List<Step> {
  var rng = random.new(seed), steps = List<Step>(), trips = 0
  for _ in 0..80 {
    (by, person) = (Choice.all[rng.below(3)], Choice.all[rng.below(3)])
    if trips == 0 or rng.below(10) == 0 {
      steps.push(:start(by))
      trips += 1
    } else if rng.below(3) == 0 {
      steps.push(:remove(by, rng.below(trips), person))
    } else {
      steps.push(:add(by, rng.below(trips), person))
    }
  }

  steps
}

// `clients` is in the order of `Choice.all`, and `ids` has each trip's id.
pub fn Step.send(self, clients: [TestClient], ids: [Text], key: Int? = none) -> Reply {
  senders =
    clients.map(client => if key is some(number) { with_key(client, number) } else { client })
  match self {
    :start(by) => senders[Int(by)].post("/trips", `{"title":"A loan"}`)
    :add(by, trip, person) => senders[Int(by)].put("/trips/{ids[trip]}/people/{person.name}", "")
    :remove(by, trip, person) => senders[Int(by)].delete("/trips/{ids[trip]}/people/{person.name}")
  }
}
