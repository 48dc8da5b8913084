// How much data one account may add. Nothing is ever removed, and a full server refuses everyone's
// messages.
import settings
import server/http { Request, Response, SignedIn }
import server/rate
import server/rules
import server/saved_state
import ./message { Checkpoint, Details, Message }
import ./names { MessageId }
import ./state { database, State }

// An account may add this many bytes at once, and gets them back in the course of a day.
pub data Allowance { bytes: Int }

// The default has room for one person's whole share of a trip, in the largest messages that dismiss
// nothing.
pub fn Allowance.from_settings() -> Allowance {
  bytes = settings.size("DAILY_ALLOWANCE", :decimal, min: 64_000, max: 2_000_000_000, unit: 1)
  Allowance { bytes: bytes else 32_000_000 }
}

// What a trip, a person on one or an empty message counts as.
pub const row_cost = 1_000

// Roughly the memory that a message takes.
pub fn cost_of(message: Message) -> Int {
  ids = ids_cost(message.saw.keys()) + ids_cost(message.dismissed())
  details = details_cost(message.set) + details_cost(message.approve)
  row_cost + message.text.size + ids + details + (message.checkpoint.map(checkpoint_cost) else 0)
}

fn ids_cost(ids: [MessageId]) -> Int { ids.sum(id => id.size + 32) }

fn checkpoint_cost(checkpoint: Checkpoint) -> Int {
  names = [checkpoint.name] + checkpoint.details.sorted + checkpoint.signers.sorted
  names.sum(name => name.size + 32)
}

fn details_cost(details: Details) -> Int {
  details.map((name, value) => name.size + value.size + 64).sum()
}

// Makes a write that adds data, or fails with 429 if the caller has less than `cost` left.
//
// An account pays only for what's stored. So the cost is given back if the write is refused, or if
// it's a repeat, which only the route can tell from its reply.
pub inline fn write(
  request: Request,
  caller: SignedIn<Text>,
  cost: Int,
  is_repeat: fn(Response) -> Bool,
  ignores_idempotency_key: Bool = false,
  change: saved_state.Edit<State, Response>,
) -> Response {
  bytes = settings.Given<Allowance>.get().bytes
  daily = rate.Rate { name: "data added", n: bytes, per: 24h, burst: bytes }

  by = rules.caller(caller)
  author = if ignores_idempotency_key { by.ignore_idempotency_key() } else { by }

  // This comes first, so that writes which arrive together can't all get in.
  receipt =
    rate.try_charge(daily, caller.id, cost) else fail rate.over_limit_error(daily, caller.id, cost)

  response = database.write(request, author, change) catch refusal {
    rate.refund(daily, take receipt)
    fail refusal
  }

  if is_repeat(response) { rate.refund(daily, take receipt) } else { rate.commit(take receipt) }
  response
}
