// The route that shows which messages crossed one.
import error
import json { Json }
import server/http { Request, SignedIn }
import server/verbs { Verbs }
import ./access
import ./crossings { are_crossings, Crossing, crossings_of }
import ./history { History }
import ./message { Message }
import ./names { MessageId }
import ./sessions
import ./state { State }

pub fn add_routes(edit router: http.Router<Text>) {
  router.read("GET /trips/:trip/messages/:id/crossed", list_crossings)
}

pub data CrossedView is Json { crossed: List<Crossing> }

fn list_crossings(
  caller: SignedIn<Text>,
  request: Request,
  trip: Str,
  id: MessageId,
) -> CrossedView {
  sessions.read(request, caller, state => crossings_for(state, caller.id, trip, id))
}

pub fn crossings_for(state: State, member_id: Str, trip: Str, id: MessageId) -> CrossedView {
  claim if succeeds {
    any messages: Map<MessageId, Message> {
      any history: History {
        state.has_thread(trip, messages)
          and history.follows_from(messages)
          and history.position(id) is some(at)
          and are_crossings(history, at, result.crossed)
      }
    }
  }

  // Someone on the trip is refused only for a message that doesn't count.
  claim if fails and state.name_on(trip, member_id) is not none {
    any messages: Map<MessageId, Message> {
      state.has_thread(trip, messages)
        and (not messages.has(id)
          or any history: History { history.follows_from(messages) and not history.has(id) })
    }
  }

  messages = access.viewer_for(state, member_id, trip).messages(state)
  if not messages.has(id) { fail error.not_found() }

  history = History.of(messages)
  at = history.position(id)
    else fail error.conflict("It's waiting for other messages.", code: "waiting")
  CrossedView { crossed: crossings_of(history, at) }
}
