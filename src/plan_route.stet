// The route that shows a trip's plan.
import error
import server/http { Request, Response, SignedIn }
import server/verbs { Verbs }
import ./access
import ./message { Message }
import ./names { MessageId }
import ./plan { Plan }
import ./sessions
import ./state { State }

pub fn add_routes(edit router: http.Router<Text>) {
  router.read("GET /trips/:trip/plan", show_plan)
}

fn show_plan(caller: SignedIn<Text>, request: Request, trip: Str) -> Response {
  sessions.read(request, caller, state => http.json_of(200, plan_for(state, caller.id, trip)))
}

// Everyone on the trip, and nobody else, gets the plan of all of its saved messages.
pub fn plan_for(state: State, member_id: Str, trip: Str) -> Plan {
  claim succeeds == (state.name_on(trip, member_id) is not none)
  claim if fails refusal { identical(refusal, error.not_found()) }
  claim if succeeds {
    any messages: Map<MessageId, Message> {
      state.has_thread(trip, messages) and result.follows_from(messages)
    }
  }

  Plan.of(access.viewer_for(state, member_id, trip).messages(state))
}
