// The routes for the company's policy on disputes.
import json { Json }
import server/http { Request, Response, SignedIn }
import server/verbs { Verbs }
import /src/access
import /src/policy { Days, Policy, Weights }
import /src/state { database }

pub fn add_routes(edit router: http.Router<Text>) {
  router.read("GET /policy", show)
  router.write("PUT /policy", set)
}

fn show(caller: SignedIn<Text>, request: Request) -> Policy {
  database.read(request, state => {
    access.viewer(state, caller).permit(:read_books)
    state.policy
  })
}

data NewPolicy is Json { weights: Weights, negotiation_days: Days, appeal_days: Days }

fn set(caller: SignedIn<Text>, request: Request, new: NewPolicy) -> Response {
  database.write(request, caller, (state, tx) => {
    access.writer(state, tx).permit(:keep_books)
    NewPolicy { weights, negotiation_days, appeal_days } = new
    state.policy = Policy { weights, negotiation_days, appeal_days }
    http.empty(204)
  })
}
