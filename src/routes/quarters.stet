// The routes for quarters, their commission plans and their closing.
import json { Json }
import server/http { Request, Response, SignedIn }
import server/verbs { Verbs }
import /src/access
import /src/commission { Plan, Tiers }
import /src/quarter { Quarter }
import /src/state { database }

pub fn add_routes(edit router: http.Router<Text>) {
  router.read("GET /quarters/:quarter", show_quarter)
  router.write("PUT /quarters/:quarter/plan", set_plan)
  router.write("POST /quarters/:quarter/close", close)
}

data QuarterReply is Json { quarter: Quarter, is_closed: Bool, plan: Plan? }

fn show_quarter(caller: SignedIn<Text>, request: Request, quarter: Quarter) -> QuarterReply {
  database.read(request, state => {
    access.viewer(state, caller).permit(:read_books)
    QuarterReply { quarter, is_closed: state.is_closed(quarter), plan: state.plan_for(quarter) }
  })
}

data NewPlan is Json { tiers: Tiers }

fn set_plan(caller: SignedIn<Text>, request: Request, quarter: Quarter, new: NewPlan) -> Response {
  database.write(request, caller, (state, tx) => {
    access.writer(state, tx).permit_plan(state, quarter)
    state.plans.put(quarter, Plan { tiers: new.tiers })
    http.empty(204)
  })
}

// Closes this quarter and all earlier ones.
fn close(caller: SignedIn<Text>, request: Request, quarter: Quarter) -> Response {
  database.write(request, caller, (state, tx) => {
    access.writer(state, tx).permit_closing(state, quarter, tx.now)
    if not state.is_closed(quarter) { state.closed_through = quarter }
    http.empty(204)
  })
}
