// The route for a person's statement of commission.
import error
import server/http { Request, SignedIn }
import server/verbs { Verbs }
import /src/access
import /src/ledger { Statement }
import /src/quarter { Quarter }
import /src/state { State, database }

pub fn add_routes(edit router: http.Router<Text>) {
  router.read("GET /people/:id/statements/:quarter", statement)
}

fn statement(caller: SignedIn<Text>, request: Request, id: Str, quarter: Quarter) -> Statement {
  database.read(request, state => statement_of(state, caller, id, quarter))
}

// privacy.stet proves that this shows nothing to anyone who may not read the statement.
pub fn statement_of(state: State, caller: SignedIn<Text>, id: Str, quarter: Quarter) -> Statement {
  access.viewer(state, caller).permit_statement(state, id)
  error.found(state.find_ledger(id, quarter)).statement()
}
