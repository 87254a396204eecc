// The routes for the org chart.
import error
import json { Json }
import server/http { Request, Response, SignedIn }
import server/verbs { Verbs }
import /src/access
import /src/people { Person, Role }
import /src/state { admin_role, database }
import ./paging { Listing, Paging }

pub fn add_routes(edit router: http.Router<Text>) {
  router.read("GET /people", list)
  router.write("PUT /people/:id", enroll)
}

data PersonReply is Json { id: Text, name: Text, role: Role, manager: Text? }

fn reply_for(id: Str, person: Person) -> PersonReply {
  PersonReply { id, name: person.name, role: person.role, manager: person.manager }
}

fn list(caller: SignedIn<Text>, request: Request, paging: Paging) -> Listing<PersonReply> {
  database.read(request, state => {
    access.viewer(state, caller).permit(:read_books)
    Listing(
      state.chart.people.all()
        .page(paging.from, paging.limit, (id, person) => reply_for(id, person))
    )
  })
}

data Enrollment is Json { role: Role, manager: Text? }

fn enroll(caller: SignedIn<Text>, request: Request, id: Str, wanted: Enrollment) -> Response {
  database.write(request, caller, (state, tx) => {
    access.writer(state, tx).permit(:keep_books)
    member = error.found(tx.members.get(id))

    // The caller is an admin, but a proof doesn't know that their member's row says so.
    if id == tx.user_id or member.role >= admin_role {
      fail error.conflict("an admin can't hold credit or rule on it", code: "is_admin")
    }

    state.chart.enroll(id, Person { name: member.name, role: wanted.role, manager: wanted.manager })
    http.json_of(200, reply_for(id, state.chart.person(id)))
  })
}
