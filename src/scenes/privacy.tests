import server/scenarios
import ./company { Company, Employee, enroll, found_company, shares_json, with_server }

with scenarios

// Tries each route that shows the company's only dispute, and expects them all to agree.
fn Company.is_shown_to(self, reader: Employee, path: Str) -> Bool {
  is_listed = reader.api.get("/disputes").int_at("items.size") == 1
  draft = "\{\"shares\":{shares_json([(@ann, "1000")])}}"
  for reply in [
    reader.api.get(path),
    reader.api.get("{path}/proposals/1"),
    reader.api.post("{path}/preview", draft),
  ] {
    expect reply.status() == if is_listed { 200 } else { 404 }
  }

  is_listed
}

test "a judge or someone in finance loses sight of a dispute on leaving, but a claimant doesn't" {
  with_server(() => {
    company = found_company()
    Company { admin, vic, mia, ann, bo, fay, .. } = company
    path = company.deadlock()
    _ = mia.rule(path, [(ann, "1000")])
    for reader in [mia, fay] {
      expect company.is_shown_to(reader, path)
      _ = enroll(admin, reader, "former", vic)
      expect not company.is_shown_to(reader, path)
    }

    _ = enroll(admin, bo, "former", mia)
    expect company.is_shown_to(bo, path) and not company.is_shown_to(vic, path)
    expect bo.appeal(path, 3).status() == 200
    expect company.is_shown_to(vic, path) and not company.is_shown_to(mia, path)
  })
}
