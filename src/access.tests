import server/scenarios { TestClient, anonymous }
import ./team { add_member, with_server }

with scenarios

const member_routes: List<Text> = [
  "GET /bugs",
  "GET /bugs/9",
  "GET /bugs/9/advice",
  "GET /bugs/9/advice/translations",
  "GET /bugs/9/changes",
  "GET /changes/9/landings",
  "GET /notes",
  "GET /notes/9",
  "GET /notes/9/translations",
  "GET /releases",
  "GET /releases/stable/9",
]

fn routes_of(role: Role) -> List<Text> {
  match role {
    :writer => [
      "POST /notes",
      "PATCH /notes/9",
      "DELETE /notes/9",
      "PUT /notes/9/translations/de",
      "DELETE /notes/9/translations/de",
      "PUT /bugs/9/advice",
      "DELETE /bugs/9/advice",
      "PUT /bugs/9/advice/translations/de",
      "DELETE /bugs/9/advice/translations/de",
    ]
    :engineer => [
      "POST /bugs",
      "PATCH /bugs/9",
      "POST /bugs/9/merge",
      "POST /bugs/9/changes",
      "PATCH /changes/9",
      "PUT /releases/stable/9/changes/9",
      "DELETE /releases/stable/9/changes/9",
      "PUT /releases/stable/9/known-issues/9",
      "DELETE /releases/stable/9/known-issues/9",
    ]
    :manager => [
      "GET /accounts",
      "POST /accounts",
      "POST /accounts/9/token",
      "DELETE /accounts/9/token",
      "POST /releases",
      "POST /releases/stable/9/cancel",
      "POST /releases/stable/9/publish",
      "POST /releases/stable/9/renumber",
    ]
  }
}

fn status_of(client: TestClient, route: Str) -> Int {
  (method, path) = route.cut(' ')
  client.call(method, path else panic("a route has a path"), "").status()
}

test "each of the team's routes needs an account, and each write its own role or a manager's" {
  with_server(() => {
    for role in Role.all {
      member = add_member(role)
      for route in member_routes {
        expect status_of(anonymous(), route) == 401
        expect status_of(member, route) == if route.contains("9") { 404 } else { 200 }
      }

      for owner in Role.all {
        for route in routes_of(owner) {
          expect status_of(anonymous(), route) == 401
          expect (status_of(member, route) == 403) == (role != owner and role != :manager)
        }
      }
    }
  })
}
