// The people in a scene, and the requests that add them and give them roles and tokens.
import json
import server/scenarios { Reply, TestClient, as_user }
import /src/main { admin_token }

pub fn with_token(name: Str, token: Str) -> TestClient {
  as_user(name).with_header("authorization", "Bearer {token}")
}

pub fn admin() -> TestClient { with_token("admin", admin_token) }

pub data Person { id: Int, client: TestClient }
pub data Troupe { choreographer: Person, captain: Person, ann: Person, bo: Person }

// A member who holds no token yet. The name is only for a failing test's report.
pub fn member_with_id(id: Int, name: Str = "member") -> Person {
  Person { id, client: as_user(name) }
}

// ## Roles and tokens

pub fn revoke(by: Person, member: Person) -> Reply {
  by.client.delete("/members/{member.id}/token")
}

pub fn set_role(by: Person, member: Person, role: Str) -> Reply {
  by.client.put("/members/{member.id}/role", json.object().put("role", role).finish())
}

pub fn issue(by: Person, member: Person) -> Reply {
  by.client.post("/members/{member.id}/token", "")
}

pub fn issue_by_admin(member: Person, query: Str = "") -> Reply {
  admin().post("/choreographers/{member.id}/token{query}", "")
}

pub fn sign_team_out(member: Person) -> Reply { issue_by_admin(member, "?sign_out=team") }

// The same member, with the token in this reply.
pub fn holding(member: Person, issued: Reply) -> Person {
  Person { id: member.id, client: with_token(member.client.name, issued.text_at("token")) }
}

// The same choreographer, with a new token that comes from nobody.
pub fn let_in_by_admin(member: Person) -> Person { holding(member, issue_by_admin(member)) }

pub fn statuses(people: [Person]) -> List<Int> { people.map(it => it.client.get("/me").status()) }

pub fn signed_out(reply: Reply) -> List<Int> {
  expect reply.status() == 200
  json.parse(reply.body).at("signed_out").items().map(it => it.at("id").int())
}

// ## Teams

pub fn add_team(name: Str) -> Person {
  body = json.object().put("name", name).put("choreographer", "{name} Cho").finish()
  id = admin().post("/teams", body).int_at("choreographer_id")
  let_in_by_admin(member_with_id(id, "{name} Cho"))
}

pub fn add_member(by: Person, name: Str, role: Str) -> Person {
  body = json.object().put("name", name).put("role", role).finish()
  added = member_with_id(by.client.post("/members", body).int_at("id"), name)
  holding(added, issue(by, added))
}

pub fn add_troupe(name: Str = "Comets") -> Troupe {
  choreographer = add_team(name)
  Troupe {
    captain: add_member(choreographer, "{name} Cap", "captain"),
    ann: add_member(choreographer, "{name} Ann", "dancer"),
    bo: add_member(choreographer, "{name} Bo", "dancer"),
    choreographer,
  }
}
