// The people in a scene, and the requests that add them to a team.
import json
import server/scenarios { TestClient, as_user }
import /src/main { admin_token }

pub fn with_token(name: Str, token: Str) -> TestClient {
  as_user(name).with_header("authorization", "Bearer {token}")
}

pub fn admin() -> TestClient { with_token("admin", admin_token) }

pub data Person { id: Int, client: TestClient }
pub data Troupe { choreographer: Person, captain: Person, ann: Person, bo: Person }

pub fn add_team(name: Str) -> Person {
  body = json.object().put("name", name).put("choreographer", "{name} Cho").finish()
  id = admin().post("/teams", body).int_at("choreographer_id")
  token = admin().post("/choreographers/{id}/token", "").text_at("token")
  Person { id, client: with_token("{name} Cho", token) }
}

pub fn add_member(by: Person, name: Str, role: Str) -> Person {
  body = json.object().put("name", name).put("role", role).finish()
  id = by.client.post("/members", body).int_at("id")
  Person {
    id,
    client: with_token(name, by.client.post("/members/{id}/token", "").text_at("token")),
  }
}

pub fn add_troupe(name: Str = "Comets") -> Troupe {
  choreographer = add_team(name)
  Troupe {
    captain: add_member(choreographer, "{name} Cap", "captain"),
    ann: add_member(choreographer, "{name} Ann", "dancer"),
    bo: add_member(choreographer, "{name} Bo", "dancer"),
    choreographer,
  }
}
