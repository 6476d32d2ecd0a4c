// These tests run the real server beside an empty database, on a simulated network and clock.
import json
import keys { FakeKeys }
import tasks
import server/db { Schema }
import server/scenarios { Reply, TestClient, anonymous, as_user }
import server/test_db

with scenarios

const admin_token: Str = "the admin's token for tests"

// The test database accepts any client, so its password is empty.
with Keys, KeyChecks =
  FakeKeys.with_keys([("DATABASE_URL", "".bytes), ("ADMIN_TOKEN", admin_token.bytes)])

fn with_server(scene: fn()) { test_db.run(main, database.Migrations.steps, scene) }

fn with_token(name: Str, token: Str) -> TestClient {
  as_user(name).with_header("authorization", "Bearer {token}")
}

fn admin() -> TestClient { with_token("admin", admin_token) }

data Person { id: Int, client: TestClient }
data Troupe { choreographer: Person, captain: Person, ann: Person, bo: Person }

fn add_team(name: Str) -> Person {
  body = json.object().put("name", name).put("choreographer", "{name} Cho").finish()
  id = admin().post("/teams", body).int_at("choreographer_id")
  token = admin().post("/choreographers/{id}/token", "").text_at("token")
  Person { id, client: with_token("{name} Cho", token) }
}

fn add_member(by: Person, name: Str, role: Str) -> Person {
  body = json.object().put("name", name).put("role", role).finish()
  id = by.client.post("/members", body).int_at("id")
  Person {
    id,
    client: with_token(name, by.client.post("/members/{id}/token", "").text_at("token")),
  }
}

fn add_troupe(name: Str = "Comets") -> Troupe {
  choreographer = add_team(name)
  Troupe {
    captain: add_member(choreographer, "{name} Cap", "captain"),
    ann: add_member(choreographer, "{name} Ann", "dancer"),
    bo: add_member(choreographer, "{name} Bo", "dancer"),
    choreographer,
  }
}

// ## Teams and members

test "only the admin adds a team, and the admin is on none" {
  with_server(() => {
    team = `{"name":"Comets","choreographer":"Cho"}`
    expect anonymous().post("/teams", team).status() == 401
    expect with_token("eve", "a guess at the admin's token").post("/teams", team).status() == 401
    expect admin().post("/teams", `{"name":"","choreographer":"Cho"}`).status() == 400

    Troupe { choreographer, ann, .. } = add_troupe()
    expect choreographer.client.post("/teams", team).status() == 403
    expect choreographer.client.post("/choreographers/{choreographer.id}/token", "").status() == 403
    expect test_db.rows("select name from team") == [["Comets"]]
    expect admin().get("/members").status() == 403
    expect admin().post("/choreographers/{ann.id}/token", "").status() == 404
  })
}

test "only a choreographer hands out tokens, and a replaced or revoked one stops working" {
  with_server(() => {
    Troupe { choreographer, captain, ann, bo } = add_troupe()
    expect ann.client.get("/me").body == `{"id":3,"name":"Comets Ann","role":"dancer"}`
    expect captain.client.post("/members/{ann.id}/token", "").status() == 403
    expect choreographer.client.post("/members/{ann.id}/token", "").status() == 201
    expect ann.client.get("/me").status() == 401
    expect choreographer.client.delete("/members/{bo.id}/token").status() == 204
    expect bo.client.get("/me").status() == 401
    expect captain.client.get("/members").int_at("items.size") == 4
  })
}

test "a team keeps a choreographer, even if two demote each other at once" {
  with_server(() => {
    (first, demotion) = (add_team("Comets"), `{"role":"dancer"}`)
    expect first.client.put("/members/{first.id}/role", demotion).status() == 409
    expect first.client.delete("/members/{first.id}/token").status() == 409

    both = [first, add_member(first, "Second", "choreographer")]
    statuses = tasks.map_index(2, i => {
      both[i].client.put("/members/{both[1 - i].id}/role", demotion).status()
    })

    expect statuses.sorted() == [204, 403]
  })
}

// ## Routines

fn limits(tempo: Int = 120, min_spacing: Int = 50, top_speed: Int = 300) -> Text {
  json.object()
    .put("tempo", tempo)
    .put("min_spacing", min_spacing)
    .put("top_speed", top_speed)
    .finish()
}

fn post_routine(by: Person, name: Str, with_limits: Str = limits()) -> Reply {
  by.client.post("/routines", json.object().put("name", name).raw("limits", with_limits).finish())
}

test "a choreographer adds a routine, which only their team sees" {
  with_server(() => {
    (Troupe { choreographer, captain, ann, .. }, rival) = (add_troupe(), add_team("Rockets"))
    expect post_routine(captain, "Finale").status() == 403
    for bad in [limits(tempo: 0), limits(min_spacing: -1), limits(top_speed: 10_001)] {
      expect post_routine(choreographer, "Finale", bad).status() == 400
    }

    id = post_routine(choreographer, "Finale").int_at("id")
    expect ann.client.get("/routines/{id}").json_at("limits") == limits()
    expect ann.client.get("/routines").text_at("items.0.name") == "Finale"
    expect rival.client.get("/routines/{id}").status() == 404
    expect rival.client.get("/routines").int_at("items.size") == 0
  })
}
