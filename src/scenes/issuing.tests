// Issuing and replacing tokens.
import keys
import tasks
import server/scenarios { TestClient, fill_in_path, served_routes, wait }
import /src/main { fake_keys, with_server }
import ./people { Person, Troupe, add_member, add_team, add_troupe, admin, with_token }
import ./requests { add_duet, propose_rivals }

with scenarios
with Keys, keys.KeyChecks = fake_keys()

test "the admin replaces one choreographer's token, and nobody else's" {
  with_server(() => {
    teams = ["Comets", "Rockets", "Stars"].map(name => add_team(name))
    token = admin().post("/choreographers/{teams[1].id}/token", "").text_at("token")
    expect with_token("found", token).get("/me").int_at("id") == teams[1].id
    expect teams.map(it => it.client.get("/me").status()) == [200, 401, 200]
  })
}

test "only a choreographer hands out tokens, and a replaced or revoked one stops working" {
  with_server(() => {
    Troupe { choreographer, captain, ann, bo } = add_troupe()
    expect ann.client.get("/me").body == `{"id":3,"name":"Comets Ann","role":"dancer"}`
    expect captain.client.post("/members/{ann.id}/token", "").status() == 403
    expect choreographer.client.post("/members/{ann.id}/token", "").status() == 201
    expect ann.client.get("/me").status() == 401
    expect choreographer.client.delete("/members/{bo.id}/token").status() == 200
    expect bo.client.get("/me").status() == 401
    expect captain.client.get("/members").int_at("items.size") == 4
  })
}

// The server signs a caller in when their headers arrive, and then waits for the body. It only
// looks at the token again if that takes a few seconds.
fn slowly(by: Person) -> TestClient { by.client.with_slow_body(500ms) }

test "a thief can't take an account back with a request that began before its token was replaced" {
  with_server(() => {
    thief = add_team("Comets")
    replies = tasks.map_index(2, i => {
      if i == 0 {
        return slowly(thief).post("/members/{thief.id}/token", "\{}")
      }

      wait(100ms)
      admin().post("/choreographers/{thief.id}/token", "")
    })

    expect replies[0].status() == 401
    expect with_token("owner", replies[1].text_at("token")).get("/me").int_at("id") == thief.id
  })
}

// Each route that takes a member's token, with 1 for its ids.
fn member_routes() -> List<(Text, Text)> {
  others = ["/healthz", "/teams", "/choreographers/:id/token"]
  served_routes()
    .filter(((_, pattern)) => not others.has(pattern))
    .map(((method, pattern)) => (method, fill_in_path(pattern, ["1"])[0]))
}

type TokenEnd =
  | replaced
  | replaced_by_admin
  | revoked
  | revoked_and_reissued
  | issuer_revoked
  | issuer_demoted
  | team_signed_out

fn end_token(how: TokenEnd, by: Person, issuer: Person, of: Person) {
  if how is :issuer_revoked {
    expect by.client.delete("/members/{issuer.id}/token").status() == 200
  }

  if how is :issuer_demoted {
    expect by.client.put("/members/{issuer.id}/role", `{"role":"captain"}`).status() == 200
  }

  if how is :revoked | :revoked_and_reissued {
    expect by.client.delete("/members/{of.id}/token").status() == 200
  }

  if how is :replaced | :revoked_and_reissued {
    expect by.client.post("/members/{of.id}/token", "").status() == 201
  }

  if how is :replaced_by_admin {
    expect admin().post("/choreographers/{of.id}/token", "").status() == 201
  }

  if how is :team_signed_out {
    expect admin().post("/choreographers/{issuer.id}/token?sign_out=team", "").status() == 201
  }
}

test "no route serves a token that ended while the request was arriving" {
  how = each(TokenEnd.all)
  with_server(() => {
    troupe = add_troupe()
    _ = propose_rivals(troupe, add_duet(troupe))
    for (method, path) in member_routes() {
      token = admin().post("/choreographers/{troupe.choreographer.id}/token", "").text_at("token")
      owner = Person { id: troupe.choreographer.id, client: with_token("Owner", token) }
      issuer = add_member(owner, "Issuer", "choreographer")
      thief = add_member(issuer, "Thief", "choreographer")
      _ = tasks.map_index(2, i => {
        if i == 0 {
          expect (method, path, slowly(thief).call(method, path, "\{}").status())
            == (method, path, 401)
        } else {
          wait(100ms)
          end_token(how, owner, issuer, thief)
        }
      })
    }
  })
}

// Whichever waits for the other's turn, the thief's request is refused or comes first.
test "a replaced token's owner ends up with the account, however a thief's request races it" {
  is_by_admin = each(false, true)
  with_server(() => {
    first = add_team("Comets")
    thief = add_member(first, "Thief", "choreographer")
    replies = simulate(only: [], () => tasks.map_index(2, i => match i {
      0 if is_by_admin => admin().post("/choreographers/{thief.id}/token", "")
      0 => first.client.post("/members/{thief.id}/token", "")
      else => thief.client.post("/members/{thief.id}/token", "")
    }))

    expect with_token("owner", replies[0].text_at("token")).get("/me").status() == 200
    expect replies[1].status() == 401
      or with_token("thief", replies[1].text_at("token")).get("/me").status() == 401
  })
}

test "a team keeps a choreographer, even if two demote each other at once" {
  with_server(() => {
    (first, demotion) = (add_team("Comets"), `{"role":"dancer"}`)
    expect first.client.put("/members/{first.id}/role", demotion).status() == 409
    expect first.client.delete("/members/{first.id}/token").status() == 409

    // With a token that came from the first, the second couldn't demote them at all.
    id = add_member(first, "Second", "choreographer").id
    token = admin().post("/choreographers/{id}/token", "").text_at("token")
    both = [first, Person { id, client: with_token("Second", token) }]
    statuses = tasks.map_index(2, i => {
      both[i].client.put("/members/{both[1 - i].id}/role", demotion).status()
    })

    expect statuses.sorted() == [200, 403]
  })
}
