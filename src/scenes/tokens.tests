// Which tokens work after one is issued or revoked, a choreographer is demoted, or the admin signs
// a team out.
import keys
import sql
import server/scenarios
import /src/main { fake_keys, with_old_rows, with_server }
import ./people {
  Person, Troupe, add_member, add_team, add_troupe, holding, issue, issue_by_admin, let_in_by_admin,
  member_with_id, revoke, set_role, sign_team_out, signed_out, statuses, with_token,
}

with scenarios
with Keys, keys.KeyChecks = fake_keys()

// ## Issuing

test "the admin replaces one choreographer's token, and nobody else's" {
  with_server(() => {
    teams = ["Comets", "Rockets", "Stars"].map(name => add_team(name))
    expect let_in_by_admin(teams[1]).client.get("/me").int_at("id") == teams[1].id
    expect statuses(teams) == [200, 401, 200]
  })
}

test "only a choreographer hands out tokens, and a replaced or revoked one stops working" {
  with_server(() => {
    Troupe { choreographer, captain, ann, bo } = add_troupe()
    expect ann.client.get("/me").body == `{"id":3,"name":"Comets Ann","role":"dancer"}`
    expect issue(captain, ann).status() == 403
    expect issue(choreographer, ann).status() == 201
    expect ann.client.get("/me").status() == 401
    expect revoke(choreographer, bo).status() == 200
    expect bo.client.get("/me").status() == 401
    expect captain.client.get("/members").int_at("items.size") == 4
  })
}

// ## Revoking and demoting

test "a choreographer who has left can't take over with a token that they issued" {
  with_server(() => {
    a = add_team("Comets")
    b = add_member(a, "B", "choreographer")
    c = add_member(b, "C", "choreographer")
    _ = revoke(a, b)
    expect revoke(c, a).status() == 401
    expect statuses([a, b, c]) == [200, 401, 401]
  })
}

// Choreographers A, B and C, and dancers P and Q. Q's token comes from all three, and P's from A.
pub fn add_chain() -> (Person, Person, Person, Person, Person) {
  a = add_team("Comets")
  b = add_member(a, "B", "choreographer")
  first_c = add_member(b, "C", "choreographer")
  (c, p) = (holding(first_c, issue(first_c, first_c)), add_member(a, "P", "dancer"))
  (a, b, c, p, add_member(c, "Q", "dancer"))
}

test "revoking a token ends those that come from its member, who can all be issued new ones" {
  with_server(() => {
    (a, b, c, p, q) = add_chain()
    roster = a.client.get("/members").body
    expect revoke(a, b).body
      == `{"signed_out":[{"id":2,"name":"B"},{"id":3,"name":"C"},{"id":5,"name":"Q"}]}`
    expect statuses([a, b, c, p, q]) == [200, 401, 401, 200, 401]
    expect statuses([holding(q, issue(a, q))]) == [200]
    expect a.client.get("/members").body == roster
  })
}

test "a demoted choreographer keeps their own token, and no other that comes from them" {
  with_server(() => {
    (a, first_b, c, p, q) = add_chain()
    b = holding(first_b, issue(first_b, first_b))
    expect signed_out(set_role(a, b, "captain")) == [c.id, q.id]
    expect b.client.get("/me").text_at("role") == "captain"
    expect signed_out(revoke(a, p)) == [p.id]
    expect signed_out(revoke(a, p)) == []
  })
}

test "revoking a member who has no token still ends those that come from them" {
  with_server(() => {
    a = add_team("Comets")
    (b, x) = (add_member(a, "B", "choreographer"), add_member(a, "X", "choreographer"))
    q = add_member(b, "Q", "dancer")
    expect issue(x, b).status() == 201
    expect signed_out(revoke(a, x)) == [b.id, x.id] and statuses([q]) == [200]
    expect signed_out(revoke(a, b)) == [q.id] and statuses([q]) == [401]
    expect let_in_by_admin(b).client.get("/me").text_at("role") == "choreographer"
  })
}

test "a successor needs a token from the admin to remove the choreographer who let them in" {
  with_server(() => {
    (a, b, c, p, q) = add_chain()
    for refused in [revoke(b, a), set_role(b, a, "dancer")] {
      expect refused.status() == 409 and refused.text_at("code") == "own_access"
    }

    expect statuses([a, b, c, p, q]) == [200, 200, 200, 200, 200]
    expect a.client.get("/me").text_at("role") == "choreographer"

    successor = let_in_by_admin(b)
    expect statuses([a, c, p, q]) == [200, 200, 200, 200]
    expect signed_out(revoke(successor, a)) == [a.id, c.id, p.id, q.id]
    expect statuses([successor]) == [200]
  })
}

test "a token can't be revoked, or a role set, for someone who isn't on the team" {
  with_server(() => {
    (a, rival) = (add_team("Comets"), add_team("Rockets"))
    dancer = add_member(rival, "P", "dancer")
    for stranger in [rival, member_with_id(99)] {
      expect revoke(a, stranger).status() == 404 and set_role(a, stranger, "dancer").status() == 404
    }

    expect statuses([rival, dancer]) == [200, 200]
  })
}

const earlier_team: Sql = """
  insert into team (name) values ('Comets');
  insert into member (team_id, name, role, token_hash)
  values (1, 'A', 'choreographer', sha256(repeat('a', 64)::bytea)),
    (1, 'B', 'choreographer', sha256(repeat('b', 64)::bytea)),
    (1, 'C', 'choreographer', sha256(repeat('c', 64)::bytea))
  """

fn earlier_members() -> List<Person> {
  [(1, "a"), (2, "b"), (3, "c")].map(((id, letter)) => {
    Person { id, client: with_token(letter, letter.repeat(64)) }
  })
}

test "a token from before sources were kept comes from nobody" {
  with_old_rows(earlier_team, () => {
    [a, b, c] = earlier_members() else panic("there are three")
    p = add_member(a, "P", "dancer")
    expect signed_out(revoke(b, a)) == [a.id, p.id]
    expect statuses([a, b, c, p]) == [401, 200, 200, 401]
  })
}

// ## Signing a team out

// A, B, P, Q and X. A thief who has A's token has added X, and made Q a choreographer.
pub fn add_robbed_team() -> List<Person> {
  a = add_team("Comets")
  b = let_in_by_admin(add_member(a, "B", "choreographer"))
  (p, q) = (add_member(a, "P", "dancer"), add_member(b, "Q", "dancer"))
  expect set_role(a, q, "choreographer").status() == 200
  [a, b, p, q, add_member(a, "X", "choreographer")]
}

// The admin signs the team out by its first member's id. Its last has a token in the wrong hands.
fn expect_taken_back(team: [Person]) {
  (owner, thief, rival) = (team[0], team[team.size - 1], add_team("Rockets"))
  rivals = [add_member(rival, "R", "dancer"), rival]
  roster = owner.client.get("/members").body

  issued = sign_team_out(owner)
  expect issued.status() == 201
  expect issue(thief, owner).status() == 401 and revoke(thief, owner).status() == 401
  expect statuses(team) == team.map(_ => 401)
  expect statuses(rivals) == [200, 200]

  restored = holding(owner, issued)
  expect restored.client.get("/me").int_at("id") == owner.id
  expect restored.client.get("/members").body == roster
  expect statuses([holding(team[2], issue(restored, team[2]))]) == [200]
}

test "once the team is signed out, a thief can't get back in by a member whom they added" {
  with_server(() => expect_taken_back(add_robbed_team()))
}

test "once the team is signed out, a leaver can't use a token from before sources were kept" {
  with_old_rows(earlier_team, () => {
    team = earlier_members()
    expect signed_out(revoke(team[0], team[1])) == [team[1].id]
    expect_taken_back(team)
  })
}

test "a request to sign a team out that's refused, or doesn't ask to, ends no other token" {
  with_server(() => {
    team = add_robbed_team()
    [a, b, p, ..] = team else panic("there are five")
    for bad in ["yes", "", "Team", "team%20", "team&sign_out=yes"] {
      expect (bad, issue_by_admin(a, "?sign_out={bad}").status()) == (bad, 400)
    }

    expect sign_team_out(p).status() == 404
    expect sign_team_out(member_with_id(99)).status() == 404
    expect b.client.post("/choreographers/{a.id}/token?sign_out=team", "").status() == 403
    expect statuses(team) == [200, 200, 200, 200, 200]

    expect statuses([let_in_by_admin(a)]) == [200]
    expect statuses(team) == [401, 200, 200, 200, 200]
  })
}

test "a bad `sign_out` is refused before the choreographer is looked up" {
  with_server(() => {
    expect issue_by_admin(member_with_id(99), "?sign_out=yes").status() == 400
    expect sign_team_out(member_with_id(99)).status() == 404
  })
}
