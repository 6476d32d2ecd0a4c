// Which tokens end when a member's token is revoked, a choreographer is demoted, or the admin signs
// a team out.
import json
import keys
import random
import sql
import tasks
import server/db
import server/scenarios { Reply, wait }
import server/test_db
import /src/main { fake_keys, with_old_rows, with_server }
import ./people { Person, add_member, add_team, admin, with_token }
import ./requests { post_routine }

with scenarios
with Keys, keys.KeyChecks = fake_keys()

fn revoke(by: Person, member: Person) -> Reply { by.client.delete("/members/{member.id}/token") }

fn set_role(by: Person, member: Person, role: Str) -> Reply {
  by.client.put("/members/{member.id}/role", json.object().put("role", role).finish())
}

fn issue(by: Person, member: Person) -> Reply { by.client.post("/members/{member.id}/token", "") }

fn issue_by_admin(member: Person, query: Str = "") -> Reply {
  admin().post("/choreographers/{member.id}/token{query}", "")
}

fn sign_team_out(member: Person) -> Reply { issue_by_admin(member, "?sign_out=team") }

// The same member, with the token in this reply.
fn holding(member: Person, issued: Reply) -> Person {
  Person { id: member.id, client: with_token("member {member.id}", issued.text_at("token")) }
}

fn statuses(people: [Person]) -> List<Int> { people.map(it => it.client.get("/me").status()) }

test "a choreographer who has left can't take over with a token that they issued" {
  with_server(() => {
    a = add_team("Comets")
    b = add_member(a, "B", "choreographer")
    c = add_member(b, "C", "choreographer")
    _ = revoke(a, b)
    expect revoke(c, a).status() == 401
    expect statuses([a, b, c]) == [200, 401, 401]
  })
}

fn signed_out(reply: Reply) -> List<Int> {
  expect reply.status() == 200
  json.parse(reply.body).at("signed_out").items().map(it => it.at("id").int())
}

// Choreographers A, B and C, and dancers P and Q. Q's token comes from all three, and P's from A.
fn add_chain() -> (Person, Person, Person, Person, Person) {
  a = add_team("Comets")
  b = add_member(a, "B", "choreographer")
  first_c = add_member(b, "C", "choreographer")
  (c, p) = (holding(first_c, issue(first_c, first_c)), add_member(a, "P", "dancer"))
  (a, b, c, p, add_member(c, "Q", "dancer"))
}

test "revoking a token ends those that come from its member, who can all be issued new ones" {
  with_server(() => {
    (a, b, c, p, q) = add_chain()
    roster = a.client.get("/members").body
    expect revoke(a, b).body
      == `{"signed_out":[{"id":2,"name":"B"},{"id":3,"name":"C"},{"id":5,"name":"Q"}]}`
    expect statuses([a, b, c, p, q]) == [200, 401, 401, 200, 401]
    expect statuses([holding(q, issue(a, q))]) == [200]
    expect a.client.get("/members").body == roster
  })
}

test "a demoted choreographer keeps their own token, and no other that comes from them" {
  with_server(() => {
    (a, first_b, c, p, q) = add_chain()
    b = holding(first_b, issue(first_b, first_b))
    expect signed_out(set_role(a, b, "captain")) == [c.id, q.id]
    expect b.client.get("/me").text_at("role") == "captain"
    expect signed_out(revoke(a, p)) == [p.id]
    expect signed_out(revoke(a, p)) == []
  })
}

test "a successor needs a token from the admin to remove the choreographer who let them in" {
  with_server(() => {
    (a, b, c, p, q) = add_chain()
    for refused in [revoke(b, a), set_role(b, a, "dancer")] {
      expect refused.status() == 409 and refused.text_at("code") == "own_access"
    }

    expect statuses([a, b, c, p, q]) == [200, 200, 200, 200, 200]
    expect a.client.get("/me").text_at("role") == "choreographer"

    successor = holding(b, issue_by_admin(b))
    expect statuses([a, c, p, q]) == [200, 200, 200, 200]
    expect signed_out(revoke(successor, a)) == [a.id, c.id, p.id, q.id]
    expect statuses([successor]) == [200]
  })
}

test "a token can't be revoked, or a role set, for someone who isn't on the team" {
  with_server(() => {
    (a, rival) = (add_team("Comets"), add_team("Rockets"))
    dancer = add_member(rival, "P", "dancer")
    for stranger in [rival, Person { ..copy rival, id: 99 }] {
      expect revoke(a, stranger).status() == 404 and set_role(a, stranger, "dancer").status() == 404
    }

    expect statuses([rival, dancer]) == [200, 200]
  })
}

const earlier_team: Sql = """
  insert into team (name) values ('Comets');
  insert into member (team_id, name, role, token_hash)
  values (1, 'A', 'choreographer', sha256(repeat('a', 64)::bytea)),
    (1, 'B', 'choreographer', sha256(repeat('b', 64)::bytea)),
    (1, 'C', 'choreographer', sha256(repeat('c', 64)::bytea))
  """

fn earlier_members() -> List<Person> {
  [(1, "a"), (2, "b"), (3, "c")].map(((id, letter)) => {
    Person { id, client: with_token(letter, letter.repeat(64)) }
  })
}

test "a token from before sources were kept comes from nobody" {
  with_old_rows(earlier_team, () => {
    [a, b, c] = earlier_members() else panic("there are three")
    p = add_member(a, "P", "dancer")
    expect signed_out(revoke(b, a)) == [a.id, p.id]
    expect statuses([a, b, c, p]) == [401, 200, 200, 401]
  })
}

// ## Signing a team out

// A, B, P, Q and X. A thief who has A's token has added X, and made Q a choreographer.
fn add_robbed_team() -> List<Person> {
  a = add_team("Comets")
  first_b = add_member(a, "B", "choreographer")
  b = holding(first_b, issue_by_admin(first_b))
  (p, q) = (add_member(a, "P", "dancer"), add_member(b, "Q", "dancer"))
  expect set_role(a, q, "choreographer").status() == 200
  [a, b, p, q, add_member(a, "X", "choreographer")]
}

// The admin signs the team out by its first member's id. Its last has a token in the wrong hands.
fn expect_taken_back(team: [Person]) {
  (owner, thief, rival) = (team[0], team[team.size - 1], add_team("Rockets"))
  rivals = [add_member(rival, "R", "dancer"), rival]
  roster = owner.client.get("/members").body

  issued = sign_team_out(owner)
  expect issued.status() == 201
  expect issue(thief, owner).status() == 401 and revoke(thief, owner).status() == 401
  expect statuses(team) == team.map(_ => 401)
  expect statuses(rivals) == [200, 200]

  restored = holding(owner, issued)
  expect restored.client.get("/me").int_at("id") == owner.id
  expect restored.client.get("/members").body == roster
  expect statuses([holding(team[2], issue(restored, team[2]))]) == [200]
}

test "once the team is signed out, a thief can't get back in by a member whom they added" {
  with_server(() => expect_taken_back(add_robbed_team()))
}

test "once the team is signed out, a leaver can't use a token from before sources were kept" {
  with_old_rows(earlier_team, () => {
    team = earlier_members()
    expect signed_out(revoke(team[0], team[1])) == [team[1].id]
    expect_taken_back(team)
  })
}

test "a request to sign a team out that's refused, or doesn't ask to, ends no other token" {
  with_server(() => {
    team = add_robbed_team()
    [a, b, p, ..] = team else panic("there are five")
    for bad in ["yes", "", "Team", "team%20", "team&sign_out=yes"] {
      expect (bad, issue_by_admin(a, "?sign_out={bad}").status()) == (bad, 400)
    }

    expect sign_team_out(p).status() == 404
    expect sign_team_out(Person { ..copy a, id: 99 }).status() == 404
    expect b.client.post("/choreographers/{a.id}/token?sign_out=team", "").status() == 403
    expect statuses(team) == [200, 200, 200, 200, 200]

    expect statuses([holding(a, issue_by_admin(a))]) == [200]
    expect statuses(team) == [401, 200, 200, 200, 200]
  })
}

// ## Requests that arrive together

type Removal = revoked | demoted

fn remove(how: Removal, by: Person, member: Person) -> Reply {
  match how {
    :revoked => revoke(by, member)
    :demoted => set_role(by, member, "captain")
  }
}

// The new token is refused, or is issued first and then ended.
test "a leaver can't keep a token by issuing one as they're removed" {
  (how, is_by_copy) = (each(Removal.all), each(false, true))
  with_server(() => {
    a = add_team("Comets")
    (b, d) = (add_member(a, "B", "choreographer"), add_member(a, "D", "choreographer"))
    c = add_member(b, "C", "choreographer")
    replies = simulate(only: [], () => tasks.map_index(2, i => match i {
      0 => remove(how, a, b)
      else => issue(if is_by_copy { c } else { b }, d)
    }))

    expect statuses([a, c]) == [200, 401]
    if replies[1].status() == 201 {
      expect statuses([holding(d, replies[1])]) == [401]
    } else {
      expect replies[1].status() == if how is :demoted and not is_by_copy { 403 } else { 401 }
      expect statuses([d]) == [200]
    }
  })
}

test "of two who remove each other at once, one keeps their role and their token" {
  hows = [each(Removal.all), each(Removal.all)]
  with_server(() => {
    a = add_team("Comets")
    b = add_member(a, "B", "choreographer")
    both = [a, holding(b, issue_by_admin(b))]
    outcomes = simulate(
      only: [],
      () => tasks.map_index(2, i => remove(hows[i], both[i], both[1 - i]).status()),
    )

    winner = outcomes.find(200) else panic("neither was removed")
    expect outcomes[1 - winner] == if hows[winner] is :revoked { 401 } else { 403 }
    expect both[winner].client.get("/me").text_at("role") == "choreographer"
  })
}

test "a token that the admin issues outlasts a removal that races it" {
  how = each(Removal.all)
  with_server(() => {
    (a, b, c, p, _) = add_chain()
    replies = simulate(only: [], () => tasks.map_index(3, i => match i {
      0 => remove(how, a, b)
      1 => issue_by_admin(c)
      else => issue(c, p)
    }))

    expect replies[0].status() == 200 and statuses([c, holding(c, replies[1])]) == [401, 200]

    // What C's old token issued still comes from B.
    expect replies[2].status() == 401 or statuses([holding(p, replies[2])]) == [401]
  })
}

// Each of the thief's requests is refused, or comes first and has its token ended.
test "only the admin's new token works after a sign-out, however the thief's requests race it" {
  has_no_token = each(false, true)
  with_server(() => {
    team = add_robbed_team()
    [a, _, p, q, x] = team else panic("there are five")
    if has_no_token { expect signed_out(revoke(a, p)) == [p.id] }
    replies = simulate(only: [], () => tasks.map_index(4, i => match i {
      0 => sign_team_out(a)
      1 => issue(x, p)
      2 => issue(x, x)
      else => issue(q, a)
    }))

    expect statuses([holding(a, replies[0])]) == [200]
    expect statuses(team) == [401, 401, 401, 401, 401]
    for reply in replies[1..] {
      expect reply.status() == 401 or statuses([holding(x, reply)]) == [401]
    }

    expect test_db.rows("select name from member where token_hash is not null") == [["Comets Cho"]]
  })
}

test "a change that races a sign-out is never made after the admin has been answered" {
  with_server(() => {
    [a, _, _, _, x] = add_robbed_team() else panic("there are five")
    seen = simulate(only: [], () => tasks.map_index(2, i => {
      if i == 0 {
        expect sign_team_out(a).status() == 201
        return test_db.rows("select name from member").size
      }

      x.client.post("/members", `{"name":"Y","role":"choreographer"}`).status()
    }))

    expect seen == [5, 401] or seen == [6, 201]
  })
}

// The thief's request is held up in the database, after their own token's last check. It's for a
// member who has no token yet, so a sign-out that didn't wait for it would pass them over.
test "a sign-out ends a token whose issuing had already begun" {
  with_server(() => {
    [a, _, p, _, x] = add_robbed_team() else panic("there are five")
    expect signed_out(revoke(a, p)) == [p.id]
    replies = tasks.map_index(3, i => {
      wait(100ms * i)
      if i > 0 {
        return some(if i == 1 { issue(x, p) } else { sign_team_out(a) })
      }

      with db.Pool = db.new_pool(), db.Db = test_db.of_scene() {
        db.transaction_no_retry(tx => {
          _ = tx.execute_and_count("update member set name = name where id = {p.id}")
          wait(1s)
        })
      }

      none
    })

    [none, some(stolen), some(issued)] = replies else panic("two were sent")
    expect statuses([holding(p, stolen), holding(a, issued)]) == [401, 200]
  })
}

// The first trial is held up in the database, so the second has been admitted, and waits its turn.
test "a trial that's waiting when its team is signed out is refused" {
  with_server(() => {
    [a, _, _, _, x] = add_robbed_team() else panic("there are five")
    trial = "/routines/{post_routine(a, "Finale").int_at("id")}/trial"
    replies = tasks.map_index(4, i => {
      wait(100ms * i)
      if i is 1 | 2 { return some(x.client.post(trial, "\{}").status()) }
      if i == 3 { return some(sign_team_out(a).status()) }

      with db.Pool = db.new_pool(), db.Db = test_db.of_scene() {
        db.transaction_no_retry(tx => {
          _ = tx.execute_and_count("lock table dancer_position")
          wait(1s)
        })
      }

      none
    })

    expect replies == [none, 200, 401, 201]
  })
}

test "a sign-out that races its choreographer's demotion ends every token, or none" {
  with_server(() => {
    [a, b, p, _, x] = add_robbed_team() else panic("there are five")
    outcomes = simulate(only: [], () => tasks.map_index(2, i => match i {
      0 => sign_team_out(b).status()
      else => set_role(x, b, "dancer").status()
    }))

    expect outcomes == [201, 401] or outcomes == [404, 200]
    expect statuses([a, b, p, x]) == List.filled(4, if outcomes[0] == 201 { 401 } else { 200 })
  })
}

// ## A plain model
// It keeps every token that was ever issued, and the one that was used to issue each.

// `issued_with` is an index in the model's tokens, or none if the admin issued it.
data Token { holder: Person, issued_with: Int?, works: Bool = true }

type Company { roles: Map<Int, Text>, tokens: List<Token>, rng: random.Rng }

const company_size = 5

fn Company.new(seed: u64) -> Company {
  first = add_team("Comets")
  var tokens: List<Token> = [Token { holder: first, issued_with: none }]
  for i in 1..company_size {
    tokens.push(Token { holder: add_member(first, "Cho {i}", "choreographer"), issued_with: 0 })
  }

  Company {
    roles: Map.of(tokens, it => (it.holder.id, "choreographer")),
    tokens,
    rng: random.new(seed),
  }
}

fn Company.comes_from(self, token: Int, member: Int) -> Bool {
  earlier = @tokens[token].issued_with else return false
  @tokens[earlier].holder.id == member or @comes_from(earlier, member)
}

fn Company.working(self) -> List<Int> {
  List.filled_by(@tokens.size, token => token).filter(token => @tokens[token].works)
}

fn Company.is_choreographer(self, member: Person) -> Bool { @roles[member.id] == "choreographer" }

fn Company.expect_issued(edit self, reply: Reply, member: Person, issued_with: Int?) -> Text {
  for edit token in @tokens {
    if token.holder.id == member.id { token.works = false }
  }

  @tokens.push(Token { holder: holding(member, reply), issued_with })
  "issued"
}

// Revokes the member's token, or with a role, gives them that.
fn Company.send_removal(edit self, used: Int, member: Person, role: Str?) -> Text {
  caller = copy @tokens[used].holder
  is_demotion = @is_choreographer(member) and role != some("choreographer")
  ending = @working().filter(token => {
    (is_own, is_from) = (@tokens[token].holder.id == member.id, @comes_from(token, member.id))
    if role is none { is_own or is_from } else { is_demotion and is_from and not is_own }
  })

  reply = if role is some(new) { set_role(caller, member, new) } else { revoke(caller, member) }
  if caller.id == member.id or ending.has(used) {
    expect reply.status() == 409 and reply.text_at("code") == "own_access"
    return if caller.id == member.id { "self" } else { "source" }
  }

  for token in ending { @tokens[token].works = false }
  if role is some(new) { @roles[member.id] = new }

  expect signed_out(reply) == ending.map(token => @tokens[token].holder.id).sorted()
  ["nobody", "one", "several"][min(ending.size, 2)]
}

fn Company.send_sign_out(edit self, member: Person) -> Text {
  reply = sign_team_out(member)
  if not @is_choreographer(member) {
    expect reply.status() == 404
    return "refused"
  }

  for edit token in @tokens { token.works = false }
  @expect_issued(reply, member, none)
}

// Sends one request, and returns what kind it was and how it ended.
fn Company.step(edit self) -> Text {
  callers = @working().filter(token => @is_choreographer(@tokens[token].holder))
  used = copy (@rng.choice(callers) else panic("no choreographer can sign in"))
  member = copy @tokens[@rng.below(company_size)].holder
  match @rng.below(17) {
    0..=7 => @expect_issued(issue(@tokens[used].holder, member), member, used)
    8..=9 if @is_choreographer(member) => @expect_issued(issue_by_admin(member), member, none)
    8..=11 => "promote {@send_removal(used, member, "choreographer")}"
    12 => "demote {@send_removal(used, member, "captain")}"
    13 => "demote {@send_removal(used, member, "dancer")}"
    14..=15 => "revoke {@send_removal(used, member, none)}"
    else => "sign out {@send_sign_out(member)}"
  }
}

fn Company.expect_token(self, token: Int) {
  Token { holder, works, .. } = @tokens[token]
  me = holder.client.get("/me")
  expect me.status() == if works { 200 } else { 401 }
  if works { expect me.text_at("role") == @roles[holder.id] }
}

// Returns the outcomes that it came across.
fn play(seed: u64, steps: Int) -> Set<Text> {
  var company = Company(seed), outcomes = Set<Text>()
  rival = add_team("Rockets")
  for _ in 0..steps {
    worked = company.working()
    outcomes.add(company.step())
    for token in worked { company.expect_token(token) }
  }

  for token in 0..company.tokens.size { company.expect_token(token) }
  expect statuses([rival]) == [200]
  outcomes
}

test "the tokens that work are the model's, whoever issues and ends them" (seed: u64) {
  set_time_limit(5m)
  with_server(() => _ = play(seed, 30))
}

test "a long history of tokens agrees with the model, and has every kind of outcome" {
  set_time_limit(5m)
  with_server(() => {
    outcomes = play(1, 400)
    expect outcomes.has("sign out issued") and outcomes.has("sign out refused")
    for request in ["revoke", "demote"] {
      for outcome in ["self", "source", "nobody", "one", "several"] {
        expect outcomes.has("{request} {outcome}")
      }
    }
  })
}
