// Tokens that end while other requests are arriving or running.
import keys
import tasks
import server/db
import server/scenarios { Reply, TestClient, fill_in_path, served_routes, wait }
import server/test_db
import /src/main { fake_keys, with_server }
import ./people {
  Person, add_member, add_team, add_troupe, holding, issue, issue_by_admin, let_in_by_admin, revoke,
  set_role, sign_team_out, signed_out, statuses,
}
import ./requests { add_duet, post_routine, propose_rivals }
import ./tokens { add_chain, add_robbed_team }

with scenarios
with Keys, keys.KeyChecks = fake_keys()

// ## Requests that are still arriving

// The server signs a caller in when their headers arrive, and then waits for the body. It only
// looks at the token again if that takes a few seconds.
fn slowly(by: Person) -> TestClient { by.client.with_slow_body(500ms) }

test "a thief can't take an account back with a request that began before its token was replaced" {
  with_server(() => {
    thief = add_team("Comets")
    replies = tasks.map_index(2, i => {
      if i == 0 {
        return slowly(thief).post("/members/{thief.id}/token", "\{}")
      }

      wait(100ms)
      issue_by_admin(thief)
    })

    expect replies[0].status() == 401
    expect holding(thief, replies[1]).client.get("/me").int_at("id") == thief.id
  })
}

// Each route that takes a member's token, with 1 for its ids.
fn member_routes() -> List<(Text, Text)> {
  others = ["/healthz", "/teams", "/choreographers/:id/token"]
  served_routes()
    .filter(((_, pattern)) => not others.has(pattern))
    .map(((method, pattern)) => (method, fill_in_path(pattern, ["1"])[0]))
}

type TokenEnd =
  | replaced
  | replaced_by_admin
  | revoked
  | revoked_and_reissued
  | issuer_revoked
  | issuer_demoted
  | team_signed_out

fn end_token(how: TokenEnd, by: Person, issuer: Person, of: Person) {
  if how is :issuer_revoked { expect revoke(by, issuer).status() == 200 }

  if how is :issuer_demoted { expect set_role(by, issuer, "captain").status() == 200 }

  if how is :revoked | :revoked_and_reissued { expect revoke(by, of).status() == 200 }

  if how is :replaced | :revoked_and_reissued { expect issue(by, of).status() == 201 }

  if how is :replaced_by_admin { expect issue_by_admin(of).status() == 201 }

  if how is :team_signed_out { expect sign_team_out(issuer).status() == 201 }
}

test "no route serves a token that ended while the request was arriving" {
  how = each(TokenEnd.all)
  with_server(() => {
    troupe = add_troupe()
    _ = propose_rivals(troupe, add_duet(troupe))
    for (method, path) in member_routes() {
      owner = let_in_by_admin(troupe.choreographer)
      issuer = add_member(owner, "Issuer", "choreographer")
      thief = add_member(issuer, "Thief", "choreographer")
      _ = tasks.map_index(2, i => {
        if i == 0 {
          expect (method, path, slowly(thief).call(method, path, "\{}").status())
            == (method, path, 401)
        } else {
          wait(100ms)
          end_token(how, owner, issuer, thief)
        }
      })
    }
  })
}

// ## Requests that arrive together

// Whichever waits for the other's turn, the thief's request is refused or comes first.
test "a replaced token's owner ends up with the account, however a thief's request races it" {
  is_by_admin = each(false, true)
  with_server(() => {
    first = add_team("Comets")
    thief = add_member(first, "Thief", "choreographer")
    replies = simulate(only: [], () => tasks.map_index(2, i => match i {
      0 if is_by_admin => issue_by_admin(thief)
      0 => issue(first, thief)
      else => issue(thief, thief)
    }))

    expect statuses([holding(thief, replies[0])]) == [200]
    expect replies[1].status() == 401 or statuses([holding(thief, replies[1])]) == [401]
  })
}

test "a team keeps a choreographer, even if two demote each other at once" {
  with_server(() => {
    first = add_team("Comets")
    expect set_role(first, first, "dancer").status() == 409
    expect revoke(first, first).status() == 409

    // With a token that came from the first, the second couldn't demote them at all.
    both = [first, let_in_by_admin(add_member(first, "Second", "choreographer"))]
    outcomes = tasks.map_index(2, i => set_role(both[i], both[1 - i], "dancer").status())
    expect outcomes.sorted() == [200, 403]
  })
}

type Removal = revoked | demoted

fn remove(how: Removal, by: Person, member: Person) -> Reply {
  match how {
    :revoked => revoke(by, member)
    :demoted => set_role(by, member, "captain")
  }
}

// The new token is refused, or is issued first and then ended.
test "a leaver can't keep a token by issuing one as they're removed" {
  (how, is_by_copy) = (each(Removal.all), each(false, true))
  with_server(() => {
    a = add_team("Comets")
    (b, d) = (add_member(a, "B", "choreographer"), add_member(a, "D", "choreographer"))
    c = add_member(b, "C", "choreographer")
    replies = simulate(only: [], () => tasks.map_index(2, i => match i {
      0 => remove(how, a, b)
      else => issue(if is_by_copy { c } else { b }, d)
    }))

    expect statuses([a, c]) == [200, 401]
    if replies[1].status() == 201 {
      expect statuses([holding(d, replies[1])]) == [401]
    } else {
      expect replies[1].status() == if how is :demoted and not is_by_copy { 403 } else { 401 }
      expect statuses([d]) == [200]
    }
  })
}

test "of two who remove each other at once, one keeps their role and their token" {
  hows = [each(Removal.all), each(Removal.all)]
  with_server(() => {
    a = add_team("Comets")
    b = add_member(a, "B", "choreographer")
    both = [a, let_in_by_admin(b)]
    outcomes = simulate(
      only: [],
      () => tasks.map_index(2, i => remove(hows[i], both[i], both[1 - i]).status()),
    )

    winner = outcomes.find(200) else panic("neither was removed")
    expect outcomes[1 - winner] == if hows[winner] is :revoked { 401 } else { 403 }
    expect both[winner].client.get("/me").text_at("role") == "choreographer"
  })
}

test "a token that the admin issues outlasts a removal that races it" {
  how = each(Removal.all)
  with_server(() => {
    (a, b, c, p, _) = add_chain()
    replies = simulate(only: [], () => tasks.map_index(3, i => match i {
      0 => remove(how, a, b)
      1 => issue_by_admin(c)
      else => issue(c, p)
    }))

    expect replies[0].status() == 200 and statuses([c, holding(c, replies[1])]) == [401, 200]

    // What C's old token issued still comes from B.
    expect replies[2].status() == 401 or statuses([holding(p, replies[2])]) == [401]
  })
}

// Each of the thief's requests is refused, or comes first and has its token ended.
test "only the admin's new token works after a sign-out, however the thief's requests race it" {
  has_no_token = each(false, true)
  with_server(() => {
    team = add_robbed_team()
    [a, _, p, q, x] = team else panic("there are five")
    if has_no_token { expect signed_out(revoke(a, p)) == [p.id] }
    replies = simulate(only: [], () => tasks.map_index(4, i => match i {
      0 => sign_team_out(a)
      1 => issue(x, p)
      2 => issue(x, x)
      else => issue(q, a)
    }))

    expect statuses([holding(a, replies[0])]) == [200]
    expect statuses(team) == [401, 401, 401, 401, 401]
    for reply in replies[1..] {
      expect reply.status() == 401 or statuses([holding(x, reply)]) == [401]
    }

    expect test_db.rows("select name from member where token_hash is not null") == [["Comets Cho"]]
  })
}

test "a change that races a sign-out is never made after the admin has been answered" {
  with_server(() => {
    [a, _, _, _, x] = add_robbed_team() else panic("there are five")
    seen = simulate(only: [], () => tasks.map_index(2, i => {
      if i == 0 {
        expect sign_team_out(a).status() == 201
        return test_db.rows("select name from member").size
      }

      x.client.post("/members", `{"name":"Y","role":"choreographer"}`).status()
    }))

    expect seen == [5, 401] or seen == [6, 201]
  })
}

// The thief's request is held up in the database, after their own token's last check. It's for a
// member who has no token yet, so a sign-out that didn't wait for it would pass them over.
test "a sign-out ends a token whose issuing had already begun" {
  with_server(() => {
    [a, _, p, _, x] = add_robbed_team() else panic("there are five")
    expect signed_out(revoke(a, p)) == [p.id]
    replies = tasks.map_index(3, i => {
      wait(100ms * i)
      if i > 0 {
        return some(if i == 1 { issue(x, p) } else { sign_team_out(a) })
      }

      with db.Pool = db.new_pool(), db.Db = test_db.of_scene() {
        db.transaction_no_retry(tx => {
          _ = tx.execute_and_count("update member set name = name where id = {p.id}")
          wait(1s)
        })
      }

      none
    })

    [none, some(stolen), some(issued)] = replies else panic("two were sent")
    expect statuses([holding(p, stolen), holding(a, issued)]) == [401, 200]
  })
}

// The first trial is held up in the database, so the second has been admitted, and waits its turn.
test "a trial that's waiting when its team is signed out is refused" {
  with_server(() => {
    [a, _, _, _, x] = add_robbed_team() else panic("there are five")
    trial = "/routines/{post_routine(a, "Finale").int_at("id")}/trial"
    replies = tasks.map_index(4, i => {
      wait(100ms * i)
      if i is 1 | 2 { return some(x.client.post(trial, "\{}").status()) }
      if i == 3 { return some(sign_team_out(a).status()) }

      with db.Pool = db.new_pool(), db.Db = test_db.of_scene() {
        db.transaction_no_retry(tx => {
          _ = tx.execute_and_count("lock table dancer_position")
          wait(1s)
        })
      }

      none
    })

    expect replies == [none, 200, 401, 201]
  })
}

test "a sign-out that races its choreographer's demotion ends every token, or none" {
  with_server(() => {
    [a, b, p, _, x] = add_robbed_team() else panic("there are five")
    outcomes = simulate(only: [], () => tasks.map_index(2, i => match i {
      0 => sign_team_out(b).status()
      else => set_role(x, b, "dancer").status()
    }))

    expect outcomes == [201, 401] or outcomes == [404, 200]
    expect statuses([a, b, p, x]) == List.filled(4, if outcomes[0] == 201 { 401 } else { 200 })
  })
}
