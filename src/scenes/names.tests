// The names of teams, members and routines, and other text that callers send.
import json
import keys
import sql
import server/scenarios
import server/test_db
import /src/main { fake_keys, with_old_rows, with_server }
import ./people {
  Person, Troupe, add_member, add_team, add_troupe, admin, let_in_by_admin, member_with_id,
}
import ./requests { add_duet, at, place, post_routine }

with scenarios
with Keys, keys.KeyChecks = fake_keys()

test "names and notes are limited in characters, and odd input is refused cleanly" {
  with_server(() => {
    troupe = add_troupe()
    (Troupe { choreographer, captain, ann, .. }, id) = (troupe, add_duet(troupe))
    expect post_routine(choreographer, "é".repeat(100)).status() == 201
    expect post_routine(choreographer, "é".repeat(101)).status() == 400
    expect choreographer.client.post("/members", `{"name":"a\u0000b","role":"dancer"}`).status()
      == 400
    for (size, status) in [(1_000, 201), (1_001, 400)] {
      noted = json.object().put("note", "é".repeat(size)).raw("changes", "[{at(ann, 8, 0, 0)}]")
      expect captain.client.post("/routines/{id}/revisions", noted.finish()).status() == status
    }

    for huge in [Int.min_value(), Int.max_value()] {
      expect captain.client.get("/routines/{id}/versions/{huge}").status() == 404
      expect ann.client.get("/routines/{huge}/my-path").status() == 404
      expect place(choreographer, id, [at(member_with_id(huge), 0, 0, 0)]).status() == 400
    }
  })
}

test "a member's name can't be blank" {
  with_server(() => {
    choreographer = add_team("Comets")
    expect choreographer.client.post("/members", `{"name":" ","role":"dancer"}`).status() == 400
    expect add_member(choreographer, " P ", "dancer").client.get("/me").text_at("name") == " P "
  })
}

// Sends the name everywhere that one is taken, and returns the statuses.
fn use_name(choreographer: Person, name: Str) -> List<Int> {
  [
    admin().post("/teams", json.object().put("name", name).put("choreographer", "Cho").finish()),
    admin().post("/teams", json.object().put("name", "Stars").put("choreographer", name).finish()),
    choreographer.client.post(
      "/members",
      json.object().put("name", name).put("role", "dancer").finish(),
    ),
    post_routine(choreographer, name),
  ].map(reply => reply.status())
}

table Gap         | written: Str {
  space           | " "
  tab             | "\t"
  line_feed       | "\n"
  carriage_return | "\r"
  no_break_space  | "\u{a0}"
  wide_space      | "\u{3000}"
  line_separator  | "\u{2028}"
}

// Twice this many, around one letter, still fit in a name.
type Gaps = List<Gap> where it.size < 50

fn expect_name_needs_a_letter(blank: Str) {
  (choreographer, padded) = (add_team("Comets"), "{blank}P{blank}")
  expect use_name(choreographer, blank) == [400, 400, 400, 400]
  expect use_name(choreographer, padded) == [201, 201, 201, 201]

  stored = test_db.rows(
    "select name from team union all select name from member union all select name from routine"
  )
  expect stored.count(row => row[0] == some(padded)) == 4
}

test "no new name is blank, and any other is kept as sent" (gaps: Gaps) {
  set_time_limit(2m)
  with_server(() => expect_name_needs_a_letter(gaps.map(gap => gap.written).join("")))
}

test "one space, or a tab and a line break, is a blank name" {
  with_server(() => expect_name_needs_a_letter(each(" ", "\t\n")))
}

test "a zero-width space isn't a blank name" {
  with_server(() => {
    body = json.object().put("name", "\u{200b}").put("role", "dancer").finish()
    added = add_team("Comets").client.post("/members", body)
    expect added.status() == 201 and added.text_at("name") == "\u{200b}"
  })
}

const blank_team: Sql = """
  insert into team (name) values (' ');
  insert into member (team_id, name, role) values (1, ' ', 'choreographer');
  insert into routine (team_id, name, tempo, min_spacing, top_speed) values (1, ' ', 120, 50, 300)
  """

test "blank names that are already stored still read" {
  with_old_rows(blank_team, () => {
    nameless = let_in_by_admin(member_with_id(1))
    for list in ["/members", "/routines"] {
      expect nameless.client.get(list).text_at("items.0.name") == " "
    }

    expect place(nameless, 1, [at(nameless, 0, 0, 0)]).text_at("name") == " "
    expect place(nameless, 1, [at(nameless, 1, 900, 0)]).text_at("dancers.0.name") == " "
  })
}
