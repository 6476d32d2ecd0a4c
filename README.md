# Shared Formation Book

An HTTP service on Postgres in which dance teams keep their formations. Choreographers place dancers
on counts, captains propose revisions, and dancers read their own paths. A change is rejected if it
would make anyone move too fast, or bring two dancers too close at any instant, even between counts.

## Running it
It needs Postgres 14 or later. This builds it and serves it at http://127.0.0.1:8080, on a
development database:

    export ADMIN_TOKEN=$(openssl rand -hex 16)
    stet run

`stet release` builds it into out/, to run on the database that `DATABASE_URL` names. `HOST` and `PORT`
say where it listens, and `HOSTS` the names that it answers to. Several copies can share a database.

## A first routine
On an empty database, with the same `ADMIN_TOKEN`:

```sh
post() { curl -s "127.0.0.1:8080$2" -H "Authorization: Bearer $1" --json "${3:-}" -w '\n'; }
get() { curl -s "127.0.0.1:8080$2" -H "Authorization: Bearer $1" -w '\n'; }
token() { post "$1" "$2/token" | cut -d'"' -f4; }

post $ADMIN_TOKEN /teams '{"name": "Comets", "choreographer": "Cho"}'
CHO=$(token $ADMIN_TOKEN /choreographers/1)
post $CHO /members '{"name": "Ann", "role": "captain"}'
post $CHO /members '{"name": "Bo", "role": "dancer"}'
ANN=$(token $CHO /members/2) BO=$(token $CHO /members/3)

post $CHO /routines '{"name": "Duet", "limits": {"tempo": 120, "min_spacing": 50, "top_speed": 300}}'
post $CHO /routines/1/placements '{"changes": [
  {"dancer_id": 2, "count": 0, "spot": {"x": -200, "y": 0}},
  {"dancer_id": 3, "count": 0, "spot": {"x": 200, "y": 0}}]}'

# The first would take Bo through Ann. The second goes around her.
post $ANN /routines/1/revisions '{"changes": [{"dancer_id": 3, "count": 7, "spot": {"x": -600, "y": 0}}]}'
post $ANN /routines/1/revisions '{"changes": [{"dancer_id": 3, "count": 7, "spot": {"x": -600, "y": 200}}]}'
get $CHO /pending-moves
post $CHO /revisions/1/approve
get $BO /routines/1/my-path
```

The first proposal gets a 409:

```json
{"error":"Ann and Bo would be closer than 50 cm at count 3.5.","code":"too_close","dancers":[{"id":2,"name":"Ann"},{"id":3,"name":"Bo"}],"count":3.5,"distance":0}
```

A `too_fast` rejection has the dancer, the move's `count` and `until_count`, and its `speed`.

## The API
| Route | Who | What it does |
|-|-|-|
| `POST /teams` | admin | Adds a team and its first choreographer |
| `POST /choreographers/:id/token` | admin | Issues or replaces a choreographer's token |
| `GET /me`, `GET /members` | any member | The caller, and their team |
| `POST /members`, `PUT /members/:id/role` | choreographer | Adds a `dancer`, `captain` or `choreographer`, or changes their `role` |
| `POST`, `DELETE /members/:id/token` | choreographer | Issues, replaces or revokes a token |
| `GET /routines`, `GET /routines/:id` | any member | Names, limits and versions |
| `GET /routines/:id/my-path` | any member | The caller's own placements |
| `GET /routines/:id/chart` | captain, choreographer | Everyone's placements |
| `POST /routines` | choreographer | Adds an empty routine |
| `POST /routines/:id/placements` | choreographer | Makes `changes` at once |
| `PATCH /routines/:id/limits` | choreographer | Sets any of `tempo`, `min_spacing` and `top_speed` |
| `POST /routines/:id/revisions` | captain | Proposes `changes`, with an optional `note` |
| `GET /routines/:id/revisions?status=`, `GET /revisions/:id` | captain, choreographer | Revisions, or one with its changes |
| `POST /revisions/:id/approve`, `/decline` | choreographer | Decides a pending revision |
| `POST /revisions/:id/withdraw` | the captain who proposed it | Takes it back |
| `GET /pending-moves` | choreographer | Each pending revision in any routine, who proposed it, and whom it would move |
| `GET /routines/:id/versions`, `…/versions/:number` | captain, choreographer | The history, or one version with its changes |

A change places a dancer on a count, or with `"spot": null` removes that placement. A list comes in
pages of up to 100 `items`: pass its `next` as `?after=`. A write that's sent again with the same
`Idempotency-Key` header isn't done twice, apart from issuing a token.

All numbers that you send are whole. Counts run from 0 to 10,000, and `x` and `y` are centimeters from
the middle of the floor, from -10,000 to 10,000. `tempo` is counts a minute, from 1 to 1,000.
`min_spacing` is in centimeters and `top_speed` in centimeters a second, each from 1 to 10,000. A routine
holds up to 200 dancers and 10,000 placements, and replacing all of those takes about half a second.

## What's proved, and what's only tested
**Proved,** for every chart, in exact arithmetic:
- In a chart that passes the check, no two dancers are closer than the spacing at any fraction of any
  count, and no move is faster than the top speed.
- When the check finds a hazard, the dancers that it names really are too close at the instant that it
  found, or too fast on that move. Rounding that instant and wording the reply are only tested.
- Applying a list of changes to a chart makes all of them, and alters nothing else.

**Checked by the compiler:** one function writes placements, and it needs a choreographer and a chart
that has passed the check.

**Checked by the database at each commit:** a revision is marked approved if and only if the history has
a version for it, it has at most one, its changes are never edited, and its decision is final.

**Only tested:**
- That the chart which is checked is the stored one with the changes made, and is what's then saved.
- That a team's changes take turns, so approvals that arrive together can't collide. Two real servers race.
- That an approval is applied whole or not at all, through simulated crashes, outages and lost replies.
- Who may see and change what, on every route.
- Which dancers a pending revision would move.
- That the check's arithmetic has room for the largest numbers. An overflow would fail the request with
  500, and save nothing.
