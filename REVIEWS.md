# Reviews

## 2027-01-07, at 779325d
**No bug found.** All of this was tried against a running server on Postgres:
- 12,000 random trials, on tiny grids full of ties and at the edges of the floor and the counts, and 9,800 random
  steps of placing, proposing, approving and adopting. Verdicts, hazards, conflicts, `/pending-moves` and the pages
  of `/my-updates` all matched a separate model in exact fractions. A graze of a billionth of a cm was caught.
- Odd names, notes, JSON, `since`, `limit` and `after`; another team's choreographer; and writes repeated under
  one key, also after a new token and a demotion.
- Approvals, adoptions and withdrawals at once; two choreographers removing each other; and reading paths while
  they change. An adoption that was killed part way left nothing, and its retry was made once.
- An upgrade from 5615b9d, with its tokens, revisions and versions.
- The largest charts, plans and pages. Alone, the slowest trial took 2.7 s, and `/pending-moves` 7.3 s.

### For the owner to decide
README.md or NOTES.md names each of these gaps, so they aren't counted as bugs. Each was seen, and could hurt a user.
1. **A leaver can still take a team over with a token from before the upgrade.** On 5615b9d, choreographer B issued
   choreographer C's token. After the upgrade A revoked B, and `signed_out` was B alone. With C's token, of which B
   could have a copy, revoking A got 200, and A then got 401. No reply says which tokens are that old. Should an
   upgrade end them?
2. **A revision from before the upgrade overwrites newer work with no warning.** On 5615b9d, one was proposed with P
   at (200, 0) on count 8. After the upgrade, P was placed at (0, 100) there. A trial listed no conflict, and a plain
   approval got 200 and put P on (200, 0). Should such revisions need `overwrite`?
3. **One captain can hold up every team.** With 40 of the largest trials sent at once, another team's single
   placement took 12 s, and with 8 it took 3 s. None failed. README.md's example is 8 s, and needs a choreographer
   and a lot of stored data. This needs only a captain's token and 200 members. Is "no quotas" still wanted?

NOTES.md's open question stands too: a dancer's updates have only their own `changes`, though the ticket says that
each item is the whole version.

## 2027-01-07, at 76e7deb
**No bug found in the built program.** This looked where the review above didn't, on running servers:
- README.md's examples, as written. Odd bodies for limits, spots and plans, odd `overwrite`s, one list's cursor on
  another, and 4 MB of junk.
- A routine with 9,000 versions and 9,000 revisions. Writes stayed near 20 ms, and no page repeated or lost an item.
- Two servers, with 866 database connections cut while six callers wrote and retried under their keys. Each of the
  1,601 accepted changes was made once, and the history gave the chart.
- The admin replacing a token during its largest writes, and revoking a captain who had sent 120 of the largest
  proposals at once. Nothing was saved with the replaced token after the admin's reply, and the revoking took 6.5 s.
- An upgrade from the first finished build, ed95589, while that was still serving, with three new copies starting
  at once. A key, revisions and versions from before it all worked.
- Trials with two million brief spells, and the slowest pages of `/pending-moves` that I could build.

### For the owner to decide
Each was seen. The three above still stand.
1. **Under `stet run`, one allowed trial gets 500.** The plan sets `min_spacing` to 1. One dancer is at (-10000, 0) on
   even counts and (10000, 1) on odd ones, from 0 to 9,800, and 199 others are at (-10000, 1) on count 0. It should
   get 200 within ten seconds, as its ticket asked. Sent alone, it got "this needs more CPU time than a request's
   limit of 5000 ms", four times out of four. It isn't counted as a bug, since `stet run` makes a development build,
   and `stet build`'s program answered in 1.7 s. But a machine three times slower would probably fail too, and
   test/largest_plans.py has no plan of this shape. Is that margin enough?
2. **Replacing a stolen token doesn't shut the thief out.** With choreographer A's token, I added a choreographer and
   issued their token. The admin then replaced A's. With the other token, replacing A's again got 201, so I was
   signed in as A, and A got 401. A can't end all that comes from them, since revoking oneself gets `own_access`, so
   they have to spot the new member and revoke them first. README.md says that replacing ends only one token, but
   also that the admin is "the way back in". Should the admin be able to end those that come from a member?
3. **Heavy requests can fail, and not only be slow, as README.md has it.** A team had 100 pending revisions that each
   swap one dancer's 10,000 placements for another's. `/pending-moves` took 7.5 s alone, but of 12 at once, 4 got 500
   for CPU time. Of 100 of the trials in 1 at once, 24 got 503 or 504. Another team's placements all succeeded during
   the trials, but one took 13 s with just 16 of them. Both were on the built program.
4. **Replacing your own token can't be retried.** Sent twice under one `Idempotency-Key`, it got 201 and then 401. So
   a team's only choreographer who loses that reply is locked out until the admin issues another.
