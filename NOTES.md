# Notes

## Rules that must always hold
1. No two dancers in a routine are ever closer than its minimum spacing, on a count or between counts. So changes
   that are safe separately never combine into a collision, even if they arrive together.
2. Nobody in a routine ever has to move faster than its top speed.
3. A change is only called unsafe if it is, and the rejection names the dancers and a moment at which it is.
4. An approval or an adoption makes every change and approves every revision, or does nothing. No revision is
   applied twice, or once declined or withdrawn, even when requests arrive together.
5. Only a choreographer changes a routine. A captain's revision moves nobody until it's approved.
6. A dancer sees no path but their own, and nobody sees or changes anything of another team's.
7. A change to one routine alters no other, and what's shown for a routine is its own.
8. A token that has ended does nothing, even in a change that had already begun. It ends when it's replaced or
   revoked, when another member whom it comes from is revoked or demoted from choreographer, and when the admin
   signs its team out, which ends no other team's.
9. No revoking or demoting, even two at once, leaves a team without a choreographer who can sign in.
10. No approval or adoption overwrites a conflicting placement unless the choreographer asked for that on the
    routine's present version, however old the revision is, and even when requests arrive together.
11. A trial changes nothing, invents no hazard, and leaves none out, up to its 1,000. While the routine and the
    revisions stay as they were, a plain adoption of its plan succeeds just when it listed no hazard and no conflict.
12. A member's updates since a version are every later one that has a change for them, once and in order, and no
    other. Making their listed changes in turn, on their path as it was at that version, gives their path as it is now.
13. Another team's trials don't keep a team's requests from working.

## Other rules
These are the ones that neither SPEC.md nor README.md gives.

### Settled by the owner
- A dancer stands on their first spot until that count, and on their last one afterwards, and others have
  to keep clear. There's no "off stage", so to take a dancer off, place them in the wings.
- A revision that fails its recheck at approval stays pending, so it can be approved later, or declined.
- "All routines" means one team's. Someone who works with two teams has two tokens.
- Ids may be numbered across teams, so the gaps in a team's show how many rows the others have added.
- The admin may issue any choreographer's token, even a leaver's, and so can enter any team.
- Placing or proposing gets 400 if it has two changes for one dancer and count, or over 20,000 changes. A plan's
  own `changes` are merged instead, or get `overlap` or `plan_too_large`.
- Removing a placement that the routine lacks gets 400, even in a plan whose revisions add or remove it.

### Chosen by the builder
Hazards:
- Exactly the minimum spacing, and exactly the top speed, are allowed.
- A rejection names one hazard, which needn't be the earliest. Speeds are checked before spacing.
- For a collision, a rejection names the pair's closest moment in the first stretch between placements where they're
  too close. If they're too close from the start, that's the first count on which either is placed.
- A moment is rounded to a thousandth of a count, or more finely if the pair would be clear by then. A distance or a
  speed is rounded to a thousandth, but never onto its limit.

Revisions and versions:
- A proposal is checked against the routine as it stands, without other pending revisions. An unsafe one isn't kept.
- If a placement that a revision removes has gone by the time of approval or adoption, the rest still applies.
- A revision "moves" a dancer who'd be somewhere else at some instant, or would join or leave the routine.
  A pending one that moves nobody is listed with no dancers, and one that's unsafe or stale is still listed.
- Each accepted change to a routine makes a new version, even if it alters nothing, as an empty plan does.
- A version's time is when its request began to wait for its turn, so order versions by their numbers.

Updates:
- A dancer can tell from a routine's `version` that it has changed, even if their own path hasn't.
- A dancer's update has all of that version's `revision_ids`, even those of revisions that only changed others.
- What an update shows goes by the caller's role now, and not their role when the version was made.
- Only the changes that the caller is shown count toward a page's 20,000, so where a dancer's page ends says nothing
  of the others.

Members and names:
- Any member can be placed, whatever their role. Only captains propose, since choreographers needn't.
- Someone leaves by having their token revoked. Revoking a member who has no token still ends the tokens that come
  from them.
- A choreographer can't set their own role, though they'd keep their token. That gets `own_access`.
- Names have 1 to 100 characters and needn't be unique, and a note has up to 1,000.
- In a name, Unicode's spaces and line breaks count as blank, but zero-width characters don't.
- Teams, members, routines, revisions and versions are never deleted or renamed.

The order of refusals:
- A bad `overwrite`, `since` or `sign_out` gets 400 before the revision, routine or choreographer is looked up. An
  empty one is bad, and so is a `sign_out` that's sent twice. An `overwrite` that's negative or huge is just another
  version.
- A limit or a part of a plan that's null gets 400. A routine that isn't the team's gets 404 after a 400 for the plan's
  form, and before one for a change's dancer, removal or missing `spot`, as in placing.
- A trial gets 401 and 403 before it waits for its turn, and its other refusals after, so `busy` can come before
  those. It's tried on the routine as it is at its turn, and the token and role are checked again then.
