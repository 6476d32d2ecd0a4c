# Notes

## Open questions about the spec
- **Where is a dancer before their first placement, and after their last?** The spec only speaks of
  what's between. Here they stand on that spot, and others have to keep clear of it. There's no
  "off stage", so to take a dancer off, place them in the wings.
- **Does "a revision is rejected" cover a choreographer's own changes?** Here it does: placing dancers,
  or changing the tempo, the spacing or the top speed, passes the same check.
- **What becomes of a revision that fails its recheck at approval?** Here the approval is refused and
  the revision stays pending, so it can be approved once the way is clear, or declined.
- **Does "across all routines" go beyond one team?** Here it doesn't. A token belongs to one member of
  one team, so someone who works with two teams has two tokens.

## Rules that must always hold
1. No two dancers in a routine are ever closer than its minimum spacing, on a count or between counts.
2. Nobody in a routine ever has to move faster than its top speed.
3. A change is only called unsafe if it is, and the rejection names the dancers and a moment at which it is.
4. Two changes that are safe separately never combine into a collision, even if they arrive together.
5. A revision is applied whole and once, or not at all.
6. Only a choreographer changes a routine. A captain's revision moves nobody until it's approved.
7. A dancer sees no path but their own, and nobody sees or changes anything of another team's.
