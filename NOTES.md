# Notes

## Open questions
SPEC.md is a brief, so these were decided without the owner.
- **What is going "straight" back?** It's taken to mean that the next change of limits returns to the
  ones before, and that no resource was added, removed or given other dependencies, and no choice of
  favorites changed anything, in between. Time may pass, and uses may be recorded.
- **May going back pause something?** Yes. A downgrade can free a slot, which a paused resource then
  has to take. Going straight back pauses it again, since the set has to be exactly the old one.
- **May an upgrade pause something to make room for a favorite?** No. What is running stays. Sending
  the favorites again makes that swap.
- **Who is a longtime customer?** One who joined before a date that staff put on a plan version. They
  have its kept limits whenever they're on that version, even after leaving it and coming back.
- **Do customers call the service?** No. The application calls for them, and is trusted with them all.

## Rules that must always hold
1. I never have more active projects, automations or integrations than my limits allow.
2. Nothing of mine is active while something that it depends on is paused.
3. Nothing of mine stays paused if it could be restored alone.
4. If I go straight back to my old plan, exactly what was active before is active again.
5. A downgrade pauses a favorite of mine only if it can't fit beside my other favorites.
6. The preview shows what the change will do, and changes nothing itself.
7. My limits are what my plan version, my kept limits and my add-ons give, and change only when my
   subscription does.

## Other rules
