# Notes

## Open questions for the owner
- **What form do the kitchen's holding rules take?** SPEC.md doesn't say. They are a JSON file of
  temperatures in Celsius and times in minutes, with one set for every dish.
- **May batches at different stages be mixed?** Taken as no, since hot stew poured on chilled stew
  is at neither stage.
- **May hot or cold food that's found outside its temperature be rescued?** Taken as: it may be
  served for what's left of the serving time, counted from its last good reading, but it can't be
  reheated or chilled again.
- **Who may connect?** SPEC.md names no accounts, so there is no sign-in. Anyone who can reach the
  address can record any step.

## Rules that must always hold
1. Mixing food never extends the time left on any part of it.
2. Splitting a batch preserves its portion count and history.
3. A batch marked for discard can never be released, even after it is reheated.
4. No food is released that wasn't cooked through, or that has run out of time.
5. A batch takes only the steps that its history and the kitchen's rules allow.
6. No portion appears or vanishes: each is on hand, released or thrown out.
7. A step that was answered with OK is never lost, even in a power cut.
