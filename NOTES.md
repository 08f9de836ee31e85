# Notes

## Open questions
SPEC.md is a brief, so these were decided without the lab. Each needs a look from someone who knows the assay.
- **When have a plate's controls failed?** Here: if any control has no reading, if the references aren't all above the blanks and at least twice as strong on average, or if Z′ is below 0.5.
- **What are the plate and the dose?** Here: 96 wells, with 8 blanks and 8 references, and 20 µl for each repeat. These and the rule above also apply when the history is read back, so changing one needs a new version of the history.
- **Should retries stop before the sample runs out?** Here they don't. So a bad batch of reference, or a variant that always overflows the reader, uses up its tubes.
- **Should a plate that never comes back time out?** Here it doesn't, since a reader that's down for a weekend would then use up everyone's sample. Someone has to declare the plate lost.

## Rules that must always hold
1. Every plate carries its full set of controls.
2. No two repeats of one variant share a plate.
3. Readings from a plate whose controls failed never enter a result.
4. A repeat is never booked without enough sample left.
5. A repeat only goes on a plate of the temperature that was asked for.
6. No repeat is forgotten: while there's sample for it, it's launched by the end of its wait, and queued again if it's spoiled.
7. A crash loses no file, counts no tube twice, and sends no plate to the robot twice.
