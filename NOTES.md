# Notes

## Open questions
- **How wet is leaf that's added later?** The spec doesn't say. A worker may give its moisture, and
  the batch then has the moisture of the mixture. Otherwise it counts as being as wet as the batch.
- **How should a reminder reach a worker?** The spec names no channel, so a phone or a display in
  the loft asks for the reminders that are due. Nothing is pushed.
- **Is there a shortest wither?** The spec gives none, so a batch is hurried whenever a roller would
  stand idle. To prevent that, the officer says when each roller's shift begins.

## Rules that must always hold
1. No two batches are planned on the same roller at once.
2. Warm air is never assigned beyond the heater's capacity.
3. Warm air is never assigned beyond a batch's temperature limit.
4. Leaf that workers add or remove is never mistaken for a change in moisture once it's recorded.
5. A trough holds one batch at a time.
6. Only an officer changes the equipment or a batch's limits, and only a trough's own controller
   reports for it.
