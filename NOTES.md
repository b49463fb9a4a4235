# Notes

## Rules that must always hold
1. No two charges are planned on one roller at once, whether of one batch or of two.
2. No roller is planned or given more than its capacity.
3. A batch's planned charges add up to its weight to be rolled, unless it has no charges or the
   plan warns `leaf_unplanned`. They're as even as their rollers' capacities allow.
4. Leaf that workers add, remove or lift for a charge is never mistaken for a change in moisture
   once it's recorded with its start, even if that charge empties the trough. If it's moved steadily
   and recorded truly, that holds even while the batch dries.
5. Warm air is never assigned beyond the heater's capacity or a batch's temperature limit, or to a
   batch whose scale has failed.
6. A batch's drying is judged by the air that was ordered for it.
7. No batch is held back while the plan leaves a roller idle that it could have been ready for.
8. The plan always warns if the first usable weight after a removal is more than 5% above what the
   records leave.
9. A trough holds one batch at a time.
10. Only an officer changes the equipment or a batch's limits, and only a trough's own controller
    reports for it.
11. A refused roll changes nothing.
12. Putting a roller changes only the settings that were sent.

## Other rules
These are the ones that neither SPEC.md nor README.md gives.

### Planning and warm air
- Partly rolled batches go first, by when their first standing charges were recorded. After them,
  each next place for the rollers and the heater goes to the batch that could be ready soonest with
  the heat that those ahead of it leave, both now and as they finish. Ties go by loading order.
- Even a gram that doesn't fit gives a batch another charge, with a whole turn on a roller. A batch
  is split to fit a small roller that's free first, even if a larger one comes free a moment later.
- A roller that's too small for an even share is planned full, and the batch's other charges share
  the rest. Leftover grams go to the first charges whose rollers have room for them.
- A batch that's warned `leaf_unplanned` has all its 100 charges full, however uneven that is.
- There's no shortest wither, so a batch is hurried whenever a roller would stand idle.
- Whoever loads a batch chooses its temperature limit, up to 60 degrees.
- Warm air is used only at full fan. A loaded trough's fan never runs below 20%, so a batch that
  waits long for a roller goes on drying past its target. An empty trough's fan is stopped.
- A command's heat goes to no other trough until it's replaced or runs out, so a controller may
  briefly get less warm air than the plan shows.
- Once the heater's capacity is lowered, no warm air is assigned until the commands in force fit it.

### Estimates
- Leaf that's added with no moisture counts as being as wet as the batch.
- Between two weighings, the leaf in a trough is taken to be well mixed and to lose a steady share
  of its weight, which says how wet it was as it was moved. If that would take over 63% an hour, or
  steady work would have emptied the trough, the loss all counts as having come after the changes.
  The drying rate leaves out what mixing did.
- That loss follows the air that was ordered, if the batch's drying so far predicts it from that
  air to within 25%, and no more than 2% worse than from air that stayed as it began. Otherwise it's
  even over time.
- Whether a leaf change would empty or overload its trough is judged with whole changes, in the
  order of their starts.
- If a batch's first usable weight is over 1% below its loaded weight, its leaf was still being
  spread. Its drying is then measured from the heaviest usable weight of its first 30 minutes,
  before any leaf change. Ties go to the earliest. Earlier weights have no bearing on its rate,
  finish or settings.
- A weight that would mean a moisture outside 1% to 99% is ignored, and the plan warns of it.
  Drying before a leaf change can explain a weight, unless it's under a twentieth of the weight on
  record or the scale's last weight was impossible.
- A weight is usable unless it's ignored for that reason, for a leaf change or for a clock that's
  behind. Weights that are ignored for the last two neither start nor end a scale's failure, but
  their time counts toward its ten minutes. So one impossible weight just after a long change stops
  the warm air at once.
- A reading from before its batch was loaded is ignored, though it counts toward the quota once the
  batch has another. A time over a minute in the future is refused, and one that's less far ahead
  counts as now. A leaf change or a charge that starts over a minute before the loading is refused
  too.
- Readings with the very same time count in the order that they arrived.
- Each part of the time between two readings counts with the fan and warm air that were ordered for
  it, however late they were sent, and with the later reading's intake air. Once a command has run
  out, that's its fan alone. Time before the first command on record counts as 20% fan, or with the
  setting that an early release saved in the reading.
- Any request is refused if a leaf change would then empty its trough, or take it past 100,000 kg.
  The message suggests checking the change's weight and giving an earlier start.
- Each withering batch is estimated afresh at startup. If that fails, it's logged, and waits for the
  batch's next reading or leaf change. Until then, a batch from before there were charges is planned
  at its present weight.

### Rolling, equipment and people
- A charge may go to any free roller that can take it, whatever the plan says. The roller comes free
  by itself after the batch's rolling time.
- A roll is refused first for its form, then its batch, its start, its roller (unknown, busy or too
  small), and last as an impossible change.
- A batch that leaves its trough keeps its estimate and its leaf changes. Its readings are deleted.
- A trough can't be removed while it holds a batch or draws warm air, nor a roller while it rolls.
- A person can be added with a role up to the caller's own, and removed only by a higher role.
- A controller's key outlasts the officer who issued it.
- Reminders are asked for, and never pushed.
