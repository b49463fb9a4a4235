# Notes

## Open questions
- **How wet is leaf that's added later?** The spec doesn't say. A worker may give its moisture, and
  the batch then has the moisture of the mixture. Otherwise it counts as being as wet as the batch.
  So 200 kg of fresh leaf in a batch of 629 kg at 65% leaves it showing 65%, when it's at 68%. The
  alternative is to insist on a moisture.
- **Should a worker choose a batch's temperature limit?** Whoever loads it does, up to 60 degrees,
  though only an officer can change it afterward. The alternative is a ceiling that officers set.
- **Should a controller's key end when the officer who issued it is removed?** It doesn't, so one who
  kept a copy can report for that trough until the key is replaced. Ending it would leave the trough
  with no commands until someone installed a new one.
- **May a lowered limit or capacity wait for the controller's next report?** It does, for ten minutes
  at most, since the service can't call a controller. A shorter command would cut that.
- **Can a report arrive after the controller has given up on it and sent another?** If so, it
  replaces the command that the controller is following, whose heat may go to another trough until
  the next report. Ruling that out would take controllers that number their reports.
- **How should a reminder reach a worker?** The spec names no channel, so a phone or a display in
  the loft asks for the reminders that are due. Nothing is pushed.
- **Is there a shortest wither?** The spec gives none, so a batch is hurried whenever a roller would
  stand idle. To prevent that, the officer says when each roller's shift begins.
- **May a trough be loaded while the last batch's warm air is still on?** Only if the new batch can
  take that air. Otherwise the worker is told to try again, and can after the controller's next
  report. The alternative is to record the batch anyway, and let it be overheated until then.

## Rules that must always hold
1. No two batches are planned on the same roller at once.
2. Warm air is never assigned beyond the heater's capacity.
3. Warm air is never assigned beyond a batch's temperature limit.
4. Leaf that workers add or remove is never mistaken for a change in moisture once it's recorded.
5. A trough holds one batch at a time.
6. Only an officer changes the equipment or a batch's limits, and only a trough's own controller
   reports for it.
7. No warm air is assigned to a batch whose scale has failed.
8. A removal that the scale contradicts by more than 5% is always warned of in the plan.

## Other rules
- The batch that could be ready soonest gets a roller and the heater first. Ties go by loading order.
- Warm air is used only at full fan. A loaded trough's fan never runs below 20%, so a batch that
  waits long for a roller goes on drying past its target. An empty trough's fan is stopped.
- A command lasts ten minutes. Its heat goes to no other trough until it's replaced or runs out, so
  a controller may briefly get less warm air than the plan shows.
- A changed capacity, temperature limit or airflow reaches a controller at its next report. Until
  the commands in force fit the new capacity, no warm air is assigned.
- Between two weighings, leaf is taken to lose a steady share of its weight, which says how wet it
  was at each leaf change. If that would take over 63% an hour, the loss all counts as having come
  after the changes. The drying rate counts only the spells between the changes.
- A trough whose newest reading is ten minutes old is planned with no warm air. Its finishing time
  counts from now at its last known moisture, and the plan warns of it. The same goes after the
  server's clock is set back, until it passes that reading's time again.
- A batch is planned once it has a reading. It has no finishing time or roller if it wouldn't be
  ready in a week. A roller that won't be free within a week is left out, and with no rollers every
  batch is held back.
- A weight that would mean a moisture outside 1% to 99% is ignored, and the plan warns of it.
  Drying before a leaf change can explain a weight, unless it's under a twentieth of the weight on
  record or the scale's last weight was impossible.
- A weight is usable unless it's ignored for that reason or for a leaf change. Weights that are
  ignored for a change neither start nor end a scale's failure, but their time counts toward its ten
  minutes. So one impossible weight just after a long change stops the warm air at once.
- A reading from before its batch was loaded is ignored. A time over a minute in the future is
  refused, and so is a leaf change that starts over a minute before the loading.
- Readings with the very same time count in the order that they arrived.
- A reading that's sent late counts with the fan and warm air that were ordered when it was taken.
- Any request is refused if a leaf change would then empty its trough, or take it past 100,000 kg.
- Any batch may be rolled on any free roller, whatever the plan says. The roller comes free by
  itself after the batch's rolling time.
- A batch that leaves its trough can't be changed. Its last estimate and its leaf changes are kept,
  and its readings are deleted.
- A trough can't be removed while it holds a batch or draws warm air, nor a roller while it rolls.
- A person can be added with a role up to the caller's own, and removed only by a higher role.
- The quotas are 200 troughs, 100 rollers, and 20,000 readings and 1,000 leaf changes for a batch.
  A report that's past the quota gets no command.
