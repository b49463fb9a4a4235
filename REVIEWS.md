# Reviews

## 2027-01-08, of 03225b9

Unless a case says otherwise, there's a 200 kW heater, one idle roller, and a trough of 900 cubic
meters a minute. The batch is 1,000 kg at 78%, with a target of 58% and a limit of 30 degrees, and
is loaded at minute 0. Its controller reports every minute, in air of 20 degrees and 80% humidity.
Cases that take more than a moment ran the real server in scenes, on a simulated clock.

### Bugs

**1. A removal that takes a while is partly mistaken for drying, though it's recorded exactly.**
- Input: the leaf loses 0.3% of its weight as water each minute, as it does under full warm air. At
  each of minutes 11 to 40, workers then take 25 kg, and the scale shows the true weight. At minute
  40 they record a removal of 750 kg, from minute 10 to minute 40.
- Right: 74.97% at minute 43 (166.978 kg) and 70.29% at minute 100, just as if no leaf had been
  taken. SPEC.md and rule 4 of NOTES.md say that recorded leaf is never mistaken for moisture.
- Seen: 69.99% and 64.38%, with no warning. The drying rate at minute 43 is 11.17 points an hour,
  where about 4.2 is right.
- The error lasts, and grows. With leaf that dried by the commands that it was given, and a steady
  removal that began at minute 60, the plan said `ready` at 58% when the leaf was really at:

  | Removal | Warm air | True moisture |
  |-|-|-|
  | 700 kg in 30 minutes | 180.9 kW | 65.42% |
  | 500 kg in 20 minutes | 180.9 kW | 59.88% |
  | 300 kg in 10 minutes | 180.9 kW | 58.47% |
  | 500 kg in 20 minutes | about 35 kW | 58.27% |

**2. Leaf that's still being spread when its batch is recorded counts as water gained.**
- Input: the roller's shift begins at hour 12. The last sacks are still going on, so the scale shows
  900 kg at minute 0 and 1,000 kg at minute 1. The leaf then dries by its commands.
- Right: much what the same batch gets if its first reading is 1,000 kg, which is 37.6 kW, a rate
  of 1.36 and a finish at hour 12. All 1,000 kg are on record, so SPEC.md rules out taking any of it
  for moisture, and README.md doesn't ask workers to finish spreading first.
- Seen: 180.9 kW for over 45 minutes, with no warning. The rate at minute 10 is -11.64, and at
  minute 30 the finish is 80 hours off. The first hour draws 156 kWh in place of 38.
- If the scale climbs from 0 by 100 kg a minute, the fresh batch is `ready` at 26.67% at minute 3,
  with a charge planned. At minute 60 its rate is -50.30, its finish is 129 hours off, and it still
  has 180.9 kW. In both cases the finish is right again by minute 70.

**3. With no rollers, a batch is still hurried and warmed in fog.** This one is minor.
- Input: remove the roller, and report 1,000 kg at 100% humidity.
- Right: `holding_back` with no warm air. NOTES.md says "with no rollers every batch is held back".
- Seen: `hurrying`, with 100% fan and 7.056 kW. At 98% humidity it gets 1.267 kW.

### For the owner to decide

These follow the written rules, but could hurt a user.

- **Should a late record need a `finished_at`?** 20 kg was taken at minute 30, and recorded at hour
  4 with just its start. The batch went from `ready` to 76.04% and 180.9 kW, unwarned. Its last
  charge began a minute later, so it keeps 76.04% and 898 kg for good, though it was at about 59%
  and 524 kg. README.md invites this, by asking for every change to be recorded before that charge.
- **Should a scale that's far below the records be warned of?** 500 kg was taken and 50 kg was
  recorded. Leaf at 78% showed as 58.20% and a minute from ready, unwarned. The ticket asked only
  about a scale that's above them, but rule 8 of NOTES.md reads as if it covered both.
- **Should a late start for added leaf be warned of?** 300 kg with a start five minutes late gave
  79.17% in place of 78%, and 1,000 kg gave 83.50%, both unwarned.
- **Should a stuck scale be warned of?** One that showed 900 kg for eight hours still had 180.9 kW.
- **Should a batch whose scale has failed be `ready`?** A scale that died by way of one possible
  weight (550, 230, then 0 kg) left its batch at 4.35% and `ready`, though warned of. A true charge
  of 250 kg then got 409 `impossible_change`.

### Tried, with nothing wrong

- README.md's example, on the built server.
- 1,200 random plans' charges, from 1 g to 100,000 kg on mixed rollers and shifts, against a
  separate model of their number and evenness. Paging through those batches.
- Sixteen routes as a stranger, a controller and a worker. Officers adding and removing their
  betters, 300 replacements of a key, and a key after its issuer has gone.
- Odd names for troughs and people, Sinhala and Tamil among them. Odd patches, pages and dates.
- Sixteen callers at once loading one trough, taking one roller, and repeating one idempotency key,
  which also held after a kill. Plans read during reports, a power cut, and a clock set back.
- A batch with 20,000 readings and 1,000 leaf changes. A report took 3 ms, and its last roll 0.4 s.

Not tried: a full disk, or the overdraw that README.md describes for a report that arrives after
its successor, which the owner has already accepted.

## 2027-01-08, a second review, of 952733f

The code and the setup are those of the review above, whose cases weren't repeated. Leaf that "dries
by its commands" is the drying model's typical leaf, whose warm air stops when a command runs out.

### Bugs

**1. Setting the server's clock back counts a correctly recorded leaf change twice.**
- Input: the scale shows 1,000 kg, and 1,300 kg from minute 21. Just after that report, a worker
  records 300 kg added, with a start 15 seconds earlier. At minute 25 the plan shows 78.00%. The
  clock is then set back ten minutes, and reports of 1,300 kg go on, with no `measured_at`.
- Right: still 78.00%, since the weight hasn't changed. SPEC.md says that recorded leaf is never
  mistaken for moisture. NOTES.md allows for a clock that's set back, but only until it catches up.
- Seen: 79.17% an hour later and after a restart, with a rate of -1.17 and no warning. With 1,000 kg
  added it's 83.50%, also unwarned. With 300 kg removed it's 82.04%, and the plan warns
  `leaf_change_mismatch` of a record that was right.

**2. After a short outage, the finishing time is hours too early, and the batch loses its heat.**
- Input: the report at minute 0 gets 180.9 kW, which the controller uses for its ten minutes. Its
  next report is at minute 11, and the leaf dries by its commands throughout.
- Right: a finish at minute 239. With no outage, or one that ends at minute 9, the plan says 238,
  and this leaf has missed just one minute of warm air.
- Seen: at minute 11 the moisture is right, at 77.30%, but the finish is minute 79, with no warning.
  At minute 26 it's still 174. An outage from minute 20 to 31 gives 186, and from 60 to 71 gives 216.
- If the roller's shift begins at minute 240, the batch gets 29.3 kW at minute 11 and 110 kW at
  minute 30, where it needs about 180. It never catches up, and is at 59.67% when the shift begins.

**3. A batch that needs no heat is held back while the plan leaves its roller idle.**
- Input: four of the usual batches, and a fifth of 1,000 kg at 65% with a limit of 20 degrees. All
  dry by their commands, report every two minutes, and are rolled as soon as they're ready.
- Right: the fifth is hurried. NOTES.md says "a batch is hurried whenever a roller would stand
  idle". At full fan it's ready at minute 380, and could be rolled without delaying any other.
- Seen: the four are planned at minutes 238, 414, 559 and 678, so the roller has over five idle hours
  between them. The fifth is `holding_back` at 54% fan for minute 708. It was in fact rolled at 594,
  so that forecast was also two hours out. With eight usual batches it gets 38%, for minute 1,002.
- The order does fit NOTES.md's "could be ready soonest", if each batch could have the whole heater.
  So the two rules pull apart here, and one of them may need rewording.

### For the owner to decide

- **Should README.md still advise an early start when leaf is swapped?** From 550 kg at 60%, 300 kg
  was taken at minutes 10 to 12, and 300 kg at 78% added at minutes 13 to 15, which gives 69.82%.
  Starting the addition at minute 9 gave 66.35%, unwarned, and then `ready` at a true 62.32%. With
  both starts at minute 10, it's one or the other according to which was recorded first.
- **Should a scale that's just below zero get a command?** An emptied trough that reported -0.2 kg
  got 400, so it wasn't told to stop its fan, and a cooler batch got 409 `trough_too_warm`. A
  humidity of 100.3% gets 400 too, which cuts off the warm air in fog.
- **Should one 0 kg, as a controller starts up, condemn a good scale?** After ten silent hours and a
  recorded removal of 500 kg, true reports of 100 kg gave 62.99%. With one 0 kg before them, half an
  hour of those reports was ignored, and the batch stayed at 78.00% with `scale_failed`.
- **Should a silent trough's fan be assumed to have run?** After a power cut stopped the fan from
  hour 2 to hour 5, a batch that was paced for hour 12 got 180.9 kW for an hour. Its finish was at
  first shown as after hour 15, unwarned, though it was on time.
- **Should fresh leaf be accepted in a partly rolled trough?** 500 kg at 80% was added to one, and
  was at once planned for rolling with the rest, at 20% fan and unwarned.
- **Should a worker be able to end an overrun?** If an officer has recorded one by `available_from`,
  as README.md suggests, `POST /rollers/r1/finish` gets 204 but doesn't free the roller.

### Tried, with nothing wrong

- A whole night of eight like batches sharing the heater. Each turn on the roller came within eight
  minutes of the first plan's time for it. Scales with 2 kg of noise, and one stray weight.
- A full disk. Reports and a roll got 507, no heat or roller was given away, and the roll's retry
  was recorded once. A second server on the same data, and a damaged, emptied or missing journal,
  were refused at startup. One that's cut in half loses its later changes, with a line in the log.
- Upgrading data from b011971, the first saved layout, with withering and rolled batches.
- A key after its issuer's new password or logout, after 400 days, and after its trough was removed
  and made again. Eight replacements at once, and troughs whose names differ only in case.
- One idempotency key across people, logins, bodies and routes. Misspelled and repeated fields, and
  times at +05:30.
- 200 controllers reporting at once, with 100 rollers of 5 kg. All were answered within 2 seconds.
