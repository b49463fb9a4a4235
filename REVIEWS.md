# Reviews

## 2027-01-08, of 03225b9

Unless a case says otherwise, there's a 200 kW heater, one idle roller, and a trough of 900 cubic
meters a minute. The batch is 1,000 kg at 78%, with a target of 58% and a limit of 30 degrees, and
is loaded at minute 0. Its controller reports every minute, in air of 20 degrees and 80% humidity.
Cases that take more than a moment ran the real server in scenes, on a simulated clock.

### Bugs

**1. A removal that takes a while is partly mistaken for drying, though it's recorded exactly.**
- Input: the leaf loses 0.3% of its weight as water each minute, as it does under full warm air. At
  each of minutes 11 to 40, workers then take 25 kg, and the scale shows the true weight. At minute
  40 they record a removal of 750 kg, from minute 10 to minute 40.
- Right: 74.97% at minute 43 (166.978 kg) and 70.29% at minute 100, just as if no leaf had been
  taken. SPEC.md and rule 4 of NOTES.md say that recorded leaf is never mistaken for moisture.
- Seen: 69.99% and 64.38%, with no warning. The drying rate at minute 43 is 11.17 points an hour,
  where about 4.2 is right.
- The error lasts, and grows. With leaf that dried by the commands that it was given, and a steady
  removal that began at minute 60, the plan said `ready` at 58% when the leaf was really at:

  | Removal | Warm air | True moisture |
  |-|-|-|
  | 700 kg in 30 minutes | 180.9 kW | 65.42% |
  | 500 kg in 20 minutes | 180.9 kW | 59.88% |
  | 300 kg in 10 minutes | 180.9 kW | 58.47% |
  | 500 kg in 20 minutes | about 35 kW | 58.27% |

**2. Leaf that's still being spread when its batch is recorded counts as water gained.**
- Input: the roller's shift begins at hour 12. The last sacks are still going on, so the scale shows
  900 kg at minute 0 and 1,000 kg at minute 1. The leaf then dries by its commands.
- Right: much what the same batch gets if its first reading is 1,000 kg, which is 37.6 kW, a rate
  of 1.36 and a finish at hour 12. All 1,000 kg are on record, so SPEC.md rules out taking any of it
  for moisture, and README.md doesn't ask workers to finish spreading first.
- Seen: 180.9 kW for over 45 minutes, with no warning. The rate at minute 10 is -11.64, and at
  minute 30 the finish is 80 hours off. The first hour draws 156 kWh in place of 38.
- If the scale climbs from 0 by 100 kg a minute, the fresh batch is `ready` at 26.67% at minute 3,
  with a charge planned. At minute 60 its rate is -50.30, its finish is 129 hours off, and it still
  has 180.9 kW. In both cases the finish is right again by minute 70.

**3. With no rollers, a batch is still hurried and warmed in fog.** This one is minor.
- Input: remove the roller, and report 1,000 kg at 100% humidity.
- Right: `holding_back` with no warm air. NOTES.md says "with no rollers every batch is held back".
- Seen: `hurrying`, with 100% fan and 7.056 kW. At 98% humidity it gets 1.267 kW.

### For the owner to decide

These follow the written rules, but could hurt a user.

- **Should a late record need a `finished_at`?** 20 kg was taken at minute 30, and recorded at hour
  4 with just its start. The batch went from `ready` to 76.04% and 180.9 kW, unwarned. Its last
  charge began a minute later, so it keeps 76.04% and 898 kg for good, though it was at about 59%
  and 524 kg. README.md invites this, by asking for every change to be recorded before that charge.
- **Should a scale that's far below the records be warned of?** 500 kg was taken and 50 kg was
  recorded. Leaf at 78% showed as 58.20% and a minute from ready, unwarned. The ticket asked only
  about a scale that's above them, but rule 8 of NOTES.md reads as if it covered both.
- **Should a late start for added leaf be warned of?** 300 kg with a start five minutes late gave
  79.17% in place of 78%, and 1,000 kg gave 83.50%, both unwarned.
- **Should a stuck scale be warned of?** One that showed 900 kg for eight hours still had 180.9 kW.
- **Should a batch whose scale has failed be `ready`?** A scale that died by way of one possible
  weight (550, 230, then 0 kg) left its batch at 4.35% and `ready`, though warned of. A true charge
  of 250 kg then got 409 `impossible_change`.

### Tried, with nothing wrong

- README.md's example, on the built server.
- 1,200 random plans' charges, from 1 g to 100,000 kg on mixed rollers and shifts, against a
  separate model of their number and evenness. Paging through those batches.
- Sixteen routes as a stranger, a controller and a worker. Officers adding and removing their
  betters, 300 replacements of a key, and a key after its issuer has gone.
- Odd names for troughs and people, Sinhala and Tamil among them. Odd patches, pages and dates.
- Sixteen callers at once loading one trough, taking one roller, and repeating one idempotency key,
  which also held after a kill. Plans read during reports, a power cut, and a clock set back.
- A batch with 20,000 readings and 1,000 leaf changes. A report took 3 ms, and its last roll 0.4 s.

Not tried: a full disk, or the overdraw that README.md describes for a report that arrives after
its successor, which the owner has already accepted.
