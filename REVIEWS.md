# Reviews

## 2027-01-08, at f7b0de8

One bug was found, in what a phone shows. None was found in the rules.

### What was tried

- Days 1 to 150, each played to its end with random recounts, offers, locks, replans, moved stops, closures, breakdowns and the assistant. Loads, locks, delivery times, named late stops, orders left at risk and the saved day were all right.
- The built page in Chromium: about 5,000 random clicks, drags, keys, recounts and reloads, with no panic, and no reload that changed the day.
- Double clicks, Ctrl+Z in the count's field, recounting twice, a recount in each of two tabs, a save that was cut short, and six sizes of phone and tablet.
- 64 waiting orders, recounted to 1 crate or to 8, with one, two or eight vans working. No load, replan or skip took over 0.4 s.

### Bug: on a phone, a closure's preview can hide the order that it puts at risk

- **Input:** a window of 390 × 664, on a fresh day 1 at 9:00. Type "town b" in "Find a street to close", and pick Town Bridge.
- **Right answer:** she sees "Leaves #17 at risk, with no van" before she closes it, as she does on a desktop. README.md says that the preview names any such order, and the brief is to show which promises each choice would put at risk.
- **What it did:** the panel says only "+0.0 mi. Makes no on-time stop late.", in green, above "Close this block". The warning is above the top of the screen, and #17's card still says "Breaks no promise". She's told only after closing it, when #17's best offer is 12 min late. Undo reverses it.
- It also happens when the block is picked on the plan, where the panel covers the warning. At that size, on a fresh day 2, pick Swing Bridge, and "Leaves #18 at risk" is hidden. Town Bridge on day 1 does the same at 375 × 553 and at 844 × 390.

### For the owner to decide

README.md describes each of these, so none is counted as a bug.

1. **One click can lose a day's work.** Accept #17 on day 1, let the assistant run to the day's end, and press Undo. It's 9:00 again, that's saved at once, and there's no Redo. Starting another day doesn't ask either, and after a reload the old one is gone. Should these ask first?
2. **A recount can take an order off its van, with no warning beforehand.** On day 1, lock #3 to Esme and recount it from 4 to 5. It's unlocked and waiting, as the notice then says. Correcting it to 4 brings back neither the van nor the lock, though Undo does. Should she be warned before she saves?
3. **"Breaks no promise" can leave another order with no harmless offer.** On day 1, #17 and #19 both suggest Dev, and both say it. Accept #17, and each of #19's offers is late or makes another stop late. "At risk" stays at 0, since the best of them delivers #19 on time, by making #2 late. Should #17's offer mention that?
4. **A skip accepts a late order without a word.** On day 1, recount #17 to 7, whose suggestion is then 29 min late, and skip. It runs to the report with no notice. Should it stop there, as it does for an on-time stop that would be made late?
