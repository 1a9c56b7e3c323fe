# Reviews

## 2027-01-08, at f7b0de8

One bug was found, in what a phone shows. None was found in the rules.

### What was tried

- Days 1 to 150, each played to its end with random recounts, offers, locks, replans, moved stops, closures, breakdowns and the assistant. Loads, locks, delivery times, named late stops, orders left at risk and the saved day were all right.
- The built page in Chromium: about 5,000 random clicks, drags, keys, recounts and reloads, with no panic, and no reload that changed the day.
- Double clicks, Ctrl+Z in the count's field, recounting twice, a recount in each of two tabs, a save that was cut short, and six sizes of phone and tablet.
- 64 waiting orders, recounted to 1 crate or to 8, with one, two or eight vans working. No load, replan or skip took over 0.4 s.

### Bug: on a phone, a closure's preview can hide the order that it puts at risk

- **Input:** a window of 390 × 664, on a fresh day 1 at 9:00. Type "town b" in "Find a street to close", and pick Town Bridge.
- **Right answer:** she sees "Leaves #17 at risk, with no van" before she closes it, as she does on a desktop. README.md says that the preview names any such order, and the brief is to show which promises each choice would put at risk.
- **What it did:** the panel says only "+0.0 mi. Makes no on-time stop late.", in green, above "Close this block". The warning is above the top of the screen, and #17's card still says "Breaks no promise". She's told only after closing it, when #17's best offer is 12 min late. Undo reverses it.
- It also happens when the block is picked on the plan, where the panel covers the warning. At that size, on a fresh day 2, pick Swing Bridge, and "Leaves #18 at risk" is hidden. Town Bridge on day 1 does the same at 375 × 553 and at 844 × 390.

### For the owner to decide

README.md describes each of these, so none is counted as a bug.

1. **One click can lose a day's work.** Accept #17 on day 1, let the assistant run to the day's end, and press Undo. It's 9:00 again, that's saved at once, and there's no Redo. Starting another day doesn't ask either, and after a reload the old one is gone. Should these ask first?
2. **A recount can take an order off its van, with no warning beforehand.** On day 1, lock #3 to Esme and recount it from 4 to 5. It's unlocked and waiting, as the notice then says. Correcting it to 4 brings back neither the van nor the lock, though Undo does. Should she be warned before she saves?
3. **"Breaks no promise" can leave another order with no harmless offer.** On day 1, #17 and #19 both suggest Dev, and both say it. Accept #17, and each of #19's offers is late or makes another stop late. "At risk" stays at 0, since the best of them delivers #19 on time, by making #2 late. Should #17's offer mention that?
4. **A skip accepts a late order without a word.** On day 1, recount #17 to 7, whose suggestion is then 29 min late, and skip. It runs to the report with no notice. Should it stop there, as it does for an on-time stop that would be made late?

## 2027-01-08, second review, at d838d58

Two bugs were found, both in dropping an order on the plan. None was found in the rules. The first review's bug hasn't been mended yet.

### What was tried

All of it was on the built page in Chromium, at 1440 × 900 unless another size is given.

- Dropping on a zoomed plan, on windows up to 2560 × 1440, on vans that overlap, and by touch. Whether each block can be clicked.
- Undo, R, N and Escape in the middle of a drag. A breakdown or an Accept while a stop is lifted. Lifting a stop and finding a street while the clock runs.
- A recount, an offer, a closure, a breakdown and a replan by the keyboard alone. Dark mode, and undoing 100 steps.
- Storage that's full or forbidden, a hidden tab, and two tabs as the day ends.
- Breaking down each van, with and without the assistant's morning orders.
- 47 blocks closed, which is as many as the town allows, with one, two or eight vans working and routes far past 17:00. No replan took over 0.5 s, and no load over 0.9 s.

### Bug 1: an order that's dropped on one van can go to the van behind it

- **Input:** on a fresh day 1, play to 9:10 and pause. Finn's van is now drawn over Ada's. Drag #19's card onto the back of Finn's van, just left of the "F", and let go.
- **Right answer:** Finn takes #19. The pointer is on his van, a click at that very spot opens "Finn's van", and README.md says to drag an order onto a van.
- **What it did:** "Ada takes #19. Arrives 20 min late." Over a fifth of Finn's van does this. The label beside the pointer does name Ada before she lets go, and Undo reverses it.
- It isn't rare. With no decisions made, it also happens at 9:05, 9:11, 9:12 and 9:13.

### Bug 2: on a zoomed plan, most of a van doesn't take a drop

- **Input:** on a fresh day 1, press the plan's "Zoom in" twice. Drag #19's card onto the front of Finn's van, and let go.
- **Right answer:** Finn takes #19, as he does from that part of the van when the plan isn't zoomed. The pointer is on the van, and well inside the ring that's drawn round it.
- **What it did:** nothing, with no notice. While she holds it there, the label says "Drop it on a van". About 64% of the van is dead in this way, and only its middle works. At 2560 × 1440, one press of "Zoom in" is enough.

### For the owner to decide

The numbers go on from the first review's.

5. **A breakdown's warning can name fewer promises than it costs.** Each order is judged as if it were the only one waiting. On a fresh day 1, Ada's panel names only #5, but after her breakdown even a replan also delivers #1 16 min late and #10 21 min late. Hana's names none and "At risk" stays at 0, but a replan then delivers #17 14 min late. This is akin to 3. Should the warning count orders that need the same van?
6. **The assistant lets one of the day's first orders lapse without pausing.** On a fresh day 1, turn it on and press Play. It takes #17 and #18, has no safe offer for #19, and runs on with no notice until #19 is missed. It pauses for such an order only in the minute that it's placed. Should those that are waiting at 9:00 count as new?
7. **A stop that's let go far from its list still moves.** On day 1, open Cleo's van and drag "Deliver #7" onto Dev's lane, as if to hand it to him. It goes to the end of Cleo's route, 10 min late. Her list previews that, and the notice says it. Should a drop there cancel, as it does for an order?
8. **On a phone held sideways, a replan's buttons can cover some of its harm.** At 844 × 390 on day 1, recount #18 to 7 and Replan. She sees "Makes #2 late by 1 min" above "Accept the replan", and has to scroll to find that #18 is 16 min late. Should all the harm be in view first?
9. **The day runs on in a hidden tab,** and behind the list of keys. At 1× a whole day takes eight minutes, so a short absence can cost most of its promises. Should the clock wait?
