# Delivery Van Dispatch

A dispatcher's live plan of Ottermouth, an invented town with one river and three bridges. Eight vans are already on the road at 9:00, and orders keep coming. Fit each one into a route, see which promises each choice would break, and end the day with as few missed as you can.

It's a web page with no server, written in Stet. Stet's pages are experimental, and this one has only been tried in Chromium.

    stet run --watch    # serves the page, and prints its address
    stet test           # runs the tests, which need Node 22.15 or later, and Chromium
    stet prove          # proves the claims
    stet release        # writes the site to site/dist

## Using it

- **Drag an order onto a van,** on the plan or in the timeline, or **accept** the suggestion on its card. Click the order to compare every van's offer. Later stops slide to their new times, and any that would be late are named. The clock waits while you decide.
- **Press Play.** "Accept the safe ones for me" takes the suggestions that break no promise, and pauses for any waiting order that no van can take without a late stop. It also pauses for an order whose suggestion would be safe but for leaving others at risk, and names them all.
- **Press Replan,** or R, for new routes for all the vans together. It previews them, lists each order that's given or moved, and names the harm. Accept all of it, or dismiss it.
- **Lock an order to its van,** from the order's panel or its line in a replan, and no replan will move it.
- **Recount an order's crates** from its panel, while its parcel is still at the shop.
- **Click a street** to see what closing that block would do, and then to close or reopen it.
- **Click a van** to reorder its stops or break it down. **Click a stop** to find its parcel, or to take back an order that hasn't been collected.
- A choice can also leave an order at risk with no van. A preview names any such order in the panel where you decide, and the notice names it afterward. A block's panel names it above its stops and its button, and then says nothing in green. A van's names it above its stops while you move one, and above "Break down". An offer that would do this isn't safe. Its card and its row name each such order, and its card has Review in place of Accept.
- The day ends with a report of miles driven and promises missed, beside *par*: what accepting every suggestion would have scored. The Day menu skips toward it, or starts another day.
- Undo goes back to the minute of your last decision. `?` lists the keys.

## The rules that it keeps

### Proved

- **A parcel is picked up before it's delivered,** and by the van that delivers it. Every planned drop-off has its parcel aboard, or a pickup earlier in the same route. Every parcel aboard has a drop-off planned.
- **A parcel is in exactly one place:** its shop, one van, the roadside, or delivered. No parcel is ever lost, two vans are never sent for the same one, and a van is only sent to collect it from where it is. One that's undelivered and has no van is always among the waiting orders. It changes hands only where its van is standing, and is never delivered before its window opens.
- **No van exceeds its capacity,** now or on any leg of its route.
- **A suggestion, or any other offer, names every stop that it turns from on time to late,** with its number and minutes. It adds just its own parcel's pickup and drop-off, and keeps the route's other stops in their order. Accepting it gives just the times that it showed, and changes no other van's.
- **The forecast comes true.** Until the next decision, no stop's time changes, and each is made at that very minute, unless the day has ended first. The times are those of the quickest open way, and no van turns into a closed block.
- **"Breaks no promise"** is said of an offer exactly when its own drop-off is on time, no on-time stop goes late, no late stop gets later, no drop-off is pushed to 17:00 or later, and no waiting order was found that it would leave at risk. Finding those orders is only tested. Such an offer is called *safe*.
- **A skip never accepts a suggestion that makes an on-time stop late.** It ends only at such a suggestion, or with the day.
- **The assistant, "Accept the safe ones for me", accepts only safe offers.** That's proved of each offer that it picks. That it gives out orders in no other way is only tested.
- **An offer says so if its parcel won't be delivered today,** or if it pushes another drop-off past the day's end.
- **A replan names every stop that it turns from on time to late,** with its minutes, whichever vans have it before and after. Accepting it gives just the times that it showed, and it's refused if the day has changed in any way since.
- **A replan never takes a locked order or a collected parcel from its van,** and every order that had a van still has one. The search itself isn't proved, so this is checked on every replan. That it doesn't reorder the stops of locked orders and collected parcels is only tested. The assistant, a skip and par never replan.
- **A locked order always has a van that's yet to collect it.** A replan ends no lock, and a recount no other order's. That a lock lasts as the clock runs, and through her other decisions, is only tested.
- **A recount changes one order's count,** and no other order's count, van or lock. It changes no order's number, addresses or window, moves no parcel, gives no van an order, and reorders no stops. The order keeps its stops and its lock if its van still has room on every leg, and otherwise is taken back. A recount is allowed exactly when the parcel is at its shop and the day isn't over. Nothing else that happens in a day changes a count.
- **Every planned stop has its order's latest count.** That the page shows that count, and gets it back after a reload or an Undo, is only tested.
- **An offer is never refused while it's up to date,** whether or not it's the suggested one. A decision that's refused changes nothing.
- **A broken van has no parcels and no stops** until the minute of its repair. What it carried is left at the corner where it stops, and no other van is touched.
- **Closing or reopening a block leaves the other blocks, and every van's list of stops, as they were.** Moving a stop keeps the others in their order, and taking an order back removes only its stops. Any of these may change the times of other stops.
- **No van's late stops are overlooked,** either among those that a decision makes late or those that are at risk.
- **The day's counts of promises kept and missed are right.**

None of these proofs is about the screen. That a figure or a warning is drawn, and that each button acts on the right order or van, is only tested. The proofs take the town's blocks and driving times as given, and most don't rule out a panic. Those about what a skip and the assistant accept also rely on Stet's experimental model of a page.

### Checked at run time

- A new route is checked every time one is proposed, and is refused if it would break the first three rules. The proofs show that this check is enough, and that making a stop or breaking down needs none.
- A replan's routes go through that check too, and one for locks, parcels aboard and orders left without a van. If the search ever proposed routes that failed, the page would panic and apply none of them.
- An offer is refused if its times have gone out of date, or its van has broken down.
- A saved day is played back through the same checks, and gives way to a fresh one if it fails any. The page then says so, and keeps the text in the browser as "logbook.unread".

### Only tested

- The suggestion is the cheapest insertion, and every working van with room makes an offer, compared with trying them all.
- A replan places every order that it can, is no worse than the suggestions, leaves no single move worth making, and offers nothing just when it should. A slow model checks these after random decisions and locks, and that a fresh replan is accepted.
- A replan's list of moves, and what it says of waiting orders, late stops and the day's end. A test drives the day out with and without it, and compares the minutes.
- All mileages. A test makes random decisions, drives the day out with and without each insertion, and compares the miles, the minutes and the broken promises with the forecast.
- A fair move of a stop, taking back or closure is accepted, and a closure that would cut off part of the town is refused.
- Orders arrive when they're placed, the day ends when it should, each van's row of the report adds up, and a saved day plays back the same.
- A tab doesn't save over another's day, unless the two save within a few milliseconds.
- "Accept the safe ones for me" and a skip leave no order that they should take, and take them in the right order. The clock accepts nothing else, and pauses when it should. A model of the spells checks the assistant's pauses after random decisions and Undos.
- No minute passes while the page is hidden or the keys are listed, in random runs of hiding, pausing and changing speed.
- A dragged order is aimed at the van that a click would open, over a grid of points at several zooms and sizes.
- A previewed decision's warning is in its panel, and on the screen, at the size of a phone and of a desktop.
- A decision's notice names just the orders that it leaves at risk with no van, as well as any lateness. An offer finds the same ones as its preview, and neither a safe offer nor the assistant puts any order newly at risk. Those two are tried after random decisions.
- A recount's entry field and its notice, that the clock waits for it, and that par and another try go by the first counts.
- Days 1 to 12 begin as they always have and keep their par, and an older version's saves resume as they were left.
- An offer's sentence names each order that it makes later still, pushes past the day's end or leaves at risk. A sentence names no stop that it shouldn't, and puts each number with the right harm.
- All that the page shows and does, including that each decision reaches the right rule.

## When the clock waits

- No minute passes while the page is hidden, or the list of keys is open. If the day was playing, it then carries on from the same minute, with no catching up.
- With the assistant on, the clock never moves on past a waiting order that it couldn't take and hasn't named. It looks as it's turned on, and just before and after each minute. A skip isn't the assistant's doing, and stops only by its own rule.
- For an order that no van can take without a late stop, it pauses once in each *spell* that the order waits, whenever it was placed and however it came to be waiting. A spell ends when the order gets a van. Undo can go back into an earlier spell, which doesn't make it a new one.
- It pauses just once for an order that it passed over for the sake of others. That's a separate pause, so it names the order again if no van can take it later.
- It forgets a pause when the day is started again, the page is reloaded, or Undo goes back to before that minute or that spell.

## Dropping an order

- An order that's let go on a van goes to that van or is refused, and never goes to another. That's the van that's seen under the pointer, so the front one where they overlap, and the label beside the pointer names it, even if the plan moves under a pointer that's still. `?` does nothing during a drag, since the list would hide the vans.
- All of a van that can be seen takes a drop, at any zoom and size of window. A drop that's on no van goes to the nearest one whose middle is within 34 pixels, or three quarters of the van's length if that's more.

## Replans and locks

- A replan gives a van to every waiting order that a working van can hold, and names the rest. An uncollected order may change its van or its place. Parcels aboard and locked orders keep their van, and their stops keep their order. No order that had a van is left without one.
- *Better* means fewer late stops, then fewer minutes late, then fewer miles, over all vans. A replan is never worse than accepting the suggestions earliest due first, nor, with four or fewer waiting, in any order. Moving one more order wouldn't better it, except by under a mile. It may not be the best possible.
- With no order to place, and no gain or one of under a mile, it offers nothing. The same situation always gives the same replan.
- It names, with minutes, each on-time stop made late, each waiting order that arrives late, and each late stop made later, earlier or on time. It names each drop-off newly planned for 17:00 or later.
- Accepting it is one step of Undo, gives just the times that it showed, and is saved as those routes. One that's out of date is never applied.
- Only an uncollected order that has a van can be locked. A lock is saved, and is a step of Undo. It ends when the parcel is collected, the order is taken back, by her or by a recount, or the van breaks down. Its stops can still be moved by hand.
- The assistant, skips and par never replan.
- It starts from the suggestions, earliest due first, with the last four in whichever order is best. It then moves one order at a time, and only to save lateness or at least a mile.
- While its panel is open the clock waits, even if it found nothing. Any decision that she makes meanwhile replans at once. Locked orders have lines there too, so that they can be unlocked.
- A drop-off at 17:00 or later never arrives, so as in an offer, a waiting order is said not to be delivered today in place of its minutes late.
- Timed by hand in Chromium, the search took under 0.2 s with 4, 10 or 64 orders waiting, even with one van working and 128 stops to plan. Drawing so many took up to 0.6 s more.

## Recounts

- A count is a whole number from 1 to 8. Anything else is refused, with the reason. The clock waits while she enters it.
- Any order whose parcel is still at its shop can be recounted, with or without a van, until the day is over. One that's aboard, at the roadside or delivered can't.
- The count that she sees is the one that the page plans with, also after a reload or an Undo.
- A recount hands no order to another van, and reorders no stops. It changes no other order's count, van or lock, and no order's number, addresses or window.
- **If the new count would overload the order's van on any leg, the order is taken back.** The ticket doesn't say what happens then, and no van may exceed its capacity. So the count is recorded, the order waits for a van again, any lock on it ends, and the notice says so. Otherwise it keeps its van, its stops and its lock.
- Its notice gives the order and the new count, and names any order that's newly at risk with no van.
- It's saved, and is one step of Undo. Entering the count that the order already has does nothing.
- Par is for the orders as they were first placed, and starting the day again brings back the first counts.

## What the brief left open

- Promises come before miles. *Cheapest* means fewest late stops, then fewest minutes late, then fewest miles. The insertion with the fewest miles of all is offered too, as "Shortest", whatever it breaks.
- The window is for the drop-off, and its last minute is on time. A pickup is never late. An early van waits, and each stop takes three minutes.
- A promise is *missed* once its window has closed. Until then it's *at risk* if its van is forecast to be late, or if it has no van and the suggestion wouldn't be on time.
- Streets close a block at a time. A van that's in the block drives on to its end. A closure that would cut off part of the town is refused.
- A broken van is moved at once to the corner ahead, where its parcels wait, so another van can collect them up to two minutes before it would have got there. The orders that it hadn't collected need a van again. It's repaired after 90 minutes.
- Vans hold 4, 6 or 8 crates, and have no depot to return to.
- A day has 80 orders, and the same number always gives the same day. It ends with the last delivery, or at 17:00.
- A stop at 17:00 or later isn't made, and a van's list of stops marks it. An offer with such a drop-off says that it won't be delivered today, in place of its time and minutes late. Any offer names the other drop-offs that it pushes that late. Neither changes which offer is suggested.
- The assistant goes round the waiting orders, earliest due first, and takes each suggestion that's safe. It goes round again until none is.
- A skip accepts each minute's suggestions, earliest due first, and stops before any that would make an on-time stop late. The clock is then paused, that order's choices are open, and a notice names each stop with its minutes. It stops for nothing else, so it does accept an order that's late itself, or that leaves a waiting one at risk. Undo takes a skip back in one step, and one that got nowhere isn't a step.
- Starting a day doesn't ask first, and can be undone only until a reload. Undo gives up the time since the last decision, and there's no Redo.
- An older version of the page can't read a day that has a lock, a replan or a recount in it.
- The day is saved in the browser, but Undo's history isn't. When the day goes on in one tab, any other stops, and offers to carry on from there.

## Limits

- Each waiting order's risk is judged as if it were the only one waiting. So where several need the same van, a warning can name fewer promises than the decision costs.
- A stop that's let go away from its list, even on another van's lane, still moves within its own list.
- On a short screen, a replan's harm may need scrolling to, since its buttons stay in view.

## The code

- site/src/rules has no vars or views. Start with fleet.stet, insertion.stet and day.stet. appraisals.stet decides whether an offer is safe. planner.stet searches for a replan, and replans.stet says what it changes. laws.stet says how a day may change, and lemmas.stet and quickest.stet hold the longer proofs.
- In site/src, desk.stet holds the day, attention.stet what's being previewed, and clock.stet runs the time. words.stet writes the sentences.
- site/src/map draws the plan, and site/src/panels the rest.

It uses Stet's look, icons, data_table, sortable (and its dragging, for orders), zoomable, undo, dialog, toasts, menus, tooltips, shortcuts and combobox. It leaves out extra/panes, since the timeline spans two columns and the panels rearrange on a phone, which a CSS grid does and nested panes don't. It leaves out tabs, since the side panel follows what's selected.
