# Delivery Van Dispatch

This web page makes you the dispatcher of Ottermouth, an invented town with one river and three bridges. Eight vans are already on the road at 9:00, and orders keep coming. You fit each order into a van's route, and the page shows what that would do to the other deliveries before you decide. The aim is to end the day with as few missed promises as you can.

- An *order* asks for a parcel of crates to be collected from a shop and dropped off at an address.
- Its *promise* is the window of time for that drop-off. The promise is *missed* if the window closes before the parcel arrives.
- An *offer* is one way for one van to take an order. The page works out every van's, and the cheapest is its *suggestion*.
- A promise that isn't yet missed is *at risk* if its van is forecast to be late, or if it has no van and the suggestion wouldn't be on time.
- An offer is *safe* if it keeps its own promise and harms no other. The page then says "Breaks no promise".
- *Par* is the score to beat. It's the promises missed and the miles driven by accepting every suggestion as soon as it's made.

## Start it, and dispatch an order

The page is written in Stet, and has no server. Stet's pages are experimental, and this one has only been tried in Chromium. Run this command, which needs Node 22.15 or later, and open the address that it prints.

    stet run --watch

Day 1 opens at 9:00, with the clock paused and three orders waiting. If you've been here before, the page resumes your saved day, so use a private window to follow along.

1. Press **Accept** on the card of #17. The notice says "Dev takes #17."
2. Press **Accept** on the card of #18. The notice says "Bo takes #18."
3. The card of #19 now says "Hana +7.9 mi" and "Makes #2 late by 1 min". That offer isn't safe, so the card has **Review** in place of Accept. Press it to compare the vans' offers.
4. Press **Give #19 to Hana**. The notice says "Hana takes #19. Makes #2 late by 1 min."
5. Press **Play**, and the vans drive on.

You can also drag an order onto a van. Click a van to reorder its stops or break it down, and click a street to close it. Click a stop to find its parcel, or to take back, lock or recount its order. **Replan**, or the R key, proposes new routes for all the vans. The switch "Accept the safe ones for me" turns on the *assistant*. The Day menu skips ahead or starts another day, and `?` lists the keys.

## What's proved, and what's only tested

Stet proves these three rules for every day and every decision.

- **A parcel is picked up before it's delivered,** by the van that delivers it. Every planned drop-off has its parcel aboard or a pickup earlier in the route, and every parcel aboard has a drop-off planned.
- **A parcel is in exactly one place:** its shop, one van, the roadside, or delivered. It's never lost, two vans are never sent for it, and a van is only sent to where it is. If it's undelivered and has no van, it's among the waiting orders. It changes hands only where its van is standing, and is never delivered before its window opens.
- **No van exceeds its capacity,** now or on any leg of its route.

Every new route is checked as the page runs, and is refused if it would break one of them. The proofs show that this check is enough, and that making a stop or breaking down needs none.

Each rule below that's marked **Proved** is proved too. Every other rule is only tested, and so are all mileages. No proof is about the screen, so it's only tested that a figure or a warning is drawn, and that each button acts on the right order or van. The proofs take the town's blocks and driving times as given, and most don't rule out a panic. Those about what a skip and the assistant accept also rely on Stet's experimental model of a page.

The tests compare suggestions, replans, recounts and the assistant's pauses with slow models. They drive days out after random decisions, and compare the minutes and miles with the forecast. They also read the page back, at the sizes of a phone and a desktop.

## The rules

### The day

- A day has 80 orders, which arrive as they're placed. The same day number always gives the same day, and days 1 to 12 are tested against their recorded beginnings and par.
- Vans hold 4, 6 or 8 crates, and have no depot to return to.
- A window's last minute is on time, and a pickup is never late. An early van waits, and each stop takes three minutes.
- The day ends with the last delivery, or at 17:00. A stop at 17:00 or later isn't made, and a van's list of stops marks it. A report then gives the miles driven and the promises missed, for the day and for each van, beside par.
- **Proved:** The forecast comes true. Until the next decision, no stop's time changes, and each is made at that very minute, unless the day has ended first. The times are those of the quickest open way, and no van turns into a closed block.
- **Proved:** The day's counts of promises kept and missed are right.
- **Proved:** A decision that's refused changes nothing.

### The clock

The clock waits while you weigh a decision, enter a count or have a replan open, even one that found nothing. No minute passes while the page is hidden or the keys are listed. If the day was playing, it then carries on from the same minute, with no catching up.

### Offers

- Every working van with room makes an offer. Promises come before miles, so *cheapest* means fewest late stops, then fewest minutes late, then fewest miles. The offer with the fewest miles of all is shown too, as "Shortest", whatever it breaks.
- **Proved:** An offer adds just its own parcel's pickup and drop-off, and keeps the route's other stops in their order. Accepting it gives just the times that it showed, and changes no other van's.
- **Proved:** An offer names every stop that it turns from on time to late, with its number and minutes.
- **Proved:** An offer says "Breaks no promise" exactly when its own drop-off is on time, no on-time stop goes late, no late stop gets later, no drop-off is pushed to 17:00 or later, and no waiting order was found that it would leave at risk. Finding those orders is only tested.
- **Proved:** An offer says so if its parcel won't be delivered today, or if it pushes another drop-off past the day's end.
- A drop-off that won't be made today is given no time or minutes late. The day's end doesn't change which offer is suggested.
- An offer also names each order that it makes later still, pushes past the day's end or leaves at risk. It names no stop that it shouldn't. A card has Accept only if its offer is safe.
- **Proved:** An offer is never refused while it's up to date, whether or not it's the suggested one.
- An offer is refused if its times have gone out of date, or its van has broken down.

### Warnings

- A preview slides the later stops to their new times, and names any that would be late.
- **Proved:** No van's late stops are overlooked, either among those that a decision makes late or those that are at risk.
- A decision can also leave an order newly at risk, with no van. Its preview names just those orders in the panel where you decide, and its notice names them afterward, along with any lateness.
- An offer names them on its card and in its row. A block's panel names them above its stops and its button, and then says nothing in green. A van's panel names them above its stops while you move one, and above "Break down".

### Dropping an order

- An order can be dropped on a van on the plan, or on its lane in the timeline. It goes to that van or is refused, and never goes to another.
- That's the van that's seen under the pointer, so it's the front one where they overlap. The label beside the pointer names it, even if the plan moves under a pointer that's still.
- All of a van that can be seen takes a drop, at any zoom and size of window. A drop that's on no van goes to the nearest one whose middle is within 34 pixels, or three quarters of the van's length if that's more.
- `?` does nothing during a drag, since the list would hide the vans.

### Stops, closures and breakdowns

- You can move a stop within its route if the van can still drive that, and take back an order that hasn't been collected.
- Streets close a block at a time. A van that's in the block drives on to its end. A closure is refused if it would cut off part of the town.
- **Proved:** Moving a stop keeps the others in their order, and taking an order back removes only its stops. Closing or reopening a block leaves the other blocks, and every van's list of stops, as they were. Any of these may change the times of other stops.
- **Proved:** A broken van has no parcels and no stops until its repair, 90 minutes later. What it carried is left at the corner where it stops, and no other van is touched.
- A broken van is moved at once to the corner ahead, so another van can collect its parcels up to two minutes before it would have got there. The orders that it hadn't collected need a van again.

### The assistant

- It goes round the waiting orders, earliest due first, and takes each suggestion that's safe. It goes round again until none is. It looks as it's turned on, and just before and after each minute.
- **Proved:** Each offer that it picks is safe, and it never replans. That it gives out orders in no other way, and puts none newly at risk, is only tested.
- While it's on, the clock never moves on past a waiting order that it couldn't take and hasn't named. It has two kinds of pause for that.
  - If no van can take an order without a late stop, it pauses once in each *spell* that the order waits, whenever the order was placed and however it came to be waiting. A spell ends when the order gets a van. Undo can go back into an earlier spell, which doesn't make it a new one.
  - If an order's suggestion would be safe but for leaving others at risk, it passes the order over, and names them all. It pauses for that just once, whatever the spell.
- The two kinds are separate, so an order that was passed over is named again if no van can take it later.
- It forgets a pause when the day is started again, the page is reloaded, or Undo goes back to before that minute or that spell.

### Skips

- A skip runs the day on, and accepts each minute's suggestions, earliest due first.
- **Proved:** It never accepts a suggestion that makes an on-time stop late, and it ends only at such a suggestion or with the day. Neither a skip nor par ever replans.
- So it does accept an order that's late itself, or that leaves a waiting one at risk. It stops only by its own rule, even with the assistant on.
- When it stops, the clock is paused, that order's offers are open, and a notice names each stop with its minutes.

### Replans

- A replan previews new routes for all the vans together, and lists each order that's given or moved. You accept all of it, or dismiss it. Any decision that you make while it's open replans at once.
- It gives a van to every waiting order that a working van can hold, and names the rest. An uncollected order may change its van or its place.
- **Proved:** It never takes a locked order or a collected parcel from its van, and every order that had a van still has one. It ends no lock. The search itself isn't proved, so this is checked on every replan. If the search ever proposed routes that failed a check, the page would panic and apply none of them.
- The stops of locked orders and collected parcels keep their order.
- **Proved:** It names every stop that it turns from on time to late, with its minutes, whichever vans have it before and after. Accepting it gives just the times that it showed, and it's refused if the day has changed in any way since.
- It also names, with minutes, each waiting order that arrives late, and each late stop that it makes later, earlier or on time. It names each drop-off newly planned for 17:00 or later, and gives a waiting order no minutes for that.
- It starts from the suggestions, earliest due first, with the last four in whichever order is best. It then moves one order at a time, and only to save lateness or at least a mile. The same situation always gives the same replan.
- It's weighed as an offer is, but over all the vans. It's never worse than accepting the suggestions earliest due first, nor, with four or fewer waiting, in any order. Moving one more order wouldn't better it, except by under a mile. It may not be the best possible.
- With no order to place, and no gain or one of under a mile, it offers nothing.

### Locks

- You can lock an uncollected order to the van that has it, from the order's panel or its line in a replan. A replan's panel lists the locked orders too, so that you can unlock them there.
- **Proved:** A locked order always has a van that's yet to collect it.
- A lock lasts until you unlock it, the parcel is collected, the order is taken back or the van breaks down. The order's stops can still be moved by hand.

### Recounts

- A count is a whole number from 1 to 8. Anything else is refused, with the reason. Entering the count that the order already has does nothing.
- **Proved:** A recount is allowed exactly when the parcel is at its shop and the day isn't over, whether or not the order has a van. Nothing else that happens in a day changes a count.
- **Proved:** It changes one order's count, and no other order's count, van or lock. It changes no order's number, addresses or window, moves no parcel, gives no van an order, and reorders no stops.
- **Proved:** The order keeps its stops and its lock if its van still has room on every leg. Otherwise it has the new count, loses any lock, and waits for a van again.
- The notice gives the order and the new count, and says so if the order was taken back.
- **Proved:** Every planned stop has its order's latest count. That the page shows that count, and gets it back after a reload or an Undo, is only tested.
- Par is for the orders as they were first placed, and starting the day again brings back the first counts.

### Undo and saving

- Undo goes back to the minute of your last decision, and gives up the time since. There's no Redo.
- A replan, a lock, a recount and a skip are each one step of Undo. A skip that got nowhere isn't a step.
- Starting a day doesn't ask first, and can be undone only until a reload.
- The day is saved in the browser with every decision, but Undo's history isn't. A replan is saved as the routes that it showed. An older version's saves resume as they were left.
- A saved day is played back through the same checks as your decisions, and gives way to a fresh one if it fails any. The page then says so, and keeps the text in the browser as "logbook.unread".
- When the day goes on in one tab, any other stops, and offers to carry on from there.

## Limits

- Each waiting order's risk is judged as if it were the only one waiting. So where several need the same van, a warning can name fewer promises than the decision costs.
- A stop that's let go away from its list, even on another van's lane, still moves within its own list.
- On a short screen, a replan's harm may need scrolling to, since its buttons stay in view.
- One tab can save over another's day if the two save within a few milliseconds.
- An older version of the page can't read a day that has a lock, a replan or a recount in it.
- Timed by hand in Chromium, a replan's search took under 0.2 s with 4, 10 or 64 orders waiting, even with one van working and 128 stops to plan. Drawing so many took up to 0.6 s more.

## The code

    stet test       # runs the tests, which also need Chromium
    stet prove      # proves the claims
    stet release    # writes the site to site/dist

site/src/rules has the rules, with no vars or views.

- Start with fleet.stet, insertion.stet and day.stet. shift.stet adds the logbook that's saved, along with skips and par.
- advice.stet makes the suggestions, and appraisals.stet decides whether an offer is safe. harm.stet finds what any other decision harms.
- assistance.stet has the assistant's rules.
- planner.stet searches for a replan, and replans.stet says what it changes.
- laws.stet says how a day may change, and lemmas.stet and quickest.stet hold the longer proofs.

In site/src, desk.stet holds the day, and attention.stet what's being previewed. clock.stet keeps the time, assistant.stet runs the assistant, and words.stet writes the sentences. site/src/map draws the plan, and site/src/panels the rest.

In the code, a visit is *newly late* if a decision turns it from on time to late. An order is *stranded* if it's at risk with no van, and *newly stranded* if it wasn't at risk before the decision.

Each file's tests are beside it. They share scenes.tests for working the page, rules/samples.tests for orders and random days, and rules/badness.tests for the slow model of what's cheapest.

The page uses Stet's look, icons, data_table, sortable (and its dragging, for orders), zoomable, undo, dialog, toasts, menus, tooltips, shortcuts and combobox. It leaves out extra/panes, since the timeline spans two columns and the panels rearrange on a phone, which a CSS grid does and nested panes don't. It leaves out tabs, since the side panel follows what's selected.
