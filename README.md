# Delivery Van Dispatch

A dispatcher's live plan of Ottermouth, an invented town with one river and three bridges. Eight vans are already on the road at 9:00, and orders keep coming. Fit each one into a route, see which promises each choice would break, and end the day with as few missed as you can.

It's a web page with no server, written in Stet. Stet's pages are experimental, and this one has only been tried in Chromium.

    stet run --watch    # serves the page, and prints its address
    stet test           # runs the tests, which need Node 22.15 or later, and Chromium
    stet prove          # proves the claims
    stet release        # writes the site to site/dist

## Using it

- **Drag an order onto a van,** on the plan or in the timeline, or **accept** the suggestion on its card. Click the order to compare every van's offer. Later stops slide to their new times, and any that would be late are named. The clock waits while you decide.
- **Press Play.** "Accept the safe ones for me" takes the suggestions that break no promise, and pauses for a new order that has none.
- **Click a street** to see what closing that block would do, and then to close or reopen it.
- **Click a van** to reorder its stops or break it down. **Click a stop** to find its parcel, or to take back an order that hasn't been collected.
- The day ends with a report of miles driven and promises missed, beside *par*: what accepting every suggestion would have scored. The Day menu skips to it, or starts another day.
- Undo goes back to the minute of your last decision. `?` lists the keys.

## The rules that it keeps

These are proved, in site/src/rules.

- **A parcel is picked up before it's delivered,** and by the van that delivers it. Every planned drop-off has its parcel aboard, or a pickup earlier in the same route. Every parcel aboard has a drop-off planned.
- **A parcel is in exactly one place:** its shop, one van, the roadside, or delivered. One field says which, so it can't be in two. No change to the fleet loses a parcel, two vans are never sent for the same one, and a van is only sent to collect it from where it is.
- **No van exceeds its capacity,** now or on any leg of its route.
- **A suggested insertion names every stop that it turns from on time to late,** and no others, by the forecast times. It keeps all of the route's stops in their order. Accepting it gives just the times that it showed, and changes no other van's.

A new route is checked every time one is proposed, and is refused if it would break the first three rules. An offer is refused if its times have gone out of date. The proofs show that these checks are enough, and that making a stop or breaking down needs none.

These are only tested.

- The forecast is right: the vans drive the quickest open way, and deliver at the very minute and mileage that were forecast. A test makes random decisions, drives the day out with and without each insertion, and compares the promises really broken with those that it named.
- Fair routes and offers are accepted, and the suggestion is the cheapest insertion, compared with trying them all.
- A breakdown chooses the right corner for its parcels, the totals add up, and a saved day plays back the same.
- All that the page shows and does, including the words that name a late stop.

## What the brief left open

- *Cheapest* means fewest late stops, then fewest minutes late, then fewest miles. The insertion with the fewest miles of all is offered too, as "Shortest", whatever it breaks.
- The window is for the drop-off, and its last minute is on time. A pickup is never late. An early van waits, and each stop takes three minutes.
- A promise is *missed* once its window has closed. Until then it's *at risk* if its van is forecast to be late, or if it has no van and the suggestion wouldn't be on time.
- Streets close a block at a time. A van that's in the block drives on to its end. A closure that would cut off part of the town is refused.
- A broken van is moved at once to the corner ahead, where its parcels wait. The orders that it hadn't collected need a van again. It's repaired after 90 minutes.
- Vans hold 4, 6 or 8 crates, and have no depot to return to.
- A day has 80 orders, and the same number always gives the same day. It ends with the last delivery, or at 17:00.
- Skipping to the end accepts every suggestion unseen, even those that break promises. The report then names each one that was missed.
- The day is saved in the browser, but Undo's history isn't. Two tabs each play their own copy, and the last to save wins.

## The code

- site/src/rules has no vars or views. Start with fleet.stet, insertion.stet and day.stet.
- In site/src, desk.stet holds the day, attention.stet what's being previewed, and clock.stet runs the time.
- site/src/map draws the plan, and site/src/panels the rest.

It uses Stet's look, icons, data_table, sortable (and its dragging, for orders), zoomable, undo, dialog, toasts, menus, tooltips, shortcuts and combobox. It leaves out extra/panes, since the timeline spans two columns and the panels rearrange on a phone, which a CSS grid does and nested panes don't. It leaves out tabs, since the side panel follows what's selected.
