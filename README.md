# Ahead of the High Water

A civics class has three hours to get sixty thousand people off the low ground of an invented island. The tide covers the roads one after another. A planner reserves road space minute by minute, beginning with the neighborhoods that will be cut off first, and streams of lights climb to the hilltops. Each light is ten people. Homes that have no plan are ringed in red, and your job is to clear the rings.

    stet run      # serves it at http://127.0.0.1:8080, for a browser that has WebGPU
    stet prove    # proves the claims
    stet test     # runs the tests, some of them in Chromium

## What you can do
- **Open a shelter** by tapping a hilltop, **reverse an inbound lane** by tapping a road, and **draw a causeway** by dragging from one dot to another. You have two shelters, six reversals and five kilometers of causeway, each span rounded up to a hundred meters. Another tap takes a work away. After Esc, the rest of a press or a drag does nothing.
- **Open a neighborhood's sheet** by tapping its dot, or its name on the board. The sheet lists the shelters that its people go to, with how many and when they leave, and says why any have no plan. The map picks out their roads. Esc closes it.
- **Give departure orders** on the sheet: to wait until a minute from 18:01 to 20:59, to go only to one open shelter, or both. They use no allowance. The sheet says beforehand how many more or fewer would have a plan, and an order that harms is still allowed.
- **Switch on a storm surge**, beside the clock, to see what the plan is worth when the forecast is wrong. It's off at first, and uses no allowance.
- Point at anything to see when it floods or is cut off, and how many people a work there would help. **Suggest** (S) looks for a work that helps.
- With only a keyboard, tab to the map. The arrows go from site to road, Enter does the work there or opens the sheet, C starts a causeway and Esc drops it.
- Pause (P), scrub along the timeline, or go back to the siren (R). On the timeline, Left and Right move the clock by a minute, running or paused. Zoom with the wheel or a pinch.
- A double click or tap on a button over the map does that button's job once, even if it's a zoom button. For half a second after a click on any button, the map ignores a press in the same place.
- Try the four islands. On each, the allowances are enough for everyone if they're spent at the siren. They needn't be in a surge.

A work takes effect at once, for those who are still at home. Works are kept when the clock goes back, and the drill runs again by itself after high water. The browser saves each island's works, and its tabs share them. If a work, an order or an island in a save is damaged, only that is left out, so long as the save is still JSON. Taking away a shelter, a causeway or a reversal that people have already set out for starts the drill again, whether or not they've got there. That goes for a tap, Enter, Undo, Clear and a change from another tab. A reversal only counts for those who drive its lane in reverse.

Giving, changing or lifting an order takes effect at once too, and never starts the drill again. Those who have left drive on. Those who wait may leave in the minute that's ordered, or later. Those who are sent to one shelter may drive past others, but never end there, even if theirs is full. Going back in time, Undo, Clear, saving and other tabs treat orders as they treat works, and a saved order that can't be given is left out. Closing a shelter lifts the orders to go there and leaves any waits, and one Undo brings back both. Suggest offers only works, and it and the cards count gains with the orders kept.

A change and its Undo in the same minute leave everyone's plan as it was, unless the drill started again. That goes for several changes and their Undos, for a new work that a second tap takes away, and for other tabs. A wait that's over binds nobody, so giving, changing or lifting one changes nobody's plan, until the clock goes back before it.

Any other change plans afresh for those who are still at home, and once some have left, the planner may not repeat its earlier choices. So part-way through a drill, **a work that nobody uses can still move the figure,** either way, and so can an order that everyone was keeping anyway. The cards, the sheets and Suggest count that in. On Holmsea at 18:27, nobody would use a reversal between Dunlin and Osier End, but it leaves 30 fewer with a plan. It's uncommon, and the most that's been seen is 250 people, but no bound is proved. To judge a small gain, try it at the siren.

In a surge the sea stands a quarter of a meter higher in every minute of the drill, so each home, road and causeway floods ten minutes sooner. High water is still at 21:00, and covers a little ground that otherwise stays dry. The picture, the figures and the order of urgency all go by the sea as it's set, and so do the gains that Suggest, the cards and the sheets count. Suggest never offers to switch it. It may be switched at any minute, takes effect at once, and never changes a work or an order. Going back in time, Undo, Clear, saving and other tabs treat it as they treat works, so each island has its own. An older save opens with it off.

A surge never strands anyone: no group is ever on a road that floods before it's across, and nobody leaves a flooded home. So if the higher sea would catch anyone who has already left, whether or not they've got there, switching it on starts the drill again, with the surge on. That goes for Undo and another tab too, and the switch's card warns of it beforehand. It's the usual result, since the planner uses each road up to its last dry minute. Otherwise they drive on, as they always do when it's switched off. Which homes they came from goes by the sea as it's set, so switching it can move a ring to another home in the same neighborhood.

The clock shows the next whole minute, so it turns to 18:01 as soon as the drill is under way. A road or a causeway that floods at 18:43 looks dry for as long as the clock reads 18:43, since the last lights may still be on it, and its lowest stretch is under water from the moment that it reads 18:44. Each stretch of about a hundred meters goes under in one piece, with its lower end, and a dot goes under in the same way. Only a road's edges blink beforehand. A light that crosses a flooded stretch on the way from its door to its road is hidden while it does.

A sheet counts those who have left with the rest. If some have no plan, it gives the first reason that fits: they're told to wait until their cut-off or later, or every shelter that they may go to is fully booked, or else no road with room reaches the free beds in time.

Each home floods at its own minute, by its height, and its hundred people may leave in any minute before that one. Those who leave in a minute come from the neighborhood's lowest home that's still dry and still has people, and then from the next, whatever order they were booked in. Whoever is still in a home when it floods has no plan and counts as at home, and the higher homes go on leaving. So a low home may be ringed while a higher one isn't. A home's windows go dark when the last of its own people leave.

A neighborhood is cut off at the first minute at which it has no dry way to an open shelter on empty roads, or all of its homes have flooded. If it's ordered to one shelter, only that one counts, and a wait doesn't move the time. The order of urgency, the card and the departure board all use that time.

The result at high water shows at the foot of the panel, and while it does, messages keep off both it and the map. The map only shrinks for it in a window that has no other room.

On a small map, such as a phone's, only the neighborhoods that are ringed, have orders or have their sheet open are named, until you zoom in. A clock beside a name marks a wait, and a flag an order to one shelter.

The planner is greedy, and doesn't find the best possible plan. So a work can leave fewer people with a plan, and the card by the pointer says so beforehand. It goes down its list twice: first for quick routes, and then for detours in the space that's left. By design, the order of urgency holds within each round, and not across the two. So a neighborhood that needs a detour may find that a less urgent one has taken the road or the beds.

Suggest takes whichever helps most of the shelters, the reversals, and the causeways of up to 2.7 km that end at free beds or at people with no plan. It only tries other causeways if none of those helps, so one of them may help more than what it offers. That's by design, since long causeways use up the allowance. Of two works that help as many, it takes the one with fewer people on detours.

## The rules
The claims about plans take their meaning from rules.stet, which reads only the network and the groups, and calls none of the code's checks. Keep the two apart.

### Proved
A group is people who leave one neighborhood in the same minute, by the same route. The proofs take the roads, the driving times and the flood times as they're given. That those match the map is only tested, and so is all that the page shows.

Of every plan, on any network, whatever the planner proposes (plan.stet and census.stet):
- Every group has an unbroken route, with no waiting, from its home to its shelter.
- No group is sent along a lane that floods before it's across.
- No more people are booked to leave than the homes that are still dry can send.
- Nobody drives a lane in reverse unless it's reversed now.
- No shelter is sent more people than it has beds. Its headcount is just those who have arrived, and by high water that's all who were booked.
- No more people enter a lane in any minute than its capacity allows. A road is two lanes.
- Residents at home, moving and sheltered total the same in every minute. Each resident is in one group, or is counted as having no plan.
- Two groups never meet head-on, however the lanes are reversed.
- A booking is accepted exactly when it keeps those rules, follows the lanes' signs and its neighborhood's orders, and enters each lane after the oncoming traffic that's booked there is off it. One that's refused changes nothing.

Of the planner, on any network (planner.stet and routes.stet):
- A place's cut-off time is exactly the first minute at which all of its homes have flooded, or it has no dry way on empty roads to an open shelter that it may go to.
- It only proposes what the plan accepts, never sends a group in the past or against its orders, and leaves earlier bookings alone.
- In each of its two rounds, it books the neighborhoods in the order in which they're cut off, and each of them a minute at a time.
- When it's done, the road space and beds that are left can't take anyone who has no plan, within their orders, by any route that passes no place twice. A different plan might still have saved more.
- It always ends, and doesn't panic unless it runs out of stack or memory. The search for a detour recurses once for each place on a route.

Of the class's works (works.stet, layout.stet, draft.stet and drill.stet):
- The works that stand at any one time are within the allowances. Every lane that anyone in the plan drives in reverse is one of the reversals that stand now, so a plan never uses more than six.
- A new work is accepted exactly when the class can afford it and it passes the check of where a work may go. Taking one away removes just that one.
- That check lets a shelter open only on a spare hilltop, a one-way road lead to just one of its own ends, and a causeway join only two sites that nothing else does. It's proved that the class's shelters are on hilltops and that no road is one-way both ways. The rest of the check is only tested.
- A drill's plan is always for the shelters and reversals that stand now. A lane is reversed exactly when a work says so, and the beds are just those of the two standing shelters and the opened ones.
- Each lane has its road's capacity, driving time and flood time. That the roads are just the island's own and the causeways that stand is only tested.
- A change either starts the drill again, or lets those who have left keep their trips and sends nobody else in the past. The plans of those still at home may change even if the change doesn't concern them.
- Going back to the works, orders and sea from before a minute's first change, straight after it and in that minute, brings back the very plan, unless either step starts the drill again. That assumes that no two roads join the same sites.
- The drill never starts again if those who have left still have their reversals, and homes, shelters and roads that are as good as they were. That assumes that no two roads join the same sites.

Of the orders (works.stet, layout.stet and drill.stet):
- Orders are accepted exactly when they're for a neighborhood, any wait is until 18:01 to 20:59, and any shelter is open. Giving them changes no work, and no other neighborhood's orders.
- Closing a shelter lifts just the orders to go there. No other work changes an order.
- For as long as an order stands, it binds everyone who was still at home when it took effect.
- A change of orders alone never starts the drill again.
- Giving, changing or lifting waits that are over changes nobody's plan.

Of the surge (tide.stet, works.stet, layout.stet and drill.stet):
- Any height that floods before high water floods exactly ten minutes sooner in a surge, or at the siren if that's later. One that otherwise stays dry floods no sooner than 20:50. That a road floods with its lowest point is only tested.
- The plan is given the island's own homes, each with a hundred people. The homes and the lanes flood by the sea as it's set. So the rules of every plan hold in a surge, even for those who left before it was switched on.
- Switching it changes no work and no order, and no work or order switches it.
- Switching it off never starts the drill again.

Of what's worked out for a sheet, for every plan (destinations.stet):
- Each shelter that the neighborhood's people go to is listed once, with just how many go there, and the first and last minutes in which they leave.
- There's a reason exactly when some have no plan, and it's the first of the three that fits. The last, that no road has room in time, is given whenever the other two don't fit.

Of the homes and their rings, for every plan (parties.stet and home_art.stet):
- Nobody leaves a home once it has flooded. Everyone who leaves in a minute is found a home that's dry in it, and no home sends more people than it has.
- They come from the lowest home that's dry and still has people, by when they leave.
- A home is marked for a ring exactly when some of its own people have no plan. Any other counts as emptied in the minute when the last of them leave.

A panic is only ruled out in the planner and its searches, in booking a group, and in finding each group's homes. Many of the proofs rely on what Stet's own library claims of itself.

### Checked at run time
- A network's lanes end at real places, and a place's homes are listed in the order in which they flood. Only a bug could break either, and it would panic.

### Only tested
- That the first round takes the routes that it should, and leaves none of them to the second. It's compared with a slow model, on generated networks and on the four islands, with orders and without. The same tests check that no route passes a place twice.
- That the plan refuses nobody who could have had a dry home. Its limit on those who leave after a flood is compared with a slow model that empties the homes minute by minute.
- That each group is made up of its own share of those who leave in its minute, that its lights set out from their homes, and that the windows go dark as that minute ends.
- That each of the four islands has sixty thousand residents, and no two roads between the same sites.
- That no shelter floods, even in a surge. The plan's claims don't ask whether a shelter is dry.
- Whatever is worked out from positions and heights: driving times, flood times that match the heights and the water that are drawn, with the surge on or off, and that a causeway is charged for all of its length. The claims use the code's own measures there.
- That the page passes the drill the right minute, that it warns of a restart and then announces it, that each island is found as it was left, and that the arrow keys reach every site and road. Saved works name sites and roads by number, so a change to how islands are made would move them.
- That Undo is as exact after several changes in one minute, at the siren, or once the clock has gone back, and that it never starts the drill again in the minute of its change.
- That the page gives the order that was chosen, says beforehand what it would do, and saves, shares, undoes and clears orders with the works. That a saved work or order that's damaged, or can't be built or given, is the only one left out.
- That switching a surge on starts the drill again only if it would catch someone who has left. It's compared with a slow model that goes by the heights.
- That the page saves, shares, undoes and clears the surge with the works, and that the tide's figure, the cards, the sheets and the board go by it.
- That Suggest only gives up when no new work would help, and counts with the orders kept and the sea as it's set.
- That each of the four islands can be emptied with no surge, by taking every suggestion from the siren. The seeds were picked for that, and a small change to the planner or the adviser can spoil it.
- That a double click on a button does nothing to the map, that nothing is built after Esc, and that the timeline's keys move the clock by a minute.
- That a road looks wet just when the clock is past its minute, which is looked at on Holmsea, and that no light is on a stretch that looks flooded, which is worked out on all four islands.
- That the result, a message and the map keep clear of each other, on the four islands and in eight sizes of window.
- The picture and the page. Tests with a GPU look for the sea, roads, causeways, homes, rings, lights, shelters and a sheet's roads where the plan says that they are, and read the page's figures. They check the rings, the headcount and that a phone's names don't overlap on all four islands, and the rest on Holmsea. That GPU is drawn in software, so the frame rate on a real one hasn't been measured.

## The code
It's all in site/src.

| Part | Files |
|-|-|
| What the claims mean, and their lemmas | rules, proofs/ |
| The rules | network, timetable, plan, parties, census, works, orders |
| Planning | routes, planner, draft, adviser, departures, destinations |
| The island | terrain, tide, sites, roads, homes, island, atlas |
| Joining the two | layout, drill, playhead |
| Drawing | world, scene, ground, road_art, home_art, site_art, lights, highlight |
| The page's state and input | session, saves, stage, viewport, pointer, clicks, keyboard, aim |
| The page's views | app, map, labels, name_tags, legend, hint, wording, suggestion, finale, timeline, surge, panel, toolbox, board, sheet, order_forms, order_marks |

The page uses Stet's look, icons, data table, gestures, zoom buttons, undo, floating panel, toasts, tooltips, hover card and shortcuts. It leaves out five parts that might have fitted:
- extra/zoomable's frame takes every drag to move its picture, and here a drag may be a causeway.
- widgets/dialog is modal, and so is its Sheet. Neither a neighborhood's sheet nor the result at high water should block the map.
- widgets/menus has a select, but an order's choices are plain text, for which the browser's own does the job.
- widgets/list_keys moves along a list, and the map's arrows go by direction.
- extra/panes isn't needed, since the panel has one useful width and the map zooms.
