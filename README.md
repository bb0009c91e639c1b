# Ahead of the High Water

This is an evacuation drill for a civics class, played on a map in the browser. The class has three hours, from a siren at 18:00 to high water at 21:00, to get sixty thousand people off the low ground of an invented island. The tide covers the roads one after another.

A planner books road space minute by minute, and streams of lights climb to shelters on the hilltops. Each light is ten people. Homes that have no plan are ringed in red, and the class's job is to clear the rings, by opening shelters, reversing lanes, drawing causeways and giving departure orders.

## Run it, and play a first drill

    stet run      # serves it at http://127.0.0.1:8080, for a browser that has WebGPU
    stet prove    # proves the claims
    stet test     # runs the tests, some of them in Chromium

1. The page opens on the island of Holmsea, with the clock running. Press P to pause, and R to go back to the siren. The panel says "14,470 have no plan". If you've played before, press Clear first.
2. Point at Raven Law, the westernmost hilltop. Its card says "7,110 more would have a plan."
3. Tap it to open its shelter. Some of the rings go, and the panel says "7,360 have no plan".
4. Press P to watch the drill, or press S for a suggestion of what to do next. If you take every suggestion at the siren, everyone has a plan.

## The rules

### The island and the tide
There are four islands, and each has two shelters that are always open. Every road has two lanes, a capacity, and a minute in which it floods. Each home has a hundred people, and floods at its own minute, by its height.

A neighborhood is *cut off* at the first minute at which all of its homes have flooded, or it has no dry way on empty roads to an open shelter that it may go to. Its card, the departure board and the planner all use that time, and an order to wait doesn't move it.

The switch beside the clock brings a *storm surge*, to show what a plan is worth when the forecast is wrong. It's off at first, uses no allowance, and never changes a work or an order. In a surge the sea stands a quarter of a meter higher in every minute, so each home, road and causeway floods ten minutes sooner, and high water, still at 21:00, covers a little ground that otherwise stays dry. The picture and all of the figures go by the sea as it's set.

### The planner
The planner books *groups*, which are people who leave one neighborhood in the same minute, by the same route. No group is sent along a road that floods before it's across, or to a shelter without room, and no lane is booked past its capacity.

It begins with the neighborhoods that will be cut off first, and goes down that list twice: first for quick routes, and then for detours in the space that's left. So a neighborhood that needs a detour may find that a less urgent one has taken the road or the beds.

People may leave a home in any minute before the one in which it floods. They come from the neighborhood's lowest home that's still dry and still has people, whatever order they were booked in, and its windows go dark when the last of them leave. Whoever is in a home when it floods has no plan and counts as at home, while the higher homes go on leaving. So a low home may be ringed while a higher one isn't, and switching the surge can move a ring to another home in the same neighborhood.

### Works
A *work* is a shelter, a reversal or a causeway. Tap a hilltop to open its shelter, tap a road to reverse its inbound lane, or drag from one dot to another to draw a causeway. A causeway may only join two sites that nothing else does. Another tap takes a work away.

The class has two shelters, six reversals and five kilometers of causeway, with each span rounded up to a hundred meters. That's enough for everyone on each island if it's spent at the siren, though it needn't be in a surge. Point at anything to see when it floods or is cut off, and how many more or fewer would have a plan with a work there.

**Suggest** looks for a work that helps, and counts gains with the orders and the sea as they are. It takes whichever helps most of the shelters, the reversals, and the causeways of up to 2.7 km that end at free beds or at people with no plan. It only tries other causeways if none of those helps, since long ones use up the allowance. Of two works that help as many, it takes the one with fewer people on detours.

### Sheets and orders
Tap a neighborhood's dot, or its name on the departure board, to open its *sheet*. The sheet lists the shelters that its people go to, with how many and when they leave, counting those who have left. The map picks out their roads. If some have no plan, the sheet gives the first reason that fits: they're told to wait until their cut-off or later, every shelter that they may go to is fully booked, or no road with room reaches the free beds in time.

On the sheet you can give, change or lift two *orders*, which use no allowance. It says beforehand how many more or fewer would have a plan, and an order that harms is still allowed.
- A **wait** is until a minute from 18:01 to 20:59, and people may leave in that minute or later. A wait that's over binds nobody, so it changes no plan until the clock goes back before it.
- An order to **go only to** one open shelter lets people drive past others, but never end there, even if theirs is full. Closing the shelter lifts that order, and leaves any wait.

### Changes during a drill
A *change* is anything done to the works, the orders or the surge, whether by a tap, a key, Undo, Clear or another tab. It takes effect at once. Those who have left drive on, and the planner plans afresh for those who are still at home. Changes are kept when the clock goes back, and so take effect sooner. After high water, the drill runs again by itself.

Two kinds of change start the drill again from the siren, with the change made. The card on the map or the switch warns of it beforehand.
- One takes away a shelter, a causeway or a reversal that people have already set out for, whether or not they've got there. A reversal only counts for those who drive its lane in reverse.
- The other switches on a surge that would catch anyone who has already left, at home or on the road, whether or not they've got there.

### Undo, Clear and saves
These treat an island's works, orders and surge as one. **Undo** (Ctrl+Z) takes back the last change whole, such as the closing of a shelter with the orders that it lifted. **Clear** takes away every work and order, and switches the surge off.

Changes that are undone in the minute in which they were made leave everyone's plan as it was, unless the drill started again. That holds in other tabs too, and for a new work that a second tap takes away.

The browser saves each island separately, and its tabs share the saves. Whatever is damaged in a save, or can't be built or given, is left out, and the rest is kept, so long as the save is still JSON. An island with no saved surge has it off.

### The controls

| Control | What it does |
|-|-|
| P, R and S | P pauses or plays, R goes back to the siren, and S asks for a suggestion. |
| The timeline | Drag along it to move the clock. Left and Right move it by a minute, running or paused. |
| The wheel, or a pinch | These zoom the map. |
| The keys on the map | Tab to the map first. The arrows go from site to road, Enter does the work there or opens the sheet, and C starts a causeway. |
| Esc | It drops a causeway that's being drawn, or else closes the sheet. The rest of a press or a drag then does nothing. |

A double click or tap on a button over the map does its job once, even if it's a zoom button. For half a second after a click on any button, the map ignores a press in the same place.

### The picture
The clock shows the next whole minute, so it turns to 18:01 as soon as the drill is under way. A road or a causeway that floods at 18:43 looks dry for as long as the clock reads 18:43, since the last lights may still be on it, and its lowest stretch is under water from the moment that the clock reads 18:44. Only its edges blink beforehand. Each stretch of about a hundred meters goes under in one piece, with its lower end, and a dot goes under in the same way. A light is hidden while it crosses a flooded stretch on the way from its door to its road.

A clock beside a neighborhood's name marks a wait, and a flag marks an order to one shelter. A small map, such as a phone's, only names those that are ringed, have orders or have their sheet open, until you zoom in.

The result at high water shows at the foot of the panel, and messages then keep off both it and the map. The map only shrinks for it in a window that has no other room.

### Limits
- The planner is greedy, and doesn't find the best possible plan. So a work can leave fewer people with a plan, and Suggest may pass over a long causeway that would help more.
- Once some have left, the planner may not repeat its earlier choices. So a work that nobody uses, or an order that everyone was keeping anyway, can move the figure either way, and the cards count that in. On Holmsea at 18:27, an unused reversal between Dunlin and Osier End leaves 30 fewer with a plan. The most that's been seen is 250 people, but no bound is proved. To judge a small gain, try it at the siren.
- The class can't choose which way a road is reversed. A tap takes its busier direction, or uphill if neither is busier, and Suggest doesn't try the other way either.
- Choosing another island forgets Undo, as does a reload or a change from another tab. Clear doesn't ask first.
- A surge can hardly be switched on part-way, since the planner uses each road up to its last dry minute. With no works, it starts the drill again from 18:01 on three islands, and from 18:13 on Marram.
- A suggestion stays on offer while the clock runs, even once its card says that it would do harm. When there's none, Suggest says to go back or undo, even if it's the orders that are in the way.
- A finger only sees a card's warning while it's down, and lifting it does the work.
- On a small phone, some roads can't be tapped without zooming. Held on its side, at 667 by 375 pixels, it has room for about two lines of the panel.
- Saves name sites and roads by number, so a change to how islands are made would move the saved works.

## What's proved, and what's only tested

### Proved
The proofs take the roads, the driving times and the flood times as they're given, and many rely on what Stet's own library claims of itself. A panic is only ruled out in the planner and its searches, in booking a group, and in finding each group's homes.

These hold of **every plan,** on any network of roads, whatever the planner proposes (plan, census, parties, home_art and destinations):
- Each group has an unbroken route to its shelter, with no waiting, and is across each lane before it floods. Nobody drives in reverse unless the lane is reversed now, and no two groups meet head-on.
- No lane takes more than its capacity in any minute, and no shelter is sent more people than it has beds. A shelter's headcount is just those who have arrived, and by high water that's all who were booked.
- Residents at home, moving and sheltered always total the same. Each is in one group, or has no plan, and no more are booked to leave than the dry homes can send.
- A booking is accepted exactly when it keeps those rules, follows the lanes' signs and its orders, and enters each lane after the oncoming traffic is off it. A refusal changes nothing.
- Everyone who leaves comes from the lowest home that's still dry and has people, and no home sends more than it has. A home is marked for a ring exactly when some of its people have no plan, and otherwise counts as emptied when the last of them leave.
- What's worked out for a sheet lists each shelter once, with the right people and minutes. It has a reason exactly when some have no plan, which is the first that fits. The third is given whenever the other two don't.

These hold of **the planner,** on any network (planner and routes):
- Cut-off times are exactly as the rule says. Each round books the neighborhoods in that order, a minute at a time.
- It only proposes what the plan accepts, never sends a group in the past or against its orders, and leaves earlier bookings alone.
- When it's done, the space that's left can't take anyone who has no plan, within their orders, by any route that passes no place twice.
- It always ends, and doesn't panic unless it runs out of stack or memory.

These hold of **works, orders and the surge** (works, layout and tide):
- The works that stand are within the allowances. A new one is accepted exactly when it's affordable and passes the check of where a work may go, and taking one away removes just that one. Of that check, it's proved that shelters are on hilltops and that no road is one-way both ways. The rest of it is only tested.
- Orders are accepted exactly when they're for a neighborhood, any wait is in range, and any shelter is open. They change no work and no other neighborhood's orders. Closing a shelter lifts just the orders to go there, and no other work changes an order.
- Any height that floods before high water floods exactly ten minutes sooner in a surge, or at the siren if that's later. Any other floods no sooner than 20:50. The switch changes no work or order, and none of those changes it.
- The plan has just the beds and the reversed lanes of the works that stand, so it never uses more than six reversals. It has the island's own homes, and each lane has its road's capacity, driving time and flood time, by the sea as it's set. So the rules of every plan hold in a surge, even for those who left before it.

These hold of **changes during a drill** (drill and draft):
- A change either starts the drill again, or lets those who have left keep their trips and sends nobody else in the past.
- Orders alone never start it again, and nor does switching the surge off. An order binds everyone who was at home when it took effect, for as long as it stands, and waits that are over change nobody's plan.
- It never starts again if those who have left still have their reversals, and homes, shelters and roads that are as good as they were.
- Undoing a minute's first change, straight after it and in that minute, brings back the very plan, unless either step starts the drill again. This and the point before assume that no two roads join the same sites.

Two things are checked at run time, and only a bug could make either panic: that lanes end at real places, and that homes are listed in the order in which they flood.

### Only tested
- The roads are just the island's own and the causeways, and each floods with its lowest point. Driving times, flood times and causeways' lengths match the map and the water that are drawn. The claims use the code's own measures there.
- Each island has sixty thousand residents, no two roads between the same sites, and no shelter that floods, even in a surge. The claims don't ask whether a shelter is dry.
- Slow models check that the planner's first round takes the routes that it should, that the plan refuses nobody who could have had a dry home, and that a surge only starts the drill again if it would catch someone. The first also checks that no route passes a place twice.
- Each group is its own share of those who leave in its minute, and its lights set out from their homes.
- Undo is as exact after several changes in one minute, at the siren, or once the clock has gone back. It never starts the drill again in the minute of its change.
- Suggest only gives up when no new work would help, and its suggestions from the siren empty each island if there's no surge. The seeds were picked for that, so a small change to the planner or the adviser can spoil it.
- All that the page does is only tested: its figures, cards and warnings, its controls, the minute that it gives the drill, and Undo, Clear, saves and other tabs.
- So is the picture. The rings, the headcount, a phone's names, the result's place and that no light is on a flooded stretch are checked on all four islands, and the rest on Holmsea. The tests' GPU is drawn in software, so the frame rate on a real one hasn't been measured.

## Where things are
All of the code is in site/src, with each file's tests beside it.

| Part | Files |
|-|-|
| What the claims mean, and their lemmas | rules, proofs/ |
| The rules | network, timetable, plan, parties, census, works, orders |
| Planning | routes, planner, draft, adviser, departures, destinations |
| The island | terrain, tide, sites, roads, homes, island, atlas |
| Joining the island to the plan | layout, drill, playhead |
| Drawing | world, scene, ground, road_art, home_art, site_art, lights, highlight, geometry |
| The page's state | session, clock, changes, saves, stage, viewport |
| The page's input | pointer, keyboard, escape, clicks, aim |
| The page's views | app, map, labels, name_tags, legend, hint, wording, suggestion, finale, timeline, surge, panel, toolbox, board, sheet, order_forms, order_marks |
| What the tests share | samples.tests, viewer.tests, doorsteps.tests |

To follow a tap through the code, start in pointer.stet. It calls changes.stet, which saves the change and has session.stet revise the drill. drill.stet then decides whether to plan afresh, and stage.stet draws the result.

The claims about plans take their meaning from rules.stet, which reads only the network and the groups, and calls none of the code's checks. Keep it, the other spec functions and the tests' slow models apart from the code that they check, however alike they look.

The page uses Stet's look, icons, data table, gestures, zoom buttons, undo, floating panel, toasts, tooltips, hover card and shortcuts. It leaves out five parts that might have fitted:
- extra/zoomable's frame takes every drag to move its picture, and here a drag may be a causeway.
- widgets/dialog is modal, and so is its Sheet. Neither a neighborhood's sheet nor the result at high water should block the map.
- widgets/menus has a select, but an order's choices are plain text, for which the browser's own does the job.
- widgets/list_keys moves along a list, and the map's arrows go by direction.
- extra/panes isn't needed, since the panel has one useful width and the map zooms.
