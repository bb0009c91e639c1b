# Ahead of the High Water

A civics class has three hours to get sixty thousand people off the low ground of an invented island. The tide covers the roads one after another. A planner reserves road space minute by minute, beginning with the neighborhoods that will be cut off first, and streams of lights climb to the hilltops. Each light is ten people. Homes that have no plan are ringed in red, and your job is to clear the rings.

    stet run      # serves it at http://127.0.0.1:8080, for a browser that has WebGPU
    stet prove    # proves the claims
    stet test     # runs the tests, some of them in Chromium

## What you can do
- **Open a shelter** by tapping a hilltop, **reverse an inbound lane** by tapping a road, and **draw a causeway** by dragging from one dot to another. You have two shelters, six reversals and five kilometers of causeway. Another tap takes a work away.
- Point at anything to see when it floods or is cut off, and how many people a work there would help. **Suggest** (S) looks for the work that helps most.
- Pause (P), scrub along the timeline, or go back to the siren (R). Zoom with the wheel or a pinch.
- Try the four islands. On each, the allowances are enough for everyone if they're spent at the siren.

A work takes effect at once, for those who are still at home. Works are kept when the clock goes back, and the drill runs again by itself after high water. Taking away a shelter or a causeway that people have already set out for starts the drill again.

The planner is greedy, and doesn't find the best possible plan. So a work can leave fewer people with a plan, and the card by the pointer says so beforehand.

## The rules
These are **proved** of every plan, on any network, whatever the planner proposes (plan.stet and census.stet):
- No group is sent along a lane that floods before it's across, or leaves home after that has flooded.
- No shelter is sent more people than it has beds.
- The people who are booked into a lane in any minute never exceed its capacity. A road is two lanes.
- Residents at home, moving and sheltered total the same in every minute. Each resident is in one group, or is counted as having no plan.
- Two groups never meet head-on, however the lanes are reversed.
- A booking is accepted exactly when it passes the plan's checks, and one that's refused changes nothing.
- When a plan is revised, the groups that have left keep their size, home, shelter, and times of leaving and arriving. Otherwise the revision is refused.

It's also proved that the class never exceeds its allowances (works.stet), and that the planner's list has every neighborhood, sorted by the cut-off times that it's given (planner.stet). The proofs are about calls that return, and don't rule out a panic.

These are **only tested**:
- That the checks of an unbroken route and of the room left on a lane mean what they should. The claims use the same functions as the code.
- That the planner finds routes, works out the cut-off times and follows that list, and never sends a group in the past. If it proposed a group that the plan refused, it would panic.
- That the island is turned into the right network: sixty thousand residents, the lengths of causeways, and flood times that match the heights that are drawn.
- That each of the four islands can be emptied.
- The picture and the page. Tests with a GPU look for the sea, roads, causeways, homes, rings, lights and shelters where the plan says that they are, and read the page's figures. That GPU is drawn in software, so the frame rate on a real one hasn't been measured.

## The code
It's all in site/src.

| Part | Files |
|-|-|
| The rules, in whole numbers | network, timetable, plan, census, works |
| Planning | routes, planner, adviser, departures |
| The island | terrain, tide, sites, roads, homes, island, atlas |
| Joining the two | layout, drill, playhead |
| Drawing | world, scene, ground, road_art, home_art, site_art, lights, highlight |
| The page's state and input | session, stage, viewport, pointer, aim |
| The page's views | app, map, labels, hint, wording, suggestion, finale, timeline, panel, toolbox, board |

The page uses Stet's look, icons, data table, gestures, zoom buttons, undo, floating panel, toasts, tooltips and shortcuts. It leaves out three parts that might have fitted:
- extra/zoomable's frame takes every drag to move its picture, and here a drag may be a causeway.
- widgets/dialog is modal, and the result at high water shouldn't block the map.
- extra/panes isn't needed, since the panel has one useful width and the map zooms.
