# Reviews

## 2027-01-09, at 5b0b13e, after the storm surge
Two small bugs. I found no lost save, no panic, and no plan that breaks a rule of SPEC.md.

### Bugs
**1. Part-way through a drill, Undo doesn't bring the figure back, and changes that do nothing are said to help or harm.**
- Input: Holmsea, no works, paused at 18:27, where 14,470 have no plan. Open Raven Law, and press Undo without moving the clock.
- Right answer: 14,470. The works, the orders, the clock and those who have left are all as they were.
- It gave 14,500, with no warning. Thirty people lose their plan until the clock goes back.
- From the same start, Netherwick's sheet says "30 fewer would have a plan." of a wait until 18:01, which is long over and binds nobody. It should say that nothing would change. The cards of 23 of the 43 roads give that same 30.
- It goes the other way too. On Curlew Flats, reverse road 21, from Tern Quay toward junction 22, at the siren (the save `[[29, [{"one_way": [21, 22]}]]]`), and pause at 18:10. For Reedham to wait until 18:01, the sheet says "130 more would have a plan." Giving the order takes 16,600 to 16,470, and Undo leaves it there. So a class is taught that an empty order saved 130 people.
- It's uncommon: 149 of 8,497 random states at a random later minute, and by 250 people at most.

**2. By the page's clock, the drawn water reaches a road later than its card says.**
- Input: case 3 of the ticket. On Holmsea with the surge on, the card of the road from Dunlin to Osier End says "It floods at 18:43." Watch its lowest stretch, by playing from 18:42 or by the slider.
- Right answer: "the drawn water reaches it in that minute", so while the clock reads 18:43. The ticket also says that the page's flood times must agree with the water that it draws.
- The road's markings go dull on time, but no water is on it while the clock reads 18:43. It still looks dry at 18:44, and goes under while the clock reads 18:45. By the slider, its pixel is (43, 47, 50) at 18:43, (42, 47, 53) at 18:44 and (11, 61, 109) at 18:45.
- The error is on the safe side. The test of this case looks at 18:43 and 18:45, and accepts it.

### For the owner to decide
- **A surge can hardly be sprung part-way,** though that's what the ticket is for. With no works, switching it on starts the drill again at every minute from 18:01 to 21:00 on three islands, and from 18:13 on Marram. It does so on Holmsea at 20:30, when nobody is on the road. The page opens with the clock running, so on those three even a prompt click restarts it. README.md already asks about this.
- **Clear can't be undone after a look at another island.** Open Raven Law, press Clear, choose Marram and then Holmsea. Undo is disabled and the work is gone. Clear doesn't ask first, and README.md doesn't say that Undo is forgotten.
- **A small phone on its side has almost no panel.** At 667 × 375 it's 49 pixels high, so a sheet shows about two lines at a time. It's fine at 844 × 390.

### What I tried
- 8,497 random works, orders and surges on the four islands, with the clock moving both ways. Each plan was checked natively against the heights, the lanes' capacities, the beds, the reversals and the headcount. None broke a rule.
- A surge switched on at every minute of each island, and switched off at 20:30, which changes one ring on one island.
- Waits that outlast a neighborhood's lowest home, to see if a sheet blames the roads while they have room. I found no such case.
- On the page: Undo and Clear, changing islands, full storage, the shortcuts from a select and the slider, the switch by touch, 150 random steps, and windows from 320 to 1,400 pixels wide. Four suggestions in a surge each gained what they said.
- I read the code for two tabs, reloads and old saves, and added nothing to its tests. I didn't try a real GPU.

## 2027-01-09, a second look, at 1b6d775
Three small bugs, all in the controls, and all seen in the built site in Chromium. I found no lost save, no panic and no wrong figure. The code hasn't changed since the review above, so its bugs stand.

### Bugs
**1. While the clock runs, the left arrow doesn't take the timeline back.**
- Input: leave the clock running, as it is when the page opens. Put the slider at 18:30, and with the focus on it, press Left ten times, a quarter of a second apart.
- Right answer: about 18:23, which is ten minutes back and two or three of play. README.md says that you can scrub along the timeline. When it's paused, the same keys give 18:20.
- The clock stayed at 18:31, as it did at every rate from one press a second to about twenty. Holding the key did get back, on this machine's slow frames.
- Right goes two minutes a press: 18:31, 18:33, 18:35, 18:37.

**2. Esc doesn't drop a causeway that's being drawn with the mouse.**
- Input: on Holmsea, drag from Raven Law to Reedham. Press Esc, move the mouse one pixel, and let go.
- Right answer: no causeway, and 5.0 km left. At Esc the causeway goes from the card, and the map itself says "Esc drops it."
- The causeway was built, leaving 2.9 km. Undo takes it down.

**3. A double click on "Do it" can also reverse a road that nobody chose.**
- Input: Long Ebb with no works, paused at the siren, in a window of 1400 × 780. Press Suggest, and double-click the middle of "Do it".
- Right answer: just the shelter that was offered, with 8,700 who have no plan and six reversals left.
- It also reversed road 21, which was hidden under the card, and saved that, with no message. That left 8,440 and five reversals. One Undo takes the reversal away.
- It spent a reversal at 4 of the 32 suggestions that empty the four islands.

### For the owner to decide
- **The class can't choose which way a road is reversed,** and the way that a tap picks may be the harmful one. On Curlew Flats at the siren, making the road between Samphire and Saltings one-way toward Saltings, as a tap does, leaves 210 fewer with a plan. The other way, put in a save, gives 780 more. Suggest doesn't try the other way either. With no works, it would help more on 21 of the 184 roads.
- **A suggestion stays on offer after it has turned harmful.** On Holmsea, take five suggestions at the siren, ask for a sixth, and press Play. Within ten seconds its card goes from "40 more would have a plan." to "170 fewer would have a plan.", and still offers "Do it".
- **A finger gets a warning only while it's doing the work.** A card shows only while the finger is down, and lifting it does the work, however long it was held. Open Raven Law at the siren, and hold it at 18:40: the card says "The drill would start again.", and on letting go it does.
- **Suggest's advice can be impossible to follow.** Send all of Holmsea only to Beacon Hill, and reload. At the siren, with no works and nothing to undo, it says "Go back to the siren, or undo one." It's the orders that are in the way.

### What I tried
- Two real tabs, reloads, and a tab that came back by Back after another had built a work. Nothing was lost. With full storage, the page says that it couldn't save, and keeps the work over a change of island.
- About 12,000 saves, in a search for works and orders that make planning slow. The ones that it ended on took under 10 ms to plan. The slowest Suggest took about two seconds, with everyone sent to one shelter.
- Every suggestion from the siren on each island, and 861 more part-way through. None of the 861 owed all of its gain to bug 1 of the review above.
- The order fields through closing a shelter and four Undos, sorting the board, shortcuts once the focused button has gone, a drag that ends off the map, and double clicks on the result's buttons.
- Whether each road can be tapped without zooming. At 320 pixels wide up to 16 can't, at 390 just one on Curlew Flats can't, and on a desktop all can.
- Whether anyone drives through a junction that's under water, with no works. Nobody does.
- Seven minutes of drills at 4×, in which the page's memory stayed level. The GPU was drawn in software, and mostly with its drawing skipped.
