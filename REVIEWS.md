# Reviews

## 2027-01-09, at 5b0b13e, after the storm surge
Two small bugs. I found no lost save, no panic, and no plan that breaks a rule of SPEC.md.

### Bugs
**1. Part-way through a drill, Undo doesn't bring the figure back, and changes that do nothing are said to help or harm.**
- Input: Holmsea, no works, paused at 18:27, where 14,470 have no plan. Open Raven Law, and press Undo without moving the clock.
- Right answer: 14,470. The works, the orders, the clock and those who have left are all as they were.
- It gave 14,500, with no warning. Thirty people lose their plan until the clock goes back.
- From the same start, Netherwick's sheet says "30 fewer would have a plan." of a wait until 18:01, which is long over and binds nobody. It should say that nothing would change. The cards of 23 of the 43 roads give that same 30.
- It goes the other way too. On Curlew Flats, reverse road 21, from Tern Quay toward junction 22, at the siren (the save `[[29, [{"one_way": [21, 22]}]]]`), and pause at 18:10. For Reedham to wait until 18:01, the sheet says "130 more would have a plan." Giving the order takes 16,600 to 16,470, and Undo leaves it there. So a class is taught that an empty order saved 130 people.
- It's uncommon: 149 of 8,497 random states at a random later minute, and by 250 people at most.

**2. By the page's clock, the drawn water reaches a road later than its card says.**
- Input: case 3 of the ticket. On Holmsea with the surge on, the card of the road from Dunlin to Osier End says "It floods at 18:43." Watch its lowest stretch, by playing from 18:42 or by the slider.
- Right answer: "the drawn water reaches it in that minute", so while the clock reads 18:43. The ticket also says that the page's flood times must agree with the water that it draws.
- The road's markings go dull on time, but no water is on it while the clock reads 18:43. It still looks dry at 18:44, and goes under while the clock reads 18:45. By the slider, its pixel is (43, 47, 50) at 18:43, (42, 47, 53) at 18:44 and (11, 61, 109) at 18:45.
- The error is on the safe side. The test of this case looks at 18:43 and 18:45, and accepts it.

### For the owner to decide
- **A surge can hardly be sprung part-way,** though that's what the ticket is for. With no works, switching it on starts the drill again at every minute from 18:01 to 21:00 on three islands, and from 18:13 on Marram. It does so on Holmsea at 20:30, when nobody is on the road. The page opens with the clock running, so on those three even a prompt click restarts it. README.md already asks about this.
- **Clear can't be undone after a look at another island.** Open Raven Law, press Clear, choose Marram and then Holmsea. Undo is disabled and the work is gone. Clear doesn't ask first, and README.md doesn't say that Undo is forgotten.
- **A small phone on its side has almost no panel.** At 667 × 375 it's 49 pixels high, so a sheet shows about two lines at a time. It's fine at 844 × 390.

### What I tried
- 8,497 random works, orders and surges on the four islands, with the clock moving both ways. Each plan was checked natively against the heights, the lanes' capacities, the beds, the reversals and the headcount. None broke a rule.
- A surge switched on at every minute of each island, and switched off at 20:30, which changes one ring on one island.
- Waits that outlast a neighborhood's lowest home, to see if a sheet blames the roads while they have room. I found no such case.
- On the page: Undo and Clear, changing islands, full storage, the shortcuts from a select and the slider, the switch by touch, 150 random steps, and windows from 320 to 1,400 pixels wide. Four suggestions in a surge each gained what they said.
- I read the code for two tabs, reloads and old saves, and added nothing to its tests. I didn't try a real GPU.
