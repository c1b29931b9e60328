# Reviews

## 2027-01-09, at 954d1ee

Two bugs, both in the page at phone size. I found none in the rules.

**Tried:** the built page in Chromium, by mouse, keys and touch, at 1280 by 800, 390 by 780 and 780 by 390. The shortcuts after a card closes or a button is disabled. Repeated Sends, and a refused save. 24 games of 500 random orders, with bent trails, closures, holds, resizes, serum and the postmaster, restoring the save every fifth order. Saves from 40 minutes with every trail closed. A map of 139 cabins and 1,056 trails, which opens in 2 s and resizes a team in 0.2 s. No real phone or GPU was used.

### Bugs

Each starts from a first visit at 390 by 780 with a touch screen, paused at once. Places are pixels of the window. Both show in a test's tab (`add_touch_screen`, `finger_down`, `finger_up`), and in Chromium on the built site.

**1. One tap on the map can close a trail for good, or give another order that nobody asked for.**

- Input: drag the map from (100, 250) to (300, 250). Tap once at (255, 615), on the trail from Halfway House to Moose Lick.
- Right answer: the trail's card opens, and the valley is unchanged. README.md has a click on a trail or a cabin offer its orders, and a mouse click on a cabin at this size does just that.
- Seen: the card opens already reading "It's closed, and will go once the last team is home." The same tap has pressed "Close this trail". That's saved at once, and a trail can't be reopened.

It presses whichever button the card puts under the finger. With the map not dragged:

| One tap | Also does |
|-|-|
| Halfway House's roof, at (36, 440) | makes Blackie's team of 6 a team of 8 |
| Moose Lick, at (104, 632) | forms a team of 4, so 37 dogs are spare and not 41 |
| Ravensby's yard, at (340, 330) | puts the card away again, so it never shows |

After a drag from (40, 250) to (170, 250), one tap on Birch Point's yard at (350, 480) orders Bruno's team to stand down.

**2. The first press on a new cabin's card does nothing.**

- Input: drag from Birch Point at (218, 450) to (130, 330), which builds Otter Slide and opens its card. The advice reads "Click Otter Slide and give it some teams." Tap "Add 6 dogs".
- Right answer: a team of 6 is formed, as the button is enabled and 41 dogs are spare.
- Seen: the button jumps 79 pixels up, and the card still reads "0 of 6 beds taken". It has to be found and pressed again. The same goes for "Add 4 dogs", "Add 8 dogs", "Close this cabin" and "Put the card away", and for a mouse in a window of that size.

### For the owner to decide

- **Tired dogs can set out at once in another team.** From the start, form five teams of 8, so one dog is spare. Give 2 fewer to Willow's and Blackie's teams, which are both asleep, and add 4 dogs at Halfway House. That team is "Fresh and ready", and leaves with mail within 0.2 s of play. The ticket asks for dogs to go back at once, and the brief's rule is about teams. But the brief also says that the service depends on where the rested dogs are.
- **A refused save is gone within seconds.** With one number changed, the page said that it couldn't use the save, and 3 s later had written the first valley over it, with no order given and no copy kept. I found no good save that's refused, but one slip in a later version would lose every valley and best time.
- **"2 fewer dogs" is refused in more cases than the ticket lists,** as README.md says, to keep the brief's rules. In ten minutes under the postmaster, that was 7% of the time for a team of 6.
- **The advice can still ask for a team to be stood down where "2 more dogs" would do,** which is the chore that the ticket set out to end. With six teams of 4 at each end of a 58-mile trail and 48 dogs spare, it reads "It needs a new team of 8 or more. Stand down a team at Halfway House to free a bed." Enlarging one team cleared that.
- **In a save from before sizes could change, "fewer" can turn a swap into a delay,** on that one run home. With `swap_gain` taken out of a save, a team that stood to gain 96 ticks was let lose 108.
