# Reviews

## 2027-01-09, at 954d1ee

Two bugs, both in the page at phone size. I found none in the rules.

**Tried:** the built page in Chromium, by mouse, keys and touch, at 1280 by 800, 390 by 780 and 780 by 390. The shortcuts after a card closes or a button is disabled. Repeated Sends, and a refused save. 24 games of 500 random orders, with bent trails, closures, holds, resizes, serum and the postmaster, restoring the save every fifth order. Saves from 40 minutes with every trail closed. A map of 139 cabins and 1,056 trails, which opens in 2 s and resizes a team in 0.2 s. No real phone or GPU was used.

### Bugs

Each starts from a first visit at 390 by 780 with a touch screen, paused at once. Places are pixels of the window. Both show in a test's tab (`add_touch_screen`, `finger_down`, `finger_up`), and in Chromium on the built site.

**1. One tap on the map can close a trail for good, or give another order that nobody asked for.**

- Input: drag the map from (100, 250) to (300, 250). Tap once at (255, 615), on the trail from Halfway House to Moose Lick.
- Right answer: the trail's card opens, and the valley is unchanged. README.md has a click on a trail or a cabin offer its orders, and a mouse click on a cabin at this size does just that.
- Seen: the card opens already reading "It's closed, and will go once the last team is home." The same tap has pressed "Close this trail". That's saved at once, and a trail can't be reopened.

It presses whichever button the card puts under the finger. With the map not dragged:

| One tap | Also does |
|-|-|
| Halfway House's roof, at (36, 440) | makes Blackie's team of 6 a team of 8 |
| Moose Lick, at (104, 632) | forms a team of 4, so 37 dogs are spare and not 41 |
| Ravensby's yard, at (340, 330) | puts the card away again, so it never shows |

After a drag from (40, 250) to (170, 250), one tap on Birch Point's yard at (350, 480) orders Bruno's team to stand down.

**2. The first press on a new cabin's card does nothing.**

- Input: drag from Birch Point at (218, 450) to (130, 330), which builds Otter Slide and opens its card. The advice reads "Click Otter Slide and give it some teams." Tap "Add 6 dogs".
- Right answer: a team of 6 is formed, as the button is enabled and 41 dogs are spare.
- Seen: the button jumps 79 pixels up, and the card still reads "0 of 6 beds taken". It has to be found and pressed again. The same goes for "Add 4 dogs", "Add 8 dogs", "Close this cabin" and "Put the card away", and for a mouse in a window of that size.

### For the owner to decide

- **Tired dogs can set out at once in another team.** From the start, form five teams of 8, so one dog is spare. Give 2 fewer to Willow's and Blackie's teams, which are both asleep, and add 4 dogs at Halfway House. That team is "Fresh and ready", and leaves with mail within 0.2 s of play. The ticket asks for dogs to go back at once, and the brief's rule is about teams. But the brief also says that the service depends on where the rested dogs are.
- **A refused save is gone within seconds.** With one number changed, the page said that it couldn't use the save, and 3 s later had written the first valley over it, with no order given and no copy kept. I found no good save that's refused, but one slip in a later version would lose every valley and best time.
- **"2 fewer dogs" is refused in more cases than the ticket lists,** as README.md says, to keep the brief's rules. In ten minutes under the postmaster, that was 7% of the time for a team of 6.
- **The advice can still ask for a team to be stood down where "2 more dogs" would do,** which is the chore that the ticket set out to end. With six teams of 4 at each end of a 58-mile trail and 48 dogs spare, it reads "It needs a new team of 8 or more. Stand down a team at Halfway House to free a bed." Enlarging one team cleared that.
- **In a save from before sizes could change, "fewer" can turn a swap into a delay,** on that one run home. With `swap_gain` taken out of a save, a team that stood to gain 96 ticks was let lose 108.

## 2027-01-09, at 36fbbdf

A second review, which looked where the first didn't. One small bug, in the page. I found none in the rules, no panic and no lost save.

**Tried,** in Chromium on the built site:

- About 7,500 random clicks, drags and keys in three sizes of window, with 68 reloads and 22 fresh starts.
- Nearly three hours of the valley's time under the postmaster. The save then matched that of the same game run by `stet eval`.
- A late game with the serum panel open, in 25 windows from 320 by 568 to 1920 by 1080.
- Pressing a button twice, a drag whose cabin goes or that ends over a card, and Escape on each dialog.

And by `stet eval`:

- 300 valleys that were given up to 260 careless orders, and then left alone for 40 minutes. Closed trails, emptied cabins and teams that were to stand down all went. In one, mail that had a team to take it stood for over 12 minutes, at cabins with a warning, and then moved on.
- 150 more that were handed to the postmaster for 70 minutes. She reached every town in each.
- 900 saves with parts dropped, doubled, shuffled or exchanged. 648 were refused, and the rest played for a minute and reloaded.

No real phone or GPU was used, and drawing was off except for screenshots.

### Bugs

**1. Once a cabin divides a trail, about half the clicks on the two open halves say that the trail is closed, and offer no orders.**

- Input: on a first visit at 1280 by 800, pause at once. Click (539, 704), on the trail from Moose Lick to Tamarack, and press "Build a cabin here", which builds Otter Slide. Then click (490, 700), between the banks of the open trail from Moose Lick to Otter Slide.
- Right answer: the card of "Moose Lick to Otter Slide", with its two buttons, which a click at (490, 690) does give. README.md says "Click a trail to close it or build a cabin on it", and the map shows one trail there, with the banks of an open one.
- Seen: "Moose Lick to Tamarack", 44 miles, "It's closed, and will go once the last team is home.", and no button for either order. So the player is told that the way they've just improved is about to go.

On the six first trails, 41% to 55% of the places on the halves that pick a trail pick the old one. That lasts for as long as the game is paused, and then for 1 to 22 s of play. Nothing is lost.

### For the owner to decide

- **A second click on "Add 6 dogs" shrinks the team that the first one made.** From the start at 1280 by 800, open Moose Lick and click (1099, 306) twice, as two separate clicks. The new team's row puts "2 fewer dogs" under the pointer, so there's one new team of 4 and 37 dogs are spare, where two teams of 6 were meant. "Add 4 dogs" twice gives one team of 6. A double click forms just one team, of the right size.
- **The arrows, + and − stop moving the map once a button has been pressed,** such as Pause, or a cabin's name and then Escape. They work only while the map has the focus, which it doesn't show. The help says just that they "do the same" as dragging and scrolling.
- **A line that ends on one of its own cabin's trails is thrown away, though its caption promises it.** From the start at 1280 by 800, drag from Moose Lick at (437, 672) through (448, 747), (491, 779) and (539, 768) to (539, 704). The caption reads "54 miles, for teams of 6 or more". Letting go only divides the old trail, so the new cabin is 25 miles away, for teams of 4. A test asks for the dividing, but README.md doesn't mention it.
- **A busy card's buttons move by themselves.** As the teams' statuses wrap and unwrap, the sixth Hold button on Port Ansel's card moved by 35 pixels, at 1280 by 800 in a late game.
- **The smallest phones hide some buttons.** In a late game at 320 by 568, the serum panel's Send buttons are out of sight. At 568 by 320, the panel covers "Start again", the postmaster's switch and "Follow". No ticket asks for these sizes, and the other 23 were fine.
