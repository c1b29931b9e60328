# Fresh Dogs at Every Cabin

This is a game about a winter mail service in a snowy valley, drawn in the browser by WebGPU. Sleds cross from town to town without resting, because they get fresh dogs at every cabin. You draw the trails, build the relay cabins and give them teams, and a dispatcher decides who pulls what. Three of the seven towns have mail at the start. Your job is to reach the rest, and keep it all moving.

## Running it

    stet run      # serves the game at http://127.0.0.1:8080
    stet prove    # proves the claims
    stet test     # takes several minutes, since the page's tests draw in software

Open that address in a browser that has WebGPU, in a window of at least 390 by 780.

## A first game

This takes the mail to Kettle Creek. The places are pixels of a window of 1280 by 800, on a first visit.

1. Press P at once, to pause.
2. Drag from Ravensby at (672, 320) to the open snow at (885, 320). That builds a trail of 42 miles and a relay called Otter Slide, and opens the relay's card.
3. Press **Add 6 dogs** twice to give it two teams, and then Escape to put the card away.
4. Drag from Otter Slide at (885, 320) to Kettle Creek at (1083, 459), which is 47 miles. Press **Add 6 dogs** twice on that card too.
5. The ledger now shows 17 spare dogs and 4 of 7 towns served. The advice at the top reads "Drag from a cabin to draw a trail toward Coldfoot."
6. Press F to hurry. Within 45 seconds, mail has been delivered to Kettle Creek.

From there, follow the advice. If you'd rather just watch, switch on **Let the postmaster run things.**

| To | Do this |
|-|-|
| Draw a trail | Drag from a cabin. Let go on another to join them, or in the snow to build a relay. |
| Add, resize, hold or stand down a team, or close a cabin | Click the cabin. |
| Close a trail, or build a cabin on it | Click the trail. |
| Follow a sled | Click the sled. |
| Look around | Drag the snow, or use the arrows. |
| Zoom | Scroll, pinch, or press + or −. Press 0 to zoom all the way out. |
| Pause, hurry, race serum or get help | Press P, F, S or ?. |
| Play with no pointer | Tab to a cabin's name and press Enter. Its card lists its trails and sleds, and can start a trail. The arrows move the trail's end, Space makes a bend, Enter builds it and Escape gives up. |

## What is proved, and what is only tested

The brief's rules on rest, strength and swaps are proved, and so is the balance of dogs and mailbags. They hold whatever the dispatcher, the postmaster or the player asks for, since only the code in site/src/rules can change a team or a sled.

Under [The rules](#the-rules), each subject has a list headed **Proved** that says exactly what is. **Any rule outside those lists is at most tested.** That includes whether mail ever arrives, and nearly all that the page shows and does. [How the rest is tested](#how-the-rest-is-tested) has the details.

The proofs stop at these places:

- They say what happens when an order is given, and not that anyone gives it.
- Only two are about the page. None says that a button gives the order that was meant and no other, or that Add, Hold and Stand down act on just the cabin or team that was chosen.
- They take the paces, the strengths, the lengths of the rests, the price of a dog and a trail's measured miles as given.
- Most are about one `Service`, which holds all the teams and sleds in whole numbers, and wouldn't notice if the game replaced it with another. Only "Start again" and a refused save do that. The whole `World` is covered by the proofs on trails and cabins, rests, changes of size, and the counts of bags never going down.
- A save is judged by what it holds, and not by how it got there. So an edit that breaks no rule opens, such as one that wakes a sleeping team at full strength, or refreshes a team that was resized on the trail.
- A save that's edited, or is from before sizes could change, may not say that a team is coming home from a swap. On that one run only its strength limits "2 fewer dogs", which can then undo the swap's gain for the team or the serum.
- They say nothing of a call that panics. That the towns' cabins are built first and in order is checked at run time, when a world is made.

## The rules

### Trails and cabins

A trail is at most 70 miles' going. Ice is quick, woods are slower and hills are hard.

A new cabin divides every open trail through its yard, however they cross or fork. It's refused if half of such a trail would then run through another cabin's yard. A line that ends on one of its own cabin's trails only divides that trail with the new relay, and isn't built itself.

Something that's closed takes no new mail, and goes only once it's clear. A trail can't be reopened, and a cabin can be kept open only until it has gone.

**Proved**

- No trail is removed from under a team, and no cabin from under a team or a sled.
- A refused cabin leaves the map as it was.
- An order to build or close something doesn't itself change a team or a sled, except that closing a cabin may end holds.

### Teams

A team has 4, 6 or 8 dogs, and larger teams pull faster and farther. Every two bags that are delivered pay for another dog, up to 480.

A team works only the trails that start at its own home, which is what the brief's "within reach" means here. At the far end it has a breather, and then takes a load back or runs home light. The button that breaks a team up says "Stand down" in words.

**Proved**

- **No team sets out before its rest is complete.** Every run to a cabin ends in a rest, and nothing shortens it. A team leaves home only at full strength, and isn't broken up until it's home and rested. This is about teams, and not each dog: spare dogs always count as fresh, even those just taken from a tired team.
- **No team sets out on a leg that it hasn't the strength to finish.** Running uses up strength, and only rest or more dogs add to it. A team always has enough to finish its leg and get home light, even after a swap or a change of size, so none is ever stranded.
- A rested team that's strong enough is never refused a sled that it may take, unless it's held at home and the sled isn't serum.
- A team's leg is a real trail from its home, with that trail's length. A team that's away goes nowhere but home, by the trail that it came on.
- **The dogs balance.** Those in teams and those that are spare add up to the first 120 and those that the postage has bought. Posting or delivering mail changes no team.
- Teams that share a home have different names, and a team keeps its name.

### Changing a team's size

**2 more dogs** and **2 fewer dogs** change a team at once, wherever it is. The dogs come from the spare ones or go back to them without having to travel, and no bed is needed. The team keeps its row on the card, and forms up afresh even while paused.

A change of size is no rest. A team that's out gains or loses 150 strength with each dog, and one that's asleep wakes when it would have, at full strength.

**Proved**

- The team gains or loses just two dogs, and no dog is made or lost. No other team, no sled and no hold changes.
- It keeps its name, its place, its leg and any rest that it has left. It runs on at the pace of its new size, rounded up to a tick. If it's out, it stays exactly as tired as it was.
- A change is refused in just these cases, and then changes nothing:
  - The team is to stand down, or its cabin is closing.
  - It's for more dogs, and the team has 8 or under 2 are spare.
  - It's for fewer dogs, and the team has 4.
  - The smaller team wouldn't have the strength to finish its leg and get home.
  - The team is coming home from a swap, and the slower pace would use up all that the swap gained for it, or for the serum.

The button is disabled in those cases, and in the last two the card says why.

### Mail

A sled takes the cheapest open way to its town. A town stops writing to another while three of its sleds are on the way there.

If no team at a cabin could take a sled on, one runs out light from the next cabin to fetch it. An idle team doesn't otherwise help a busy neighbor.

**Proved**

- **The mailbags balance,** in total and sled by sled. Those waiting, on the trail and delivered add up to those posted, and the counts posted and delivered never go down.
- A sled is in one place at a time, keeps its bags and its address, and is only delivered at that town. It only gets to another cabin behind a team.
- No team takes on a sled that it has just brought in.

### Swaps

Two teams that meet swap sleds whenever that helps both, unless both are running light or serum is waiting for one of them. The dispatcher takes the first swap that helps, though one farther on might have been quicker still.

**Proved**

- **A swap never delays either team's return.** Each gets home sooner than it could have by finishing its leg, even with the shortest rest and no load back. No later change of size undoes that.
- A swap skips no ground. It's made only where two teams draw level. Each runs back the way it came, at the pace of its new load, and both sleds keep going the same way.
- It isn't refused if both teams have the strength and would gain, unless it wouldn't speed the serum that one of them has.

### Labels and advice

Mail arrives, or else a cabin's label says why not. It can wait for ever in three cases:

| The label reads | Because |
|-|-|
| "mail stranded" | It has no way to its town. |
| "mail stuck" | Every team at either end of its next trail is too small, or brought the sled in. |
| "mail waiting: teams on hold" | All the teams that could take it are held. |

Stuck mail isn't sent another way. It waits for a new or larger team, unless a visitor happens to have the strength for it. The advice asks for a new team, even where making one larger would do. For mail on hold, it names one team that could take it, at the mail's own cabin if there's one.

Once a sled has stood in one yard for 60 seconds, the label gives the count and the longest wait in whole minutes, unless it has another warning. The advice names the cabin with the longest wait, even one that's closing. Only a cabin with no teams, and the three cases above, come first. The advice asks only for what the player can do.

A sled's card says when the only ready team there brought it in, unless the sled is stranded, when no team would help. A town with no way to another reads "no mail yet" until a bag has reached it, and "cut off" after that.

### Serum runs

**Serum runs** lists six towns to race serum to from Port Ansel. Each has a time that's on time, one that's gold, and your best, which is marked gold, on time or late. The clock is the valley's, and a run is never cancelled. On the map, serum flies a red cross.

Serum counts as mail and follows the mail's routes, but it doesn't count toward the three sleds between two towns. It's offered first in every yard, and needn't wait for a gap behind another team. It's fetched as other mail is, but by the largest ready team, and no visitor that's too weak for it is waited for. While it stands in a yard, a team that's heading there along its next trail, and will have the strength for it, isn't swapped.

**Proved**

- The rules for other sleds hold of serum too. One is out at a time, and it stays serum until it's delivered.
- Send posts 6 bags at Port Ansel at once. It's refused just when serum is out or has no route, and then changes nothing.
- When the dispatcher sends teams out, it leaves no serum standing that a ready team there could take. Of the teams that it's offered to, the largest gets it, and on a tie a held one.
- A swap of the serum gets it to the next cabin sooner, and no change of size undoes that.
- Its time is rounded up to whole seconds, and a limit that's met exactly counts.

A swap of the serum is judged at the next cabin alone, though the team that brings it in can't take it on from there. A swap between other teams may still change which is ready for it first. If serum is out and there's also no route, Send gives the first reason.

### Holds

**Hold** a team on its cabin's card to keep it fresh for serum. It finishes its round first, and has a pink ring and flag on the map. A held team that's away may still bring ordinary mail home, even one that went to fetch serum and found it gone. Holds change no route, and other mail is fetched as if held teams weren't there.

A hold lasts until the team takes the serum, even in a swap, or is released or stood down, or its cabin is closed. A team that's held while it has the serum stays held.

The serum panel names the cabins on each way that have no held team ready, and each name opens that cabin's card. It counts only a cabin's own held teams, at home and rested, and not a visitor.

**Proved**

- A held team never leaves home for ordinary mail. It leaves only with the serum, or light for the cabin where the serum stands.
- Taking the serum ends its hold, and taking other mail doesn't.
- No team is held while it's to stand down or its cabin is closing.

### The postmaster

The postmaster gets the mail through and reaches the towns, even after a player has cut trails, closed cabins, left others in her way or filled the beds with small teams. She forms a team for stuck mail, and stands a small team down if she needs its bed or its dogs. She doesn't count held teams when she asks whether a cabin can spare one. She can still be stopped by a town that's wholly walled in, or if every dog is in a team that she thinks she needs.

**Proved**

- She posts nothing, so she sends no serum. She changes no hold and no team's size, and stands no held team down.

### Saving

The page opens on the valley as it was left, with its holds, its run and its best times. No time passes while it's shut. **Start again** gives just what a first visit does, so the valley is running and the postmaster is off.

An order is saved at once, and a running valley every two seconds. The save is in the browser's local storage, so a browser that's killed, and not just shut, may lose up to a minute of it. The tab that was opened last has the valley. An earlier one stays stopped until it's reloaded, even once the later one is shut.

A good save is never refused, and its valley has the same map and goes on tick for tick as it would have. Every load checks for a map that the player couldn't have built, too many teams at a cabin, mail that no town posted, serum that Send couldn't have packed, and a count or a best time that's out of range. No count may pass a million million, and there may be at most 10,000 trails, which play never nears. A save that fails a check is refused, and is replaced by the next one.

**Proved**

- A reloaded valley keeps the proved rules from then on, even if its save was edited, with the one exception for swaps that's given above.
- A save that isn't edited, if it opens, has the same teams, sleds, counts and clock as when it was made.

### Presses and keys

A tap or a click on the map opens the card of what's there, and never changes the valley, even if it's a double one. Cabins and sleds come before trails. Of the trails within 4 miles, it picks the nearest that's open, or else the nearest that's closed.

A press gives one order at most, which is that of the button that it began on. It gives none if that button has gone from under it by the time that it ends, or has turned into its opposite, as Release does into Hold.

The arrows, +, − and 0 move the map wherever the focus is. But an open dialog keeps them, and so does a card or the serum panel while it has the focus, and the arrows steer a trail that's being drawn by keys. With Ctrl, Alt or Meta, they're all left to the browser.

**Proved**

- The search for the trail under a pointer picks one just when any is within reach, and never a closed one while an open one is. That it's the nearest, how the distance is measured, and that a click opens that trail's card are only tested.
- Lifting a pointer from the map gives no order if extra/gestures takes it for a tap or a click. That the rest of a tap changes nothing, and presses no button, is only tested.

### Cards

The cards and the serum panel share one place. The panel gives way to a card, and comes back when that's put away. On a phone they sit above the ledger, so the pace buttons stay in reach.

A card's buttons work at the first press, however it was opened. A cabin's card that's opened from the map stays small, and gets its list of trails and sleds and "Draw a trail with the keys" when Tab is pressed.

The three Add buttons stay put and in sight as teams are formed. They're above the teams, or on a phone at the foot of the card, where the teams scroll behind them. A team's row may still grow when its status wraps.

### The picture

The afterglow fades, the aurora comes out, and the glow creeps back. Runner tracks pile up, fade after six minutes, and don't change a trail's pace. An open trail has a pale bank on each side, which it loses when it's closed.

The land is drawn 22 miles past the southern edge, to lie behind the ledger, and nothing can be built there. After "Show all" the panels hide no town, though a window that's much narrower or wider than 16 by 10 can't fit them all. No label shows below the ledger.

## How the rest is tested

- **The dispatcher** is watched on every tick of generated games of careless orders, with serum, holds and changes of size. It must miss no swap, put serum first, and send each load along its route and into nothing that's closing. Routes are compared with a search of every way, and checked to be up to date.
- **Examples** check the paces, strengths, rests, prices and miles, and when a team waits for a load, runs light, fetches a sled or stands down. They also check what the towns post, which holds an order ends, the limits and best times, and the cabins that the panel names.
- **Five games** of 15 minutes are compared with records from earlier versions, and two older saves are opened.
- **Labels and advice** are compared with a stopwatch, and with the sleds' cards. With teams placed at random round one relay, every sled that isn't warned of moves on within half an hour.
- **Saves** are reloaded after every order of generated games. That nothing in a save can crash the page is tested by changing each of its numbers in turn. Other tests cover when the page saves, a second tab, and storage that's full.
- **The page** is opened on a software GPU, and played by mouse, by touch and by keys alone, at a phone's size too. The tests play the first game above, read the ledger, the cards and the labels, and look in the picture for the land, the weather, the buildings, the teams and their marks. That a resized team has that many dogs is read from the stage, and not from the picture.

Some things have no test. A test's taps are too far apart to make a double tap, so that has only been tried by hand in Chromium. The colors of the words and the switch have only been looked at. The touch screen is Chromium's imitation, and the page hasn't been run on a real phone or GPU.

## The code

It's all in site/src. Start with rules/team.stet, and then world.stet, which has the claims that tie the teams to the map.

| Where | What's there |
|-|-|
| rules/ | Teams, sleds and the books, with their claims |
| land/ | The terrain, the towns, and the network of cabins and trails |
| office/ | Routes, the dispatcher, why mail is held up, the postmaster, and the serum runs |
| scene/ | Animation and shaders. There are no images, since each shape is cut from a quad |
| ui/ | The page's state (session, side, drawing and lens), what drives it (frames, pointer and keys), its views and its storage |
| world.stet, valley.stet, app.stet | The world by ticks, the same with its scenery in real time, and the page |
| helpers/ | What the tests share. worlds.tests sets up a world, tabs.tests opens, works and reads the page, and pictures.tests looks at it |

A module's tests are beside it. A helper moves to helpers/ once a second file needs it, unless it needs its module's private names. The page's tests are at the top, by subject:

| A test of | Goes in |
|-|-|
| What a card shows, or what its buttons do | cards.tests |
| The serum panel | racing.tests |
| Where a tap or a click lands | pressing.tests |
| The keys and the wheel | keys.tests |
| What overlaps what | layout.tests |
| Saves, and several tabs | reloading.tests |
| The picture, the ledger, or a whole game | app.tests |

The types that are saved are recorded in saved/, so run `stet accept` after changing one.

The page uses Stet's look, icons, dialog, toasts, tooltips and shortcuts, extra/gestures, extra/data_table for the serum runs, and extra/zoomable's buttons. It leaves out `Zoomable` itself, which scales markup, because the canvas has to be redrawn at each zoom and a drag from a cabin mustn't pan. A cabin's few teams aren't in a data table, since they're a list of two-line entries with no columns to head or sort. The save is kept with `Storage` and not `storage.slot`, which would share it between tabs.
