# Fresh Dogs at Every Cabin

A winter mail service in a snowy valley, drawn in the browser by WebGPU. Sleds of mail cross from town to town without resting, because they get fresh dogs at every cabin. Each team works only the trails that start at its own home. At the far end it has a breather, and then takes a load back or runs home light. Two teams that meet swap sleds if that gets both home sooner. Runner tracks pile up while the afterglow fades, the aurora comes out, and the glow creeps back.

Three of the seven towns have mail at the start. Reach the rest, and keep it all moving.

- **Drag from a cabin** to draw a trail. Let go on another to join them, or in the snow to build a relay. A line that ends on one of its own cabin's trails only divides that trail with the new relay, and isn't built itself. Ice is quick, woods are slower and hills are hard.
- **Click a cabin** to give it teams of 4, 6 or 8 dogs, to change a team's size, to hold one or stand it down, or to close it. Larger teams pull faster and farther. Every two bags delivered pay for another dog, up to 480.
- **Click a trail** to close it or build a cabin on it, and **click a sled** to follow it.
- Drag elsewhere to look around, and scroll or pinch to zoom. The arrows, + and − do the same. P pauses, F hurries, S opens the serum runs, and ? explains.
- **With no pointer,** Tab to a cabin's name and press Enter. Its card lists its trails and sleds, and can start a trail: the arrows move the end, Space makes a bend, Enter builds it and Escape gives up.
- To just watch, **let the postmaster run things.**

The valley is saved in the browser, so the page opens on it as it was left. No time passes while it's shut. **Start again** goes back to the first valley.

## What a press does

- **A tap or a click on the map** opens the card of what's there, and never changes the valley, even if it's a double one. Of the trails within 4 miles, it picks the nearest that's open, or else the nearest that's closed. Cabins and sleds come before trails.
- **A press gives one order at most,** which is that of the button that it began on. It gives none if that button has gone from under it by the time that it ends, or has turned into its opposite, as Release does into Hold.
- **A card's buttons work at the first press,** however it was opened. A cabin's card that's opened from the map stays small, and gets its list of trails and sleds and "Draw a trail with the keys" when Tab is pressed.
- **The three Add buttons stay put and in sight** as teams are formed. They're above the teams, or on a phone at the foot of the card, where the teams scroll behind them. A team's row may still grow when its status wraps.
- **The arrows, + and − move the map wherever the focus is,** and 0 zooms all the way out. But an open dialog keeps them, and so does a card or the serum panel while it has the focus. The arrows steer a trail that's being drawn by keys. With Ctrl, Alt or Meta, they're all left to the browser.

The page is made for windows of 390 by 780 and up.

## Changing a team's size

**2 more dogs** and **2 fewer dogs** step a team through 4, 6 and 8, at once, wherever it is. The dogs come from the spare ones or go back to them, and no bed is needed. The team keeps its name, its place on the card, its hold, its sled and any rest that it has left, and has the pace and reach of its new size. "More" is disabled at 8 or with under 2 spare dogs, "fewer" at 4, and both if the team is to stand down or its cabin is closing. The postmaster changes no team's size.

The ticket would let any team lose two dogs, but two of the brief's rules come first. So **"fewer" is also disabled** for a team that's out, and its card says why, just when:

- the smaller team wouldn't have the strength to finish its leg and get home, or
- it's coming home from a swap, and the slower pace would use up all that the swap gained for it, or for the serum.

## Serum runs

**Serum runs** (or S) lists six towns to race serum to from Port Ansel, each with a time that's on time, one that's gold, and your best, which is marked gold, on time or late. Serum is a sled of 6 bags, and one can be out at a time. It counts as mail and follows the mail's routes, but it doesn't count toward the limit of three sleds between two towns. It goes first in every yard, needn't wait for a gap, and gets the largest ready team that may take it, or on a tie a held one. It's swapped only if that also gets it to the next cabin sooner. Its clock is the valley's, rounded up to whole seconds, and it's never cancelled.

**Hold** a team on its cabin's card to keep it fresh. It finishes its round, and then leaves home only to take or fetch serum. The hold ends when it takes the serum, is released or is stood down, or when its cabin is closed. Holds change no route, so mail that only held teams could take reads "mail waiting: teams on hold". The postmaster sends no serum, and leaves held teams alone.

On the map, serum flies a red cross, and a held team has a pink ring and flag. The panel names the cabins on each way that have no held team ready, and each name opens that cabin's card. Holds, a run and best times are saved with the valley.

## Running it

    stet run      # serves it at http://127.0.0.1:8080, for a browser that has WebGPU
    stet prove    # proves the claims
    stet test     # takes a few minutes, since the page's tests draw in software

## The rules that it keeps

Teams and mail are kept in whole numbers in site/src/rules, and no other code can change them except through its methods. The dispatcher, the postmaster and the player can only ask. These are **proved**, whatever they ask for:

- **No team sets out before its rest is complete.** Every run to a cabin ends in a rest, and nothing shortens it. A team leaves home only at full strength, and isn't broken up until it's home and rested. This is about teams, and not each dog: spare dogs always count as fresh, even those just taken from a tired team.
- **No team sets out on a leg that it hasn't the strength to finish.** Running uses up strength, and only rest or more dogs add to it. A team always has enough to finish its leg and get home, even after a swap or a change of size. Nor is a rested team that's strong enough ever refused a sled that it may take, unless it's held at home and the sled isn't serum.
- **A team's leg is a real trail from its home,** with that trail's length. No trail is removed from under a team, and no cabin from under a team or a sled.
- **A trail swap never delays either team's return.** Each gets home sooner than it could have by finishing its leg, even with the shortest rest and no load back, and no later change of size undoes that. A different swap farther on might have been quicker still.
- **A swap skips no ground.** It's made only where two teams draw level. Each runs back the way it came, at the pace of its new load, and both sleds keep going the same way. It isn't refused if both teams have the strength and would gain, unless it wouldn't speed the serum that one of them has.
- **The dogs balance.** Those in teams and those that are spare add up to the first 120 and those that the postage has bought. Posting or delivering mail changes no team.
- **Changing a team's size makes no dog and loses none,** and changes no other team, no sled and no hold. The team gains or loses just two dogs. It keeps its name, its place, its leg and its rest, and runs on at its new pace. If it's out, it stays exactly as tired as it was. A change is refused just in the cases under "Changing a team's size", and then changes nothing.
- **The mailbags balance,** in total and sled by sled. Those waiting, on the trail and delivered add up to those posted. A sled is in one place at a time, keeps its bags and its address, and is only delivered at that town. It only gets to another cabin behind a team.
- **A swap of the serum gets it to the next cabin sooner,** and no change of size undoes that. The rules for other sleds hold of serum too. One is out at a time, and it stays serum until it's delivered. Send posts 6 bags at Port Ansel at once. It's refused just when serum is out or has no route, and then changes nothing.
- **When the dispatcher sends teams out, it leaves no serum standing that a ready team there could take.** Of the teams that it's offered to, the largest gets it, and on a tie a held one. That it's offered before other mail is only tested.
- **A held team never leaves home for ordinary mail.** It leaves only with the serum, or light for the cabin where the serum stands. Taking the serum ends its hold, and taking other mail doesn't. No team is held while it's to stand down or its cabin is closing. That a hold otherwise lasts until the player ends it is only tested.
- **The postmaster posts nothing, changes no hold and no team's size,** and stands no held team down.
- **Teams that share a home have different names,** and a team keeps its name.
- **A team that's away goes nowhere but home,** by the trail that it came on. No team takes on a sled that it has just brought in.
- **A reloaded valley keeps these rules from then on,** even if its save was edited, with one exception for swaps that's given below. A save that isn't edited, if it opens, has the same teams, sleds, counts and clock as when it was made.

Two things are **proved** of the page:

- **The search for the trail under a pointer never picks a closed one while an open one is within reach,** and it picks one just when any is within reach. That it's the nearest, how the distance is measured, and that a click opens that trail's card are only tested.
- **Lifting a pointer from the map gives no order if extra/gestures takes it for a tap or a click.** That the rest of a tap changes nothing, and presses no button, is only tested.

The proofs stop at these places:

- They say what happens when an order is given, and not that anyone gives it. So they don't say that mail ever moves.
- They don't cover the rest of the page, so they don't say that a press on a button gives the order that was meant, and no other. That Add, Hold and Stand down act on just the cabin or team that was chosen is only tested too.
- They take the paces, the strengths, the lengths of the rests, the price of a dog and a trail's measured miles as given. Tests check those against examples.
- Most are about one `Service`, which holds all the teams and sleds, and wouldn't notice if the game replaced it with another. Only "Start again" and a refused save do that. The rules on rests, the map and changes of size are proved of the whole `World`. So is this: the counts of bags posted and delivered never go down, and an order to build or close something doesn't itself change a team or a sled, except that closing a cabin may end holds.
- A save is judged by what it holds, and not by how it got there. So an edit that breaks no rule opens, such as one that wakes a sleeping team at full strength, or refreshes a team that was resized on the trail.
- A save that's edited, or is from before sizes could change, may not say that a team is coming home from a swap. On that one run, "2 fewer dogs" can then undo the swap's gain, for the team or the serum.
- They say nothing of a call that panics. That the towns' cabins are built first and in order is checked at run time, when a world is made.

These are **only tested:**

- That the dispatcher asks for every swap that would help, unless both teams are running light or serum is waiting for one, and sends each load along its route and into nothing that's closing. Generated sequences of careless orders check that on every tick.
- That serum is offered before other mail and without a gap, that a team comes to fetch it and isn't turned back, and that other mail is fetched as if held teams weren't there. The generated orders send serum, hold teams and resize them too. Which holds an order ends, the limits, the best times and the cabins that the panel names are checked by examples. Only the rounding of the clock and the comparison with a limit are proved.
- That a game with no serum and no holds goes as it did before them, and one in which no size is changed as it did before that. Five games of 15 minutes are compared with records made then, and two older saves are opened.
- That a route is the cheapest open way, which is compared with a search of every way, and that it's kept up to date.
- When a team waits for a load, runs light, goes to fetch a sled or stands down, and what the towns post.
- That mail arrives, or else a cabin's label says why not. It can wait for ever if it has no trail, which reads "mail stranded", or if no team at either end of its next trail can take it, which reads "mail stuck". A team can't if it's too small, or if it brought the sled in. It also waits if all that can are held, which reads "mail waiting: teams on hold". With teams placed at random round one relay, every other sled moves on within half an hour.
- That a wait of a minute in one yard shows on the cabin's label, and that the advice names the longest. Both are compared with a stopwatch.
- That a good save is never refused, and that its valley has the same map and goes on tick for tick as it would have. Generated games are reloaded after every order.
- That a save is refused if the player couldn't have built its map, or if it has too many teams at a cabin, mail that no town posted, serum that Send couldn't have packed, or a count or a best time that's out of range. These are checked on every load. That nothing else in a save can crash the page is tested by changing each of its numbers in turn.
- When the page saves, and what it does with a second tab or with storage that's full.
- That a new cabin divides every open trail through its yard, however they cross or fork. That a refused cabin leaves the map as it was is proved.
- That the postmaster gets the mail through and reaches the towns after a player has cut trails, closed cabins, left others in her way or filled the beds with small teams. She can still be stopped by a town that's wholly walled in, or if every dog is in a team that she thinks she needs.
- That the advice asks only for what the player can do.
- The rest of "What a press does". site/src/pressing.tests taps all over the map, and changes the page in the middle of a press. site/src/cards.tests presses cards that were opened in ten ways, and fills cabins by pressing one place. site/src/keys.tests tries the arrows at every stop of the Tab key. A test's taps are too far apart to make a double tap, so that has only been tried by hand in Chromium.
- What's shown. site/src/app.tests opens the page on a software GPU, and looks in the picture for the sky, snow, ice, woods, buildings, lamplight, smoke, dogs, mushers, sleds, tracks, signals and snowfall. It also works the controls, by pointer and by keys alone, and reads the ledger, the cards and the labels. site/src/layout.tests checks that the panels hide no town after "Show all", and that no label shows below the ledger. site/src/racing.tests works the holds and the serum runs, by keys alone at 390 by 780 too, and looks for their marks on the map. site/src/resizing.tests works the buttons for size, and site/src/layout.tests presses the pace buttons beside a card on a phone. That a resized team has that many dogs is read from the stage, and not from the picture. The colors of the words and the switch have only been looked at. The touch screen is Chromium's imitation, and the page hasn't been run on a real phone or GPU.

## Choices that the brief left open

- "Within reach of its own home" means one trail from it, of at most 70 miles' going.
- A team leaves home only if it could also get back light, so none is ever stranded.
- A swap is measured against finishing the leg with no swap. The dispatcher takes the first that helps, and doesn't look ahead for a better one.
- If no team at a cabin could take a sled on, one runs out light from the next cabin to fetch it. An idle team doesn't otherwise help a busy neighbor.
- Stuck mail isn't sent another way. It waits for a new team, unless a visitor happens to have the strength for it. The postmaster forms one, and stands a small team down if she needs its bed or its dogs.
- A cabin is refused if half of a trail that it divides would then run through another cabin's yard.
- Something that's closed takes no new mail, and goes only once it's clear. A trail can't be reopened, and a cabin can be kept open only until it has gone.
- Once a sled has stood in one yard for 60 seconds, the label gives the count and the longest wait in whole minutes, unless it has another warning. The advice names the cabin with the longest, even one that's closing. Only a cabin with no teams, and mail that's stuck, stranded or waiting on held teams, come first.
- A sled's card says when the only ready team there brought it in, unless the sled is stranded, when no team would help.
- A town with no way to another reads "no mail yet" until a bag has reached it, and "cut off" after that.
- An order is saved at once, and a running valley every two seconds. The save is in the browser's local storage, so a browser that's killed, and not just shut, may lose up to a minute of it.
- A save that's refused is replaced by the next one. No count in a save may pass a million million, and it may have at most 10,000 trails, which play never nears.
- The tab that was opened last has the valley. An earlier one stays stopped until it's reloaded, even once the later one is shut.
- "Start again" gives just what a first visit does, so the valley is running and the postmaster is off.
- The land is drawn 22 miles past the southern edge, to lie behind the ledger. Nothing can be built there. In a window that's much narrower or wider than 16 by 10, "Show all" can't fit every town.
- A team that takes the serum in a swap loses its hold too. One that's held while it has the serum stays held.
- Serum is fetched as other mail is, but by the largest ready team, and no visitor that's too weak for it is waited for.
- While serum stands in a yard, a team that's heading there along its next trail, and will have the strength for it, isn't swapped. Turning it back could delay the serum.
- A swap of the serum is judged at the next cabin alone, though the team that brings it in can't take it on from there. A swap between other teams may still change which is ready for it first.
- A held team that's away may still bring ordinary mail home, even one that went to fetch serum and found it gone.
- The panel counts only a cabin's own held teams, at home and rested, and not a visitor.
- The panel and the cards share one place. The panel gives way to a card, and comes back when that's put away.
- The advice on mail that waits on holds names one team that could take it, at its own cabin if there's one.
- If serum is out and there's also no route, Send gives the first reason.
- The postmaster doesn't count held teams when she asks whether a cabin can spare one.
- A change of size is no rest. A team that's out gains or loses 150 strength with each dog, so it's as tired as it was, and it runs the rest of its leg at its new pace, rounded up to a tick. One that's asleep wakes when it would have, at full strength.
- Dogs join or leave a team that's out without having to travel, and it forms up afresh at once, so that they can be counted while paused.
- The button that stands a team down says so, since a minus sign would read as fewer dogs.
- The advice on stuck mail still asks for a new team, though a larger one may do.
- A save from before sizes could change doesn't say which teams are coming home from a swap, so on that one run only their strength limits "fewer".
- On a phone, a card or the panel sits above the ledger, so the pace buttons stay in reach.
- An open trail has a pale bank on each side, which it loses when it's closed.
- Tracks fade after six minutes, and don't change a trail's pace.

## The code

It's all in site/src. Start with rules/team.stet, and then world.stet, which has the claims that tie the teams to the map.

| | |
|-|-|
| rules/ | Teams, sleds and the books, with their claims |
| land/ | The terrain, the towns, and the network of cabins and trails |
| office/ | Routes, the dispatcher, the postmaster, and the serum runs with their limits |
| scene/ | Animation and shaders. There are no images, since each shape is cut from a quad |
| ui/ | The camera, the pointer, the browser's storage, and the page's views |
| world.stet, valley.stet, app.stet | The world by ticks, the same with its scenery in real time, and the page |

The types that are saved are recorded in saved/, so run `stet accept` after changing one.

The page uses Stet's look, icons, dialog, toasts, tooltips and shortcuts, extra/gestures, extra/data_table for the serum runs, and extra/zoomable's buttons. It leaves out `Zoomable` itself, which scales markup, because the canvas has to be redrawn at each zoom and a drag from a cabin mustn't pan. A cabin's few teams aren't in a data table, since they're a list of two-line entries with no columns to head or sort. The save is kept with `Storage` and not `storage.slot`, which would share it between tabs.
