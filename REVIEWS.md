# Reviews

## 2027-01-09, at 66247ae

Two bugs, both in the layout on a phone that's on its side. None was found in the world's rules, the books, sending, Undo or saving.

"Week 13" is the first valley, paused at its first dawn and skipped three times. The page was tried in Chromium only. A phone is a tab with `add_touch_screen()`, where the text and buttons are larger than with a mouse.

### Bugs

**1. On a phone on its side, the map shrinks to almost nothing, and a refusal can't be read.**
- Input: a phone at 812 by 325, which is an 812 by 375 screen less about 50 pixels for the browser's bar. At week 13, open Sutby's card, tap Agnes Cooper, send her to Harbury, and play.
- Right: a map that can be watched and painted, and a message that can be read. The ticket says that sending works on a phone, and that "the page names the peddler and says why". README.md says that a message does so too.
- Seen: the map is 19 pixels tall, and its zoom buttons are cut to slivers. Only the tops of the letters of the message's first line show, so nothing readable says that she didn't go or why. Scrolling the page doesn't make either taller.
- At the full 812 by 375, the map is 69 pixels tall, and at 844 by 340 about the same. At both, the message is cut off after "they don't remember being there, or". At 915 by 356 the map is 72 pixels tall, and the message is clipped too. At 844 by 390 it shows whole, over a map of 123 pixels.

**2. There, a card still cuts off the foot of its chart.**
- Input: a phone at 844 by 390. At week 13, open Harbury's card, and press "Rounds".
- Right: the whole chart, from week 2. The ticket asks for this at 1280 by 800, because "week 2 vanishes and the growth looks steeper than it was", and its other layout case is at this very size.
- Seen: just that. Week 2's column and its 24 are gone, as are all the weeks' numbers, and 137 stands about six times as tall as 73. The card's edge looks like the chart's baseline, so nothing suggests scrolling.
- With "Rounds" off, 12 of the 25 cards lose their weeks' numbers. At 812 by 375 those 12 also lose 10 pixels of every column, so Harbury's 24 looks like nearly nothing.

### For the owner to decide
README.md allows each of these, but they could hurt.
- **Most trips are refused.** At week 13, 91 of the 450 pairs of a peddler and a listed market can be made. 7 are too far, and 352 are unknown to the peddler, though 44 of those squares are within a day's walk. This is README.md's open question.
- **A visit that sold nothing isn't remembered.** At week 13, Emma Sparrow camped on Coldhurst's own square last Wednesday. A trip there is still refused, because "they don't remember being there".
- **A sent peddler can miss the fair.** At week 13, send Ralf Hare to Brambury. He walks six hours, stops two cells from the square and sells nothing, while the market makes 24 sales. The ticket says that any spot will do, but the viewer may conclude that a visit changes nothing.
- **Refusals pile up.** Eighteen of them hide nearly half the map while a card is open, and four messages hide most of it at 844 by 390. Each has to be dismissed by itself, and they outlast Undo and "New plain".
- **A save that can't be read is overwritten within seconds** by the first valley, with no copy kept. The page says that it couldn't be read, but a later build can't recover it.

### Tried, with nothing wrong
- Six plains for 60 weeks each, under random painting, flooded markets, cleared villages and random sending, with saves read back and the books checked along the way. 6,000 new plains.
- A plain packed with 88 villages and from 60 to 900 peddlers, for two years. Markets never ran out of names, and the largest save was 3 MB.
- Eight real saves, written at 11:00 on painted plains by the builds from before the books and before sending. Each opens, and ten weeks later has the same goods, places and markets as in its own build.
- Sending twice, calling off, Undo, "New plain" and back, a reload, and three tabs. After a skip, the page's plain equals the same one run outside the browser.
- Saves that are cut short, or edited to break a route, the clock, goods or a role. All are refused with a message.
- The "Send to" menu by keys while racing, random steps on the page, and every week 13 card in eight shapes of window.
- For 116 days, no peddler on a market's card was refused a trip there as unknown.

## 2027-01-09, a second review, at 90055de

Two more bugs, both on a phone that's on its side and at most 800 pixels wide, where the page scrolls and the panel is under the map. The first review's were in wider windows. None was found in the world's rules, the books, sending, Undo or saving.

The built site was driven in Chromium in real time, with an emulated touch screen whose swipes and flicks scroll the page. No real phone was tried. "Week 13" is as above.

### Bugs

**1. On a small phone on its side, the map fills the screen, and the page can't be scrolled past it.**
- Input: a phone at 667 by 375, or at 780 by 360. Open week 13, and flick up from just above the map to get to the tools: 96 pixels in 100, 130 or 200 ms.
- Right: the tools, the panel and the pace buttons can all be reached by scrolling. SPEC.md has the viewer paint, and the ticket says that sending works on a phone, which takes both the portrait and Play.
- Seen: the page comes to rest with nothing but map on the screen, and no button. Swipes and flicks then don't scroll it up or down, from the middle or from either edge. The map is 534 pixels tall in the first window, and 624 in the second.
- A slow swipe doesn't get there either. It stops after about 90 pixels, with the tools still more than 180 below the screen. Only a hard flick, of 70 ms or less, carries past the map.
- With Look, a tap on Harbury's label jumps to its card, but leaves Harbury itself off the screen. Slow swipes back toward Play then stop with the top of the map 188 or 293 pixels above the screen.

**2. There, messages are off the screen whenever the tools are on it, even the warning that nothing is being saved.**
- Input: a phone at 667 by 375, at week 13, scrolled so that the tools and the foot of the map show together (404 pixels down). Tap Ford, and then grass. Add a peddler, and tap Undo. Then fill the browser's storage, and add another peddler.
- Right: three messages that can be read. README.md says that a click that can't do its tool's work says why, that Undo says which week it went back to, and that "if the browser won't save, the page says so once".
- Seen: none of them shows. Each is put 284 pixels above the top of the screen, and times out there. The warning doesn't come again, and a reload loses the peddlers that were added since, with no word that the viewer could have seen.
- At 780 by 360 the ford's message is off the screen too. On an upright phone, at 390 by 664, a trip's refusal could be read.

### For the owner to decide
These could fairly be wanted, but could hurt.
- **A drag paints land that's out of sight.** At 1280 by 800 and week 13, zoom in once, and drag Clear from (940, 405) in the window to (1250, 405), over the panel. Osmere, which was never on the screen, is removed with its 11 farmers, and nothing says so. README.md has paint follow the pointer, and Undo is there for someone who notices.
- **A ford may lead nowhere.** On a blank plain at 1280 by 800, dig a river slowly from (400, 50) in the window to (600, 730), in 170 moves, and click Ford at (503, 400). Its stones stop in midstream, the banks aren't joined, and there's no message, though the hint says "Click on a river to make a crossing". That happened for 3 of 60 clicks along this stroke. Over 30 slow straight strokes it's true of 17% of the river's cells, and of none if each stroke is one quick move. On "Two banks, no ford" it's 3%.
- **A forgotten tab can wipe out a year of watching.** Paint at week 13, open a second tab, leave it playing in the background, and skip the first to week 69. Close the first, so that the second shows for five seconds, and close that. A later visit opens week 13, and week 69 is lost. README.md says "as it was last seen".
- **"New plain" doesn't ask first,** and after a reload the old plain can't be had back. README.md says that Undo doesn't outlast a reload.
- **A dead town stays listed for months.** At week 13, clear every village. All the markets but one leave the list within six weeks, and that one stays for 15.

### Tried, with nothing wrong
- 20 seeds of each settled landscape, for 26 weeks. Each had a fair within about four weeks and a town by week 8, every town's picture had its church, and no peddler was stuck at the end.
- The first valley for 20 years. It kept 14 to 23 markets, and each year's save read back and was under 0.5 MB.
- 1,500 seeds each of "Two banks, no ford", which never had a way across, and of the valley, where every village could be reached. No way round 120 rivers that were dug from edge to edge, at four speeds.
- The panel's advice of six villages and four peddlers, on 60 seeds. Each had a fair by week 15.
- Each of week 13's markets drowned in a lake, and a peddler in a clearing deep in the woods. Everyone got out, and nothing was sold in the water.
- Holding Enter on Undo or on "New plain", which acts once. Escape in the "Send to" menu, which leaves the portrait open.
- A drag that's let go outside the map, a pinch with River in hand, resizing while zoomed in, a click at double pixel density, dark mode, and a 52-week chart at week 69.
