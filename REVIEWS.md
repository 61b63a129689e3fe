# Reviews

## 2027-01-09, at 66247ae

Two bugs, both in the layout on a phone that's on its side. None was found in the world's rules, the books, sending, Undo or saving.

"Week 13" is the first valley, paused at its first dawn and skipped three times. The page was tried in Chromium only. A phone is a tab with `add_touch_screen()`, where the text and buttons are larger than with a mouse.

### Bugs

**1. On a phone on its side, the map shrinks to almost nothing, and a refusal can't be read.**
- Input: a phone at 812 by 325, which is an 812 by 375 screen less about 50 pixels for the browser's bar. At week 13, open Sutby's card, tap Agnes Cooper, send her to Harbury, and play.
- Right: a map that can be watched and painted, and a message that can be read. The ticket says that sending works on a phone, and that "the page names the peddler and says why". README.md says that a message does so too.
- Seen: the map is 19 pixels tall, and its zoom buttons are cut to slivers. Only the tops of the letters of the message's first line show, so nothing readable says that she didn't go or why. Scrolling the page doesn't make either taller.
- At the full 812 by 375, the map is 69 pixels tall, and at 844 by 340 about the same. At both, the message is cut off after "they don't remember being there, or". At 915 by 356 the map is 72 pixels tall, and the message is clipped too. At 844 by 390 it shows whole, over a map of 123 pixels.

**2. There, a card still cuts off the foot of its chart.**
- Input: a phone at 844 by 390. At week 13, open Harbury's card, and press "Rounds".
- Right: the whole chart, from week 2. The ticket asks for this at 1280 by 800, because "week 2 vanishes and the growth looks steeper than it was", and its other layout case is at this very size.
- Seen: just that. Week 2's column and its 24 are gone, as are all the weeks' numbers, and 137 stands about six times as tall as 73. The card's edge looks like the chart's baseline, so nothing suggests scrolling.
- With "Rounds" off, 12 of the 25 cards lose their weeks' numbers. At 812 by 375 those 12 also lose 10 pixels of every column, so Harbury's 24 looks like nearly nothing.

### For the owner to decide
README.md allows each of these, but they could hurt.
- **Most trips are refused.** At week 13, 91 of the 450 pairs of a peddler and a listed market can be made. 7 are too far, and 352 are unknown to the peddler, though 44 of those squares are within a day's walk. This is README.md's open question.
- **A visit that sold nothing isn't remembered.** At week 13, Emma Sparrow camped on Coldhurst's own square last Wednesday. A trip there is still refused, because "they don't remember being there".
- **A sent peddler can miss the fair.** At week 13, send Ralf Hare to Brambury. He walks six hours, stops two cells from the square and sells nothing, while the market makes 24 sales. The ticket says that any spot will do, but the viewer may conclude that a visit changes nothing.
- **Refusals pile up.** Eighteen of them hide nearly half the map while a card is open, and four messages hide most of it at 844 by 390. Each has to be dismissed by itself, and they outlast Undo and "New plain".
- **A save that can't be read is overwritten within seconds** by the first valley, with no copy kept. The page says that it couldn't be read, but a later build can't recover it.

### Tried, with nothing wrong
- Six plains for 60 weeks each, under random painting, flooded markets, cleared villages and random sending, with saves read back and the books checked along the way. 6,000 new plains.
- A plain packed with 88 villages and from 60 to 900 peddlers, for two years. Markets never ran out of names, and the largest save was 3 MB.
- Eight real saves, written at 11:00 on painted plains by the builds from before the books and before sending. Each opens, and ten weeks later has the same goods, places and markets as in its own build.
- Sending twice, calling off, Undo, "New plain" and back, a reload, and three tabs. After a skip, the page's plain equals the same one run outside the browser.
- Saves that are cut short, or edited to break a route, the clock, goods or a role. All are refused with a message.
- The "Send to" menu by keys while racing, random steps on the page, and every week 13 card in eight shapes of window.
- For 116 days, no peddler on a market's card was refused a trip there as unknown.
