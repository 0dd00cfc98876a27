# Reviews

Each review describes the code at its own commit. README.md says what holds today.

## 2027-01-08, at 304e4ea, after names

I read the rules, the saving and the chart's painting, and drove the built page in Chromium with real
keys, clicks and taps. There are two bugs. One loses saved acts but is rare, and the other is slight.

These showed nothing wrong:
- Names with braces, quotes, markup, emoji, accents and Hebrew, at 30 and 31 characters, across reloads.
- Odd delta numbers and addresses, Back to an earlier page, blocked storage, and naming with it full.
- Keys behind dialogs, keys after the focused button has gone, and whether a double click could tear
  up a chart. Forty names on three phone screens, and the ticket's case 7 zoomed in.
- 58 random voyages, with 254 passages. Each arrived by its promise, in the planned lengths, without
  striking or casting at a spot twice. The log's newest page matched a tide worked out separately.
- 999 finished and named charts, and a voyage of 61,000 acts. Each opens in about a second.
- No water lies under the title or the compass rose in any of the 999 deltas.

### Bugs

**1. A tearing up that's saved late takes acts from a newer voyage.**
- Input: in tab A, in delta 1, press Space, so that one cast is saved. Open delta 1 in tab B. Fill the
  browser's storage. In A, start no. 1 again, which can't be saved. Make room. B still shows the old
  chart, so start no. 1 again there too, and press Space and then Q. B is saved at 07:04, with 41 and
  87. Leave A, by going to another address, and reload B.
- Right: 07:04, with both figures. They were saved after both tearings up, and README.md says that a
  saved chart is lost only when it's torn up, and that a late tearing up spares acts added since.
- Seen: 07:02, with one figure. The first cast is gone from the storage, and B shows no notice.
- It also happens when the old chart is one move north, and the new one is the voyage in
  test/finished.json, which I put in B's storage. That loses its first move, so all the rest is sailed
  from the wrong spot. All six places get other hours, and it ends at 11:32 on day 3, not 10:51.

**2. Near the paper's edge, a cast that's out of reach sounds another spot.**
- Input: open the voyage in test/finished.json, which ends at the sea, in a window of 1280 by 800.
  Click the water just under the horizon, at pixel (376, 262), some 70 lengths off.
- Right: "The line won't reach that far", and no time passes, as for the same click at the start.
  README.md says that a cast reaches seven lengths, and that its reading is of the spot cast at.
- Seen: two minutes pass, and 217 is charted at (73, 0), six lengths ahead. It's true of that spot.

### For the owner to decide

README.md gives all but the last two as limits. I saw each of them happen.

- **A tab from before names wipes every chart's name.** With the build of ad735c7 open in delta 1, I
  named deltas 3 and 12 in a new tab. One cast in the old tab removed both names. The new tab gave no
  notice, and nothing in the page gets them back from "voyages.unread". The old tab wrongly says that
  a delta starts afresh. This can hit anyone who has the game open across the release.
- **With storage full, two tabs in one delta spoil each other's voyage.** Each poled three north, and
  once there was room, the joined voyage had run aground, which neither had. And a chart that's torn
  up to make room doesn't stay blank: the other tab's unsaved acts come back, sailed from the start.
- **Two tabs that save at once lose acts, even in different deltas.** With twenty saves forced into
  the same millisecond, one delta kept 9 of its 20 casts. A person would seldom manage it.
- **The pilot steers onto mud where the lead has just landed dry.** In delta 1, cast at (57, 118), wait
  for low water, cast at (61, 118), and click that spot on the chart. The boat strikes.
- **Escape doesn't stop a passage while a button's tip is showing.** The boat sails on until a second press.
- **A contour can look like a minus sign,** as the track did. In the download of test/finished.json, a
  small loop runs up from the west to the 5 at (47, 91), and another to the 10 at (30, 82).
- **Thirty Ws in the title can't be read on a phone** at the first zoom, though they fit as asked.

## 2027-01-08, at ba0172b, a second look

The code is as it was for the review above, so its two bugs still stand. I looked where it didn't,
mostly at pointers, touch, held keys and the log, on the built page in Chromium. There's one new bug.

These showed nothing wrong:
- 5,800 random keys, clicks, taps, pinches and scrolls, in 83 sessions on five sizes of screen. None
  logged an error or left a control held, and each had the same hour, places and count of figures
  after a reload.
- Holding Enter on buttons, letting go of a key after the focused button has gone, letting go of a drag
  outside the chart, and pressing a zoom button that can go no further.
- Sorting a log of 462 readings, the last landfall and its dialog, and going Back to a page that the
  browser had kept alive while the voyage went on.
- Names typed by an input method, and with tabs, backslashes and invisible characters, across reloads.
- Fourteen screens from 320 by 200 to 2560 by 1440. No button is covered, with Passage open or shut.
- About 700 clicks for the pilot on the ebb, in water sounded at every spot, most of them with frames
  a quarter of a second apart. He never struck.
- Each of the 999 deltas has just one way over the coast's bar at high water.

### Bugs

**1. A double click on Go, Stop or Cancel sends the boat off somewhere else, and can run it aground.**
- Input: start afresh in delta 1, in a window of 1280 by 800. Press Space, Q and E, and pole two lengths
  north, to 07:08. Press Passage, and choose The start, which is promised for 07:10. Double-click Go,
  without moving the pointer.
- Right: the boat is at the start at 07:10, as after one click. The player asked only for a passage,
  which README.md says never runs the boat aground and arrives by its promise unless it's stopped. After
  Stop or Cancel, the boat should lie still. The view from the boat ignores such a second click.
- Seen: the passage ends at once, and the pilot takes the boat north, away from the start, as if the
  chart had been clicked. It strikes, and at 07:26 the page says "Aground!". Nothing can undo that.
- A double click on Stop or Cancel ends the same way, and so does a double tap on a phone of 390 by 844.
  On Go, I tried 80, 200 and 350 ms between the two. A phone that's held sideways isn't affected.
- At nine points along test/finished.json, a double click on Go lost the passage every time, and struck
  once. A double click on Close in How to play also sets the pilot going.

### For the owner to decide

README.md gives neither as a limit. I saw both happen.

- **Damage to a large store stops all saving, and tearing up can't make room.** With 999 finished charts,
  which take 3.9 million characters, I spoiled one character of no. 500. There's no room to copy the text
  to "voyages.unread", so a cast in delta 1 wasn't saved, and nor was tearing that chart up. The page
  does say that it couldn't save, but offers no way out.
- **On some keyboards, a key in the American place does something else,** though README.md says that
  those work on any. The letter wins: on Colemak, the key in K's place casts to the right, and on Bépo,
  the one in E's place opens Passage. I sent those keys' events, and had no such keyboard.
