# Sounding the Delta

In this game, you feel your way through a muddy delta with a weighted line. Brown water hides the
depth, so you cast the line to measure it, and your readings grow into a chart of channels that
appear and vanish with the tide.

You're trying to find five stilt villages, and the one way to the sea. Two of the villages, and the
sea, lie behind bars that open only near high water. When you've found all six, you can compare your
chart with the true bed.

## How to start it and play

The game is a web page written in Stet. Stet's pages are experimental, and this one has been tried
only in Chromium. In the project's folder, `stet run` serves it and prints its address.

### A first voyage

Open that address with `/?delta=1` on the end. The hour is "Day 1, 07:00". If you've sailed there
before, first choose Another delta, Start no. 1 again, and Tear it up.

1. Press Space to cast the line ahead. The page says
   "07:00 · 65 in on the line − 24 of tide = 41 on the chart".
2. Press Q to cast to the left. The page says
   "07:02 · 111 in on the line − 24 of tide = 87 on the chart".
3. Click the 87 on the chart. The page says "Steering by your chart.", and the boat is there at 07:10.
4. Press Passage, and choose The start. The page offers "The start: 6 lengths",
   "Day 1, 07:16 at best" and "Day 1, 07:16 at the latest".
5. Press Go. When the boat is back, the page says
   "The start: you've arrived. It's Day 1, 07:16, and the promise was Day 1, 07:16."

From there, follow the rumor of Saltpost to the north-east.

### The controls

| To | Do this |
|-|-|
| Pole and steer | Hold the arrow keys, W, A, S and D, or the arrow buttons. |
| Cast the line | Press Space, Q or E, or click the water. K turns on Keep sounding, which casts as you go. |
| Have the pilot steer by your chart | Click the chart. |
| Go back through proven water | Press P or Passage, choose a goal or click your track, and press Go. Escape cancels. |
| Look around your chart | Drag, pinch or scroll it, or Tab to it and use the arrows, + and −. |
| See the chart at a later hour | Drag along the tide curve. |
| Wait for the tide | Use the buttons above the curve. |
| Keep a picture of the whole chart | Press Download chart, at any time. |
| Change deltas, start again or name your chart | Open Another delta. |

Since Space casts, it's Enter that presses a button outside a dialog. On any keyboard, the keys that
steer are where an American one has W, A, S and D. Q, E, K and P go by their letter first, and then
by their American place. A phone can be held either way up. When it's sideways, the chart is beside
the view, and the tide and the places are further down.

When a click or tap closes a panel, a dialog or a notice, or takes its own button away, any press
within three quarters of a second and 40 pixels of it is the rest of a double click, and does
nothing. A click a second later always counts, and a button that stays, such as Cast ahead, takes
both clicks.

### The boat and the tide

The delta is a grid of *spots*, each a boat's length across. The boat needs 36 inches of water, and
the tide rises 48. The ebb can strand you until the next flood.

The clock moves only for an *act*, which is a move, a cast or a wait. A move to the next spot takes
a minute, a cast takes two, and running aground takes fifteen. Turning takes no time. A cast is
refused, and takes none, if its spot is over seven lengths off or beyond the edge of the paper. Keep
sounding passes over such aims without a word.

You find a village when you come within three lengths of it, and the sea when you come level with
its buoy. The delta gives a few hints. Bare mud shows, and the egrets and the line of the shore tell
of water up to 10 inches deep. A stranded boat is told when it will float, a rumor warns of a bar,
and a village's huts face its way in.

### The chart

A sounded spot gets a *figure*, which is its depth at low water. A *wash* of color fills in between.
It's blank where no spot has been sounded within four lengths, and pale where only one or two have.
Contours need three.

A spot is *proven* for a tide, and any higher, if its figure plus that tide makes 36 inches, or if
the boat has entered it or floated in it on that tide, at any minute. A move counts at the minute it
begins, and the wash proves nothing. Each length of the boat's track is solid if both its spots are
proven for the tide that the chart shows, and is broken if not. The download shows high water, so
its track is all solid. The key explains both, and gives each contour's depth by its color.

No mark hides any part of a figure. One that a name, a rumor's name, a hut, the buoy, a red cross or
the boat would touch is left out, even the newest, until zooming or the boat's moving clears it.
Figures that would crowd each other aren't all lettered either, but the log, the wash and the
contours use every reading. The rumor's ring, the pilot's dots, the track and a passage's course run
under the figures. The track stops a digit's width before each lettered figure, where it would look
like a minus.

### The pilot and passages

The pilot trusts the wash, so he can run aground. A *passage* keeps to proven water, so it never
does, and unless it's stopped, it arrives no later than it promised.

Passage offers the start and each found place as goals. While it's open, a click on the chart
chooses the spot of the track that's nearest to the spot clicked, and the first visited on a tie.
The plan is the course that arrives soonest by what's proven now, waiting wherever it must, and of
those the shortest. "At best" is its hour with no delay, and "at the latest" is the promise. If the
voyage changes before Go, the plan is dropped, and the goals stay on offer.

The boatman keeps to that course, and moves at the first minute that he may. Where he would wait two
minutes or more, and the next spot has no figure, he first casts at it, once. Keep sounding casts
nothing during a passage.

A wait, the pilot's course and a passage are each ended by steering, a click on the chart, a new
wait, opening a dialog or Passage, finding a new place, leaving the window, another tab's acts or a
reload. A cast by hand, even a refused one, ends only a wait or a passage, and Escape or Stop ends
only a passage. The ebb stops the pilot short, but doesn't end a passage.

### Names

In Another delta, Enter in "Name this chart", or Save name, names the chart and leaves the dialog
open. Text that wasn't saved is dropped. A name is whatever is typed, without the spaces at its
ends, up to 30 characters. Those are counted as a reader would, so a letter with its accents is one,
and so is an emoji. A longer name is refused with the reason, and an empty one removes the name. Two
charts may share a name. Naming takes no time, changes nothing in the voyage, and may come before
any act.

The dialog lists the named charts, lowest number first, and choosing one opens it. On the chart and
in the download, the name is the title, under "Delta no. 7". A long one is set smaller, so that it's
whole and no wider than 16 boat lengths.

### Saving

There are 999 deltas, and the address names yours, so a friend can try the same one. The bare
address returns to the chart that you last opened, if it has a name or any time has passed in it.
The browser keeps every chart until you tear it up, which takes its name too. Once time has passed,
a voyage reopens facing as you left it.

Two tabs in one delta share a voyage, and each act is saved once. If one tab acts before it has
heard of the other's acts, its own are replayed after those. The name and the heading that were set
last stand, whichever tab is the last to save, and both a turn and an act set the heading. A naming
or a turn doesn't stop or turn the boat in another tab. The field for the name follows another tab's
naming until you type in it.

If a save fails, the page shows a notice and drops nothing. Once there's room, the tab's next act,
or leaving the page, adds what it couldn't save to whatever other tabs have saved meanwhile. A
tearing up that's saved late takes just the acts that were saved when it was done, and nothing from
a voyage that has been started again since, however alike the two begin.

A voyage that can't be read starts afresh, with a notice, and the others open as they were. Before
that text is saved over, all of it is added to what's kept under "voyages.unread". When a save has
no room, then or later, what's kept there is cut down to just what isn't among the saved charts. If
even that won't fit, the save fails, and the damaged text stays where it is.

### Limits

- Only readings make the wash and the contours, and mud that you've seen doesn't count. So the wash
  can show deep water on a bank where the lead landed dry, the pilot may steer onto it, and a
  contour can run over the reeds.
- The keyboard has no cursor. It casts at four lengths and poles by hand. Only a pointer can cast
  nearer or further, give the pilot a goal, or choose a spot of the track for a passage.
- On Colemak, the key in K's place is an E, and so it casts to the right.
- While a button's tip is showing, Escape only hides that, so a passage needs another press.
- The chart keeps its zoom when a plan is made, so a long course runs off it until you zoom out.
- On the screen, the chart's edge, or a button or label that floats over it, can cut across a figure
  until the paper is moved.
- A contour beside a figure can look like a minus sign.
- A very wide name is set so small that on a phone it needs zooming to be read.
- A browser has no lock on its storage, so if two tabs save within a few milliseconds, one's latest
  acts or name can be lost. To keep that rare, a tab saves only when it's used or left.
- When two tabs haven't heard of each other, as when storage is full, the later one's acts are
  replayed from wherever the other left the boat. So its moves can strike, even those of a passage.
- Until it's reloaded, a tab that has an older version of the page takes newer saved fields for
  damage, gives a false notice, and drops them at its next save. One that knows no serial numbers
  still keeps every act and name. One that knows no names removes every chart's name, and though the
  old text is kept under "voyages.unread", the page can't restore it.

## What is proved, and what is only tested

### The three rules of SPEC.md

**Each charted depth equals the reading minus the tide at that moment, in whole inches.**
- It's proved that every reading in the log has just that figure on the chart, and that the chart
  has no others. Each is the true depth of the bed, whatever the hour it was taken at. The tide
  follows the rule of twelfths at every minute, to the nearest inch.
- It's proved that a throw at any column and row is refused just as given above, or else lands on
  that very spot. It then gives a reading of that spot, exactly when the spot is under water.
- It's proved that the text lettered at a spot is that spot's figure, with its sign, and that
  between the figures, the charted depth is a weighted mean of those nearby. Each color of the wash
  stands for the depths that the key says. Each tag in the view gives a sounding's charted depth
  plus the tide as it is now, or says "dry".
- It's only tested that the figures and the tags stand on their spots, and that the wash follows the
  chart and the tide.

**Contours are drawn only where nearby readings support them.**
- It's proved that each end of each stroke belongs to two neighboring spots that are *sure*, with
  three different spots sounded within four lengths of each, and whose charted depths are on either
  side of the contour's. Sounding a spot again adds no support.
- It's proved that wherever four spots in a square are sure, a contour that passes between two of
  them has a stroke across the square. No stroke is left over from another voyage.
- It's only tested where between the spots a contour passes, that it's inked, and how pale the wash
  is.

**Villages are placed only on channels that connect to the start at high tide.**
- It's proved that every village, and the sea, has an unbroken route to the start that floats the
  boat at high water. Whatever has been done so far, a voyage can still be finished with the tide
  moving, and without running aground.
- It's only tested, for all 999 deltas, that none of the six places is dropped for want of a route,
  that just three are still shut at 39 inches of tide, and that the rumors warn of just those. Each
  delta is also sailed to the end.

### What no proof covers

All the proofs, above and below, share three gaps.
- They cover code that runs to its end. That it doesn't crash or hang is only tested.
- They start from an act. Which act a key or a click leads to, and which spot it aims at, is only
  tested.
- They stop at what's handed over to be painted, and rely on Stet's experimental model of a page.
  What appears on the screen or in the download is only tested.

### The other rules

**The boat and the clock.** It's proved that the boat moves exactly when both its own spot and the
next have enough water, that a stranded boat floats within one tide, and that its way back to the
start is deep enough at high water. Each act takes just the minutes that are given above. Each place
is found once, exactly when the boat first comes near enough, and keeps that hour. The voyage is
finished at the last of those hours.

**The brown water.** The compiler checks that outside rules/, no code can read a delta's bed, and
only game.stet can act on a voyage or a copy of one. So the view and the chart get the bed through
rules/sight.stet, though a function that's added to rules/ or game.stet could still give it away.
It's proved that to the view, all water over 10 inches deep is the same. The chart's reeds are
sketched from just the ground within 12 lengths of the track, as that looks at high water. Where
Keep sounding casts doesn't depend on how deeply any unsounded ground is covered. The true bed is
held back until everything is found, and the download never asks for it. Where the egrets stand is
only tested.

**The figures and the track.** It's proved that the figures are lettered after the marks, and that
the box round a lettered figure never touches the box round a mark. It's also proved that a spot is
proven, and a length of the track is solid, exactly when the rules above say. Of the track's gaps,
it's proved only that cutting one out of a length leaves nothing in it. It's only tested that the
boxes hold all the ink, that no figure cuts into another, that a figure comes back, and that the
track is cut before the right figures and by no more than it should be.

**The pilot.** It's proved that when a course is laid, the chart shows enough water in each of its
spots, with no reeds, and no red cross from a tide as high. That he finds a course, that it's
unbroken, and that he stops short on the ebb are only tested.

**Passages.**
- It's proved that the goals, the track's spot for a click and the plan's course are those given
  above, and that at any hour the search never comes back without a plan for any of them. A plan
  depends only on the proven water, the boat's spot, the hour and the goal, and so tells nothing
  else of the bed.
- It's proved that proven water does float the boat, and that no step of a passage strikes. The
  boatman chooses a move, a cast or a wait just when the rules above say. If he takes those steps to
  the end, with no other act between, he's at the goal by the promised hour.
- It's checked on every Go that the plan was made for the boat's present spot and minute.
- It's only tested that the search and the passage come to an end, that a spot is cast at only once,
  and that the page takes just those steps, shows the plan's hours, and drops the plan or ends the
  passage when it should. With 3,500 figures, a plan takes about 10 ms.

**Names.** It's proved that a name is refused exactly when it's too long, and otherwise loses only
the spaces at its ends. The list has just the named charts, in order of number. That the page names
the right chart, and does nothing else, is only tested.

**Saving.**
- It's proved that a voyage's record has every act, and that reopening does each in order. Adding
  acts to a saved chart puts them at its end, once, and leaves every other chart as it was.
- It's proved that the page tears a chart up only after a yes to a question that names it. Each
  voyage has a serial number, and a tab's save takes no act from one unless it tore up that very
  number, or the voyage is so old that it has none. A tearing up that takes acts changes the number.
- It's proved that a save never puts an older name over a newer one, and that adding to a voyage
  keeps the later of the two headings. A name that's saved at once stands, even if the clock has
  been set back, and leaves every chart's acts as they were. A tearing up that's saved at once
  leaves no name.
- It's only tested that each act, turn and name reaches a save, an act just once, and comes back
  from the saved text, and that a new voyage gets a new number. So are two tabs, full storage,
  damaged text, and the time that a save takes.

All the rest is only tested, including the steering, double clicks and the first voyage above. The
sounds haven't been listened to.

## The code

    stet run --watch    # serves the page, and rebuilds it after each change
    stet prove          # proves the claims
    stet test           # runs the tests, some of which need Chromium
    stet test --scripts # runs those in test/ too, which also need Python
    stet release        # writes the site to site/dist

In site/src, rules/ has the rules and most of the claims. lookout/ paints the view from the boat,
paper/ paints the chart, and paint/ has what they share. The files beside those folders are the
page.

game.stet holds the voyage that's under way, and has the table of what interrupts it.
rules/helm.stet moves the boat under one guide at a time, which is the hand, the pilot or a passage.

A voyage is saved as the list of its acts, and is restored by replaying it. So a change to the
generator, the tide or the time that an act takes also changes saved voyages, and a test keeps a
checksum of all the deltas. In rules/, a *journal* is one saved voyage, with its acts as *codes*,
and its name and heading as *settings*, which carry their time. The *shelf* holds all the journals,
a *transcript* is its text, and the *backlog* is what a tab hasn't saved yet. Each has a file of
that name. saving.stet decides when to save, and store.stet writes to the storage.

The page tests read back the page's words, its layout on phones and sample pixels of both canvases.
Their shared helpers are in playing.tests and stored.tests, and first_voyage.tests plays the voyage
above. The scripts in test/ share chromium.py and voyages.py. They check the lettering and its
pixels at many scales and in the download, time a plan and a save, and fill the browser's real
storage.

Of Stet's parts, the page uses the look, icons, dialogs, toasts, tooltips, shortcuts, the data
table, gestures, and zoomable's rules and buttons. Some others don't fit.
- The chart isn't a `Zoomable`, since the arrows have to go on steering after a click on it, and
  it's redrawn at each scale to fit in more figures.
- Steering doesn't use shortcuts, since those keys are held.
- Readings aren't toasts, since they come twice a second.
- The plan isn't a dialog, since the chart has to take clicks while it's open.
- The named charts need no combobox or list keys, since they're all on show as plain buttons, and
  the number's field is a short way to any of them.
- Stet drops only the click of a double press, but the chart, the arrow buttons and the tide curve
  act on the press. So double_clicks.stet drops that too.
- Panes don't suit a phone, where the two sides are interleaved, and the chart has its own zoom.
