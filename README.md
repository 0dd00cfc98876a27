# Sounding the Delta

Feel your way through a muddy delta with a weighted line, and chart channels that appear and vanish
with the tide. There are five stilt villages to find, and one passage to the sea. Two of the
villages, and the sea, lie behind bars that open only near high water.

It's a web page written in Stet. Stet's pages are experimental, and this one has been tried only in
Chromium.

    stet run --watch    # serves it, and prints the address
    stet prove          # proves the claims
    stet test           # runs the tests, some of which need Chromium
    stet test --scripts # and those in test/, which drive the built page with Python and Chromium
    stet release        # writes the site to site/dist

## How to play

| To | Do this |
|-|-|
| Pole and steer | Hold the arrow keys, W, A, S and D, or the arrow buttons |
| Cast the line | Press Space, Q or E, or click the water. K keeps casting as you go |
| Steer by your chart | Click it |
| Go back through proven water | Press P or Passage, choose a goal or click your track, and Go. Escape cancels or stops |
| Look around your chart | Drag, pinch or scroll it, or Tab to it and use the arrows, + and − |
| See the chart at a later hour | Drag along the tide curve |
| Wait for the tide | Use the buttons above the curve |
| Name your chart, or find one by its name | Open Another delta |

The boat needs 36 inches of water, and the tide rises 48. The clock moves only when you act or wait:
a minute for each cell crossed, two for a cast, and fifteen for running aground. The ebb can strand
you until the next flood. A cast is refused, and takes no time, if its spot is over seven lengths off
or is beyond the edge of the paper. Keep sounding passes over such aims without a word.

Since Space casts, it's Enter that presses a button outside a dialog. On any keyboard, the keys steer
that are where an American one has W, A, S and D. Q, E, K and P go by their letter first, and then by
their American place. A phone can be held either way up. Sideways, the chart is beside the view, and
the tide and the places are further down.

When a click or tap closes a panel, a dialog or a notice, or takes its own button away, any press
within three quarters of a second and 40 pixels of it is the rest of a double click, and does nothing.
A click a second later always counts, and a button that stays, such as Cast ahead, takes both clicks.

There are 999 deltas, and the address names yours, so a friend can try the same one. The browser
keeps every chart until you tear it up, and the bare address returns to the one that you last opened.
You can download the whole chart as a picture at any time, and when you've found everything you can
compare it with the true bed.

Once any time has passed in a voyage, it reopens facing as you left it. Turning takes no time, and
neither stops nor turns the boat in another tab. The heading that's kept is that of the tab that last
turned or acted, whichever tab is the last to save.

## Names

In Another delta, Enter in "Name this chart", or Save name, names the chart and leaves the dialog
open. Text that wasn't saved is dropped. A name is whatever is typed, without the spaces at its ends,
up to 30 characters. Those are counted as a reader would, so a letter with its accents is one, and so
is an emoji. A longer name is refused with the reason, and an empty one removes the name, as does
tearing the chart up. Two charts may share a name. The dialog lists the named charts, lowest number
first, and choosing one opens it.

A chart may be named before anything is done in it, and the bare address then returns to it as to any
other. The name last given stands in every tab, whichever tab is the last to save. The field follows
another tab's naming until you type in it.

On the chart and in the download, the name is the title, under "Delta no. 7". A long one is set
smaller, so that it's whole and no wider than 16 boat lengths.

## Passages

A spot is *proven* for a tide, and any higher, if its figure plus that tide makes 36 inches, or if
the boat has entered it or floated in it on that tide, at any minute. A move counts at the minute it
begins, and the wash proves nothing. Each length of the boat's track is solid if both its spots are
proven for the tide that the chart shows, and broken if not. The download shows high water, so its
track is all solid. The key explains both, and gives each contour's depth by its color. The track is
left out for a digit's width before each lettered figure, where it would be read as a minus sign.

Passage stops the boat, and offers the start and each found place. While it's open, a click on the
chart chooses the spot of the track that's nearest to the spot clicked, and the first visited on a
tie. The plan is the course that arrives soonest by what's proven now, waiting wherever it must, and
of those the shortest. "At best" is its hour with no delay, and "at the latest" is the promise. If
the voyage changes before Go, the plan is dropped, and the goals stay on offer.

The boatman keeps to that course, and moves at the first minute that he may. Where he would wait two
minutes or more, and the next spot has no figure, he first casts at it, once. Keep sounding casts
nothing meanwhile. The ebb doesn't end a passage, but these do: Escape, Stop, a cast by hand, steering,
a click on the chart, a wait, opening a dialog or Passage, finding a new place, leaving the window,
another tab's acts, and a reload.

## Limits

- Only readings make the wash and the contours, and mud that you've seen doesn't count. So the wash
  can show deep water on a bank where the lead landed dry, the pilot may steer onto it, and a contour
  can run over the reeds.
- The keyboard has no cursor. It casts at four lengths and poles by hand. Only a pointer can cast
  nearer or further, give the pilot a goal, or choose a spot of the track for a passage.
- On some keyboards, a key's letter wins over its American place. On Colemak, the key in K's place is
  an E, and so it casts to the right.
- While a button's tip is showing, Escape only hides that, so stopping a passage takes another press.
- The chart keeps its zoom when a plan is made, so a long course runs off it until you zoom out.
- On the screen, the chart's edge, or a button or label that floats over it, can cut across a figure
  until the paper is moved.
- A contour beside a figure can look like a minus sign.
- A very wide name is set so small that on a phone it needs zooming to be read.
- A browser has no lock on its storage, so if two tabs save within a few milliseconds, one's latest
  acts or name can be lost. To keep that rare, a tab saves only when it's used or left.
- If two tabs sail one delta without hearing of each other, as when storage is full, the later one's
  acts are replayed from wherever the other left the boat. A passage's moves can then strike, as any can.
- A tab that has been open since before there were names doesn't know them. Until it's reloaded, it
  takes them for damage, and its next save removes every chart's name. The old text is kept under
  "voyages.unread", but the page can't restore it. One from before voyages had serial numbers gives
  the same false notice, and saves them without those, but keeps every act and name.

## The rules that it keeps

The rules are in site/src/rules. The proofs share three gaps:
- They cover code that runs to its end. That it doesn't crash or hang is only tested.
- They start from an *act*, which is a move, a cast at a given spot, or a wait. Which act a key or a
  click leads to is only tested.
- They stop at what's handed over to be painted, and rely on Stet's experimental model of a page. What
  appears on the screen or in the download is only tested.

**Each charted depth is the reading minus the tide at that moment, in whole inches.**
- Proved: every reading in the log has just that figure on the chart, and the chart has no other
  figures. Each is the true depth of the bed, whatever the hour it was taken at. A cast gives a
  reading exactly when it lands in water within seven boat lengths, and it's of the spot that was
  cast at. The tide follows the rule of twelfths at every minute, to the nearest inch.
- Proved: a throw at any column and row, on the paper or off it, is out of reach exactly when that's
  over seven lengths away. Otherwise it lands on that very spot, or is refused if the paper has none.
  Which column and row a click or a key aims at is only tested.
- Proved: the text that's lettered at a cell is that cell's figure, with its sign. Between the
  figures, the charted depth is a weighted mean of those nearby. Each color of the wash stands for
  the depths that the key says.
- Proved: each tag in the view gives a sounding's charted depth plus the tide as it is now.
- Only tested: that the figures and the tags stand on their spots, and that the wash follows the
  chart and the tide. Figures that would crowd each other aren't all lettered, but the log lists every one.

**No mark on the chart hides any part of a figure.** One that a name, a rumor's name, a hut, the buoy,
a red cross or the boat would touch is left out, even the newest, until zooming or the boat's moving
clears it. The rumor's ring, the pilot's dots, the track and a passage's course run under the figures.
The log, the wash and the contours use every reading.
- Proved: the figures are lettered after the marks, and the box round a lettered figure never touches
  the box round a mark.
- Only tested: that those boxes hold all the ink, that no figure cuts into another, and that a figure
  comes back. A script checks the pixels at many scales, and in the download.

**Contours are drawn only where nearby readings support them.** Here that means three different
spots sounded within four boat lengths. With one or two, the wash is pale, and with none it's blank.
- Proved: each end of each stroke belongs to two neighboring cells that both have that support, and
  whose charted depths are on either side of the contour's. Sounding a spot again adds no support.
- Proved: wherever four cells in a square have that support, a contour that passes between two of them
  has a stroke across the square. No stroke is left over from another voyage.
- Only tested: just where between the cells a contour passes, that it's inked, and the wash's paleness.

**Villages are placed only on channels that connect to the start at high tide.**
- Proved: every village, and the sea, has an unbroken route to the start that floats the boat at high
  water. Whatever has been done so far, a voyage can still be finished with the tide moving, and
  without running aground.
- Only tested, for all 999 deltas: that none of the six places is dropped for want of a route, that
  just three are still shut at 39 inches of tide, and that the rumors warn of just those. Each delta
  is also sailed to the end.

**Brown water hides the depth.** Some hints are meant. Bare mud shows, and the egrets and the line of
the shore tell of water up to 10 inches deep. The boat floats, strikes or is stranded until a stated
hour. A rumor warns of a bar, and a village's huts face its way in.
- Checked by the compiler: no code outside rules/ can read a delta's bed, and only game.stet can act
  on a voyage or a copy of one. So the view and the chart get the bed through rules/sight.stet. A
  function that's added to rules/ or game.stet could still give it away.
- Proved: to the view, all water over 10 inches deep is the same. The chart's reeds are sketched from
  just the ground within 12 lengths of the boat's track, as that looks at high water. Where Keep
  sounding casts doesn't depend on how deeply any unsounded ground is covered.
- Proved: the true bed is held back until everything is found, and the download never asks for it.
- Only tested: where the egrets stand.

**The pilot steers by the paper.** It's proved that when a course is laid, the chart shows enough
water in each of its cells, with no reeds, and no red cross from a tide as high. That he finds a
course, that it's unbroken, and that he stops short as the ebb shuts it are only tested.

**A passage never runs the boat aground, and unless it's stopped, it arrives no later than it promised.**
- Proved: water that's proven for a tide does float the boat on it, and no step of a passage strikes.
  The boatman chooses a move, a cast or a wait just when the rules above say. If he takes those steps
  to the end, with no other act between, he's at the goal by the promised hour.
- Only tested: that a spot is cast at only once, and that the page takes just those steps, shows the
  plan's hours, and drops the plan or ends the passage at any other act.
- Checked on every Go: that the plan was made for the boat's present spot and minute.

**At any hour there's a passage to the start, to each found place and to each spot of the track.**
- Proved: the search never comes back without a plan for any of those. The plan is a course through
  proven water, and no other arrives sooner, or as soon in fewer lengths. The goals on offer are just
  the start and the found places, and the track's spot for a click is the nearest, and the first on a tie.
- Only tested: that the search and the passage come to an end. With 3,500 figures, a plan from the
  sea takes about 10 ms.

**A plan and the drawn track tell nothing of the bed beyond the figures and where and when the boat
has floated.**
- Proved: a spot is proven exactly when a figure or the boat's floating proves it. A plan depends only
  on that, the boat's spot, the hour and the goal. A length of the track is solid exactly when both its
  spots are proven for the chart's tide.

**The track stops a digit's width before each lettered figure.** It's proved only that cutting a gap
out of a length leaves nothing in that gap. That the track is cut at all, before the right figures and
by no more than that, is only tested. A script checks the pixels at many scales, and in the download.

**The boat is never lost for good.** It's proved that the boat moves exactly when both its own cell
and the next have enough water, that a stranded boat floats within one tide, and that its way back to
the start is deep enough at high water.

**Each place is found once, and each act takes its time.** It's proved that a place is found exactly
when the boat first comes within three lengths of a village, or level with the sea's buoy, and keeps
that hour. It's also proved that the voyage is finished at the last of those hours, and that each act
moves the clock by just the minutes that are given above.

**A saved chart that can be read is lost only when it's torn up, and each act is saved once.**
- Proved: a voyage's record has every act, and reopening does each in order. Adding acts to a saved
  chart puts them at its end, once, and leaves every other chart as it was. Each voyage has a serial
  number, and a tab's save takes no act from one unless it tore up that very number, or the voyage
  is so old that it has none. A tearing up that takes acts changes the number. The page tears a chart
  up only after a yes to a question that names it.
- Only tested: that each new act reaches a save, just once, that a new voyage gets a new number, and
  that the charts come back from the saved text. So are two tabs, storage that's full, damaged text,
  and the time that a save takes.
- If a save fails, the page shows a notice and drops nothing. The tab holds on to what it couldn't
  save, and once there's room, its next act or leaving the page adds that to whatever other tabs have
  saved meanwhile. A tearing up that's saved late takes just the acts that were saved when it was
  done, and nothing from a voyage that has been started again since, however alike the two begin.
- A voyage that can't be read starts afresh, with a notice, and the others open as they were. Before
  that text is saved over, all of it is added to what's kept under "voyages.unread". When a save
  has no room, then or later, what's kept there is cut down to just what isn't among the saved charts.
  If even that won't fit, the save fails, and the damaged text stays where it is.

**A voyage reopens facing as it was left.** It's proved only that adding to a saved chart keeps the later
of the two headings. That each turn reaches a save, and comes back from it, is only tested.

**A chart's name comes back just as it was given, until it's changed or the chart is torn up.**
- Proved: a name is refused exactly when it has over 30 characters without the spaces at its ends, and
  is otherwise just that text. A name that's saved at once stands, even if the clock has been set back,
  and a tearing up that's saved at once leaves no name. A save never puts an older name over a newer
  one. The list has just the named charts, in order of number.
- Only tested: that a name is kept when it can't be saved at once, that it comes back from the saved
  text, that the page names the right chart, and that tabs follow each other.

**Naming takes no time, and changes nothing in the voyage.** The clock and the chart come from the acts
alone, and it's proved that saving just a name leaves every chart's acts as they were. That the page
does nothing else, and doesn't stop the boat in another tab, is only tested.

All the rest is only tested, including the steering, double clicks and what the page shows. Page
tests read back the log, the tide, the places, the layout on phones and sample pixels of both
canvases. Scripts read back the text of the figures and the tags, and find the borders, the title, the
track and three places in a download. One reads back a named chart's title, measures it, and lists 999
names. Another saves beside a damaged chart, with the browser's real storage nearly full. The sounds
haven't been listened to.

## The code

In site/src, lookout/ paints the view from the boat, paper/ paints the chart, and paint/ has what
they share. game.stet holds the voyage that's under way, saving.stet and store.stet keep it, and the
files beside them are the page.

A voyage is saved as the list of what was done, and is restored by replaying it. So a change to the
generator, the tide or the time that an act takes also changes voyages that people have saved, and a
test keeps a checksum of all the deltas. Two tabs in one delta share a voyage, and if one acts before
it has heard of the other's acts, its own are replayed after those. A name and a heading are saved
with their voyage, each with the time that it was last set.

Of Stet's parts, it uses the look, icons, dialogs, toasts, tooltips, shortcuts, the data table,
gestures, and zoomable's rules and buttons. It leaves these:
- The `Zoomable` view, since the arrows have to go on steering after a click on the chart, and that
  has to be redrawn at each scale to fit in more figures.
- Shortcuts for steering, since those keys are held and not just pressed.
- Toasts for readings, since those come twice a second, and are easier to follow in one line under the view.
- A dialog for the plan, since the chart has to take clicks while it's open.
- The combobox and list keys for the named charts, since those are plain buttons that Tab reaches, with
  the whole list on show, and the number's field is already a short way to any of them.
- The page's own dropping of a double press isn't enough alone, since it stops only the click, and the
  chart, the arrow buttons and the tide curve act on the press. double_clicks.stet drops that too.
- Panes, since on a phone the two sides are interleaved, and the chart has a zoom of its own.
