# Vegetable Beds Through Summer

This planner helps you grow several crops in one bed in a season. You draw your beds and fill them with
patches, and each patch takes up some ground for some weeks. The planner warns you of crowding, of frost
and of a family that follows itself. It offers crops for the *spells* in which ground is empty, and it
ends with your seedling counts and planting dates. It runs in the browser, with no server.

## Start it and plan a bed

With Stet installed, run `stet run --watch` in this folder, and open the address that it prints. The
page opens on an example garden. These steps use the year 2027, which the arrows at the top turn to, and
the frost dates that the page starts with, Apr 25 and Oct 15.

1. Choose **Start my own garden**, and then **Place one for me**. You get "Bed 1", of 240 × 120 cm.
2. Slide to the week of Mar 15. Choose **Spinach**, and then **Bed 1** under "Or fill a whole bed". The
   bed fills with 128 plants, whose last harvest is May 7.
3. Slide to the week of Apr 26, and fill the bed with **Beans** in the same way. Red stripes appear,
   with the warning "Beans and spinach overlap". Choose **Plant on May 8 instead**, and they go.
4. On the timeline, click the dashed bar after the beans. It's the empty spell of Jul 23 – Oct 14, and
   its panel lists the crops that fit. Choose **Kale, 18 plants**.
5. Open **Seedlings & dates**. You need 18 kale seedlings, and will start 128 spinach and 128 beans in
   the ground. The diary, which is ready to print, has these jobs:

| Date | Job |
|-|-|
| Mar 15 | Start spinach outdoors |
| May 8 | Start beans outdoors |
| Jun 18 | Sow kale indoors |
| Jul 23 | Plant out kale |

For your real garden, first enter your frost dates and any planting day, which show while nothing is
chosen. Then step back a year and plant roughly what grew, so that amber stripes can warn you of a
repeated family. Drag across the lawn with **Draw a bed**, or across a bed with some seeds, to draw any
size. A patch's panel edits its spacing, rows and growing time, and its bar on the timeline slides to
other dates.

**Add a crop** makes one of your own from one of the usual 21, with any figures that you've given that
one. With some seeds chosen, **Edit crop** changes them to match your packet, and **Remove crop** removes
one of yours. **Find a crop** picks seeds by part of their name. The **Garden** menu saves everything to
a file, opens one, or starts afresh, and **Help** lists the keys.

## What's proved and what's only tested

A rule that's proved holds for every garden and every crop that can be entered. The proofs are about
the functions in site/src/rules, for calls that return, and they take the table of the usual 21 crops as
given. That the page passes them the right garden, year, week, frosts and planting day, and draws what
they give, is only tested, on the example and on gardens drawn at random. The ranges of numbers that are
typed or loaded are checked at run time, and so is a tender crop's earliest week.

The first three rules are those of SPEC.md.

### Two patches conflict only if they share both ground and days

**Proved.** A patch is in the ground from its planting date through its last harvest, and two patches
conflict exactly when some square centimeter is in both on the same day. A year's warnings have the
conflict, under just one of the two, if they overlap during that year or either is planted in it. Every
warning in a year's list is a real one, and is either such a conflict or about a patch that's planted in
that year.

**Only tested.** No warning is listed twice, and the conflicts come first.

### An offered crop always fits the free space, and matures before the frost date

**Proved.** An offer lies inside its spell and inside one bed, and overlaps no patch of any year. It has
no warning of any kind, and makes no other patch a repeat. The same rules hold for every crop, even one
that stands the winter.

- It has its crop's own spacing and growing time, and is planted on the spell's first planting day
  that's warm enough, which for a tender crop is after the spring frost.
- It leaves at least a week for picking before the spell ends, and so before the autumn frost. A longer
  harvest may be cut to as little as a week to fit, and a shorter one is kept as it is.
- It takes the spell's largest rectangle that's at least its spacing each way and makes no repeat. Among
  equal areas, that's the one that starts furthest left, then the one nearest the top, then the widest.
- A spell offers each crop, once, for which it has the time and such a rectangle. The reason that's given
  for leaving out any other is true of that spell.
- Each spell is empty, is at least 20 cm each way, and lasts at least four weeks of the growing season.
  That runs from the earliest planting of any crop, within the year, until the autumn frost.
- No two spells overlap. Any other such room in a bed overlaps a spell that's longer, or else as long and
  no smaller. So free ground may be left out or split between spells, and **a crop that's offered nowhere
  may still fit.**

**Only tested.** A spell with no offer is hidden, even if that's only because waiting for the planting
day leaves no crop the time. Offers start from the slider's week, and taking one leaves the lists of
warnings as they were. An offer for part of a spell gives its size, and so does a spell's bar where that
fits.

### Seedling counts equal the plants drawn, crop by crop

**Proved.** The list of places that a patch is drawn from is as long as its count. A patch is counted
just in the year that it's planted, even if it stands into the next. Each crop that has a patch is listed
once, and its total is the sum of its patches' counts. No two plants of a patch are closer than its
spacing, and each is at least half a spacing from the edge. Each row is full, and there are as many rows
as fit, where staggered rows are 0.867 of a spacing apart, rounded up to a millimeter.

**Only tested.** The plants are evenly spaced and centered. The map draws one at each place, as a dot if
the patch has more than 500, and what it draws over a year's weeks adds up to the list.

### The diary has every planting date

**Proved.** Each patch is started outdoors on its planting date, or else is sown indoors its crop's
number of weeks before and then planted out. The diary of the year that it's planted has each such job
once, even a sowing in the year before. The jobs are in order of date, and there are no others.

**Only tested.** The jobs are grouped into months, whose headings give the year, and a table has each
patch. Elsewhere a date has its year, as in "Jun 13, 2028", just when that isn't the year that's shown.

### A family shouldn't follow itself on the same ground

**Proved.** Two crops are relatives exactly when they have one of the ten families in common, or are the
same crop with a family of its own. A patch repeats a relative exactly when they share ground, and the
relative is gone by the planting date but was in the ground in that year or the one before. A patch on
ground where a relative was planted last year is always found to be a repeat or a conflict. A repeat is
listed just in the later patch's year, so the earlier patch's year can still get the all-clear.

**Only tested.** The map stripes the ground that the two share.

### A year never gets the all-clear while the frost would kill something that's planted in it

**Proved.** Frost kills the tender crops, which are beans, tomatoes, peppers, zucchini, cucumbers, corn,
basil, and any of your own that you call tender. A patch goes by the frosts of the year that it's
planted, and that year's list has these warnings exactly as the table says. A tender patch always gets
one if it's planted on or before the spring frost, or is in the ground on or after the autumn one.

| Warning | Crops | When |
|-|-|-|
| Too early | All | It's planted before its crop's earliest day, which is set by the spring frost. |
| Too late | All but those that stand the winter | Its first harvest is on or after the autumn frost. |
| Frost will cut short | The tender ones | Its first harvest is before the autumn frost, and its last is on or after it. |

- "Plant on … instead" has the year's nearest planting day that's neither too early, too late nor in
  conflict, or the later of two. With none, it has no date. It takes no account of a repeat, or of a
  harvest that's cut short.
- "End the harvest" makes a cut-short harvest's last day the one before the frost, and changes nothing
  else.
- Every year's frosts have the months and days that were entered. February 29 is the 28th in a year
  without one, and is still the 29th in the next leap year.
- Entering one frost never changes the other, and is refused exactly when the spring frost wouldn't come
  first.

**Only tested.** A patch's panel has each of those two buttons just while it applies, and the page never
shortens a patch unasked. A harvest that would be cut short has no say in a new patch's date. Each
frost's field changes its own frost.

### With a planting day chosen, the dates that the page picks fall on it

**Proved.** A patch that's drawn, clicked or fills a bed is planted in the slider's week, and on the
planting day whenever that week has one. Only the year's first or last week can lack it. An offer and
"Plant on … instead" are always on it. A bar slides by whole weeks from whichever day it's on, and keeps
that day of the week even at the ends of its year.

**Only tested.** The day is "Any day" to begin with, and is the same in every year. A week that lacks it
picks a date as for "Any day". A bar stops at its year's last whole week, or with "Any day" on Jan 1 or
Dec 31. The day doesn't move the example's dates or those of the empty spells. A date that's typed can be
any day, and gets no warning for it.

### A garden has the usual 21 crops, and then up to 100 of your own

| A crop's | Rule |
|-|-|
| Name | It has 1 to 24 characters, with no space at either end. An accented letter or an emoji counts as one. No two crops share a name, ignoring case, though accents tell names apart. |
| Family | It's one of the ten, or a family of its own. |
| Five figures | They're a spacing of 3 to 200 cm, 7 to 365 days of growing, 1 to 365 of harvest, 0 to 16 weeks indoors, and an earliest planting up to 12 weeks before or after the spring frost. |
| Hardiness | It's tender, is hardy, or stands the winter. A tender crop's earliest planting is at least a week after the spring frost. |

**Proved.** The 21 come first, and only their five figures can be changed. Yours follow in the order that
they were added, with names that keep to the table. Only yours can be removed, and only while no patch of
any year has them. A change is refused exactly when it would break these rules, and then changes nothing.
Every patch has one of the garden's crops, as that is now. No change to a crop moves, removes or redates
a patch, or changes its own spacing, growing time, length of harvest, rows or number of plants.

**Only tested.** The form saves what was typed, or gives the reason for refusing it. A crop that can't be
removed names the years that its patches are planted in. The names, pictures, warnings and diary follow a
change to a crop at once, in every year. A name is cleaned up before it's checked:

- A crop's typed name loses its zero-width spaces (U+200B) and the spaces at its ends, and each run of
  spaces, no-break ones included, becomes one plain space. Other look-alikes aren't caught, such as a
  Cyrillic "а" for a Latin "a", or other invisible characters.
- A crop's name in a saved garden only loses the spaces at its ends, and stays so until it's retyped. A
  typed name that differs from it only in its spaces is refused.
- A bed's typed name only loses the spaces at its ends, and is ignored if it looks blank.

### A change touches only what it's about

**Proved.** Beds never overlap, and every patch is inside one. An edit to a bed or a patch is refused
exactly when it would break that, make a bed longer than 15 m, reach outside the garden's 50 m each way,
or give a patch an unknown crop. It then changes nothing.

- Removing or moving a bed takes just its own patches with it, and removing a patch removes no other.
  Adding or changing a bed or a patch keeps all the others, and no edit adds one unasked.
- The frosts, the planting day and the crops each change only by their own edit, or when the garden is
  replaced. Entering a frost or choosing a day changes no bed or patch.
- The only edit that a click or a tap makes is to add a bed or a patch, so it never moves anything.
  Whatever is drawn replaces nothing, and a new patch has its crop's figures.
- Dragging a patch on the map changes only its ground, and keeps it in a bed. Dragging its bar changes
  only its planting date, within its year.
- An arrow key moves a bed or a patch only the way that it points, and keeps its size.
- The garden has room for a bed wherever "Place one for me" puts it.

**Only tested.** A click or a drag takes effect just where it lands, and "Place one for me" finds a
place.

- An arrow goes as far as a drag of 10 cm would, and what can't go that far in a straight line stays put.
- On the map or a bar, a finger is a tap until it gets 10 pixels from where it landed, in a straight
  line. Then it's a drag, even if it comes back. A mouse or a pen drags after 5 pixels, across and down
  together.
- A pinch never changes the garden. A finger that lands while another is down, anywhere on the page,
  calls off any drag and puts back whatever was chosen before. No finger can then press the map or slide
  a bar until all have lifted. Two fingers on the lawn zoom the map, unless "Draw a bed" is chosen.
- What's typed is saved before a press on the map or a bar takes effect.
- Space chooses whatever Enter does on the map. Backspace and Delete remove nothing while a menu or a
  dialog is open.
- Adding, changing or removing a crop is one step for Undo, and so is choosing a planting day. Undo and
  Redo turn to the patch that they change.

### Labels and bars keep out of each other's way

**Proved.** "Show last year" lists just the patches that were in the ground on any day of last year. The
places for labels with a crop and a year, whether last year's or on amber stripes, never overlap. Each is
centered across its own ground and lies between its top and foot, and one only goes without a place if
another is in the way on each of its lines. No two bars in one lane of the timeline share a day.

**Only tested.** The map shows each week's patches, and the bars are drawn on their own days. A label's
year is that of its patch's planting. It takes the highest free line, and the labels that are drawn keep
apart on a wide screen and a phone. Amber ones pick first, then those of shallower patches, then the
earlier planted, and a patch that's both amber and last year's gets just the amber label. A patch that
has no free line, or is too small for its label, is drawn without it. In a large garden, zooming in makes
room.

### Your garden is kept

**Only tested.** The garden is kept in the browser with its frosts, planting day, crops and figures, and
two tabs share it. A saved file has all of that, and reads back as it was.

- Starting afresh, empty or from the example, keeps your frosts, planting day, crops and figures. Opening
  a file replaces them with the file's, and a file that breaks a rule for beds, patches or crops is
  turned down.
- The page asks before it removes a planted bed or replaces your beds, crops or figures, but not if only
  the frosts and the planting day would be lost. A yes is turned down if another tab has changed the
  garden meanwhile.
- A garden that was saved before there were crops to add opens with the usual 21, and one from before
  there was a planting day opens with "Any day".
- If the saved garden can't be read, the page says so and shows the example. For as long as the browser
  holds such a garden, the menu has **Save the unreadable garden**. That saves its text exactly as it was
  stored, and changes nothing. If there has been more than one, it gives the latest.

## Limits

- The figures for the 21 crops are usual ones for a temperate garden. They know about cold, but not about
  heat or short autumn days, so trust your seed packet over them.
- Both frosts fall in one calendar year, so the planner doesn't suit a summer that spans New Year.
- Sizes are metric. Drags snap to 10 cm, and any size can be typed.
- A date that's valid while half typed may be saved.
- "Start from" replaces the crop form's figures, even ones that you've typed.
- A swipe that starts on a patch drags it, and a pinch that starts in a bed need not zoom.
- A label's width is an estimate, so a name of very wide letters can spill out of it. This year's own
  labels aren't set apart from those with a year, and can cover one.
- Edits get slow with 100 or more patches in one bed.
- A browser that crashes can lose its last minute of changes.
- Stet's pages are experimental. This one has only been tried in Chromium, and its touches only by
  emulation.

## The code

`stet test` runs the tests, which need Chromium, and `stet prove` proves the claims. `stet release` does
both, and writes the site to site/dist. The styles are in site/styles, and the program is in site/src:

- **rules/** has the types and plain functions, with their claims. Every change to the `Garden` is an
  `Edit`. gestures.stet turns a drag into one, with new_beds.stet and new_patches.stet. warnings.stet
  finds what's wrong, and mending.stet mends it. spells.stet finds the empty spells, offers.stet fills
  them on the ground that clearing.stet finds, and both searches use cutting.stet. names.stet has the
  rules for names.
- **state/** has the vars. notebook.stet saves every change, and hand.stet has what's chosen.
  presses.stet says what happens when a pointer lands, step by step, and drag.stet follows it from there.
- **views/** and **panels/** draw them. views/map_labels.stet measures and draws the map's labels, and
  has rules/label_layout.stet set them apart.
- **The tests** are beside the files that they test, and app.tests follows the steps of "Start it and
  plan a bed". They share the helpers in rules/samples.tests, gardener.tests and pointers.tests.

The page uses Stet's look, data_table, zoomable, undo, uploads, icons, dialog, toasts, tabs, menus,
tooltips, combobox and shortcuts. It leaves out panes, since on a phone the same parts are put in another
order in one scrolling column. It leaves out sortable, since things are dragged to a place or a date and
not into an order, and range_slider, since a patch's bar slides as a whole and keeps its length.
