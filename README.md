# Vegetable Beds Through Summer

A garden planner in which each patch takes up some ground for some weeks, so one bed can be planted
several times without crowding it or repeating a family. It runs in the browser, with no server.

It's written in Stet, whose pages are experimental. It has only been tried in Chromium, and its touches
only by emulation.

    stet run --watch    # serves the page, and prints its address
    stet test
    stet prove
    stet release        # writes the site to site/dist

## Using it

The page opens on an example garden. Play with that, or choose **Start my own garden**.

1. Enter your frost dates and any planting day, and draw your beds.
2. Step back a year, and plant roughly what grew.
3. In this year, slide to a week, choose some seeds and drag across a bed. The panel edits the
   patch's spacing, rows and growing time, and its bar on the timeline slides to other dates.
4. Mend the stripes. Red is an overlap, and amber is a repeated family.
5. Click a dashed spell to see the crops that would fit in it.
6. **Seedlings & dates** has the counts and a month-by-month diary, ready to print.

**Add a crop**, beside the seeds, makes one of your own from one of the usual 21. With some seeds
chosen, **Edit crop** changes them to match your packet, and **Remove crop** removes one of yours.
**Find a crop** picks seeds by part of their name.

The garden is kept in the browser with your crops and figures, and the **Garden** menu saves it all to
a file. Starting afresh, empty or from the example, keeps your frost dates, planting day, crops and
figures. Opening a file replaces them with the file's, and asks first if you have any crops or figures
of your own. A garden that was saved before there were any opens with the usual 21, and one from before
there was a planting day opens with "Any day". Help lists the keys.

If the saved garden can't be read, the page says so and shows the example. For as long as the browser
holds such a garden, the menu has **Save the unreadable garden**. That saves its text, exactly as it
was stored, and changes nothing. If there has been more than one, it gives the latest. This is only
tested.

## The rules

The proofs are about the functions in site/src/rules, for calls that return. That the page passes
them the right garden, year and frosts, and draws what they give, is only tested, on the example and
on gardens drawn at random. The proofs hold for any crop that can be entered, and take the table of
the usual 21 as given. The ranges of numbers that are typed or loaded, such as a spacing, are checked
at run time, and so is a tender crop's earliest week.

**A garden has the usual 21 crops, and then up to 100 of your own,** in the order that they were added.
An entry that breaks one of these rules is refused with the reason, and a file that does is turned down.

| A crop's | Is |
|-|-|
| Name | 1 to 24 characters, once spaces at its ends are dropped. No two crops share one, ignoring case. |
| Family | One of the ten, or a family of its own, whose only relative is itself. |
| Five figures | A spacing of 3 to 200 cm, 7 to 365 days of growing, 1 to 365 of harvest, 0 to 16 weeks indoors, and an earliest planting up to 12 weeks before or after the spring frost. |
| Hardiness | Tender, hardy, or stands the winter. A tender crop's earliest planting is at least a week after the spring frost. |

Before a crop's typed name is checked and saved, its zero-width spaces (U+200B) are dropped, and each run
of spaces, no-break ones included, becomes one plain space. Other look-alikes aren't caught, such as a
Cyrillic "а" for a Latin "a", or other invisible characters. A garden that was saved with such spaces in
its names opens as it is. Those names stay until they're retyped, and a new one that differs from them
only in its spaces is refused. All of this is only tested.

Of the 21, only the five figures can be changed, and none can be removed. A crop of your own can be
removed while no patch of any year has it. Adding, changing or removing a crop is one step for Undo.

- Proved of every garden: it has the 21 first, with their own names, pictures, families and hardiness,
  and at most 100 more, whose names keep to the table. A change to a crop is refused exactly when it
  would break these rules, and then changes nothing. A new crop comes last, and no edit to a bed, a
  patch or the frosts changes the crops.
- Tested: that the form saves what was typed and gives the right reason, that a file is turned down,
  Undo, two tabs at once, and what a fresh start or a file does to your crops.

**Every patch has a crop that the garden knows, and no change to a crop moves, removes or redates a
patch, or changes its number of plants.** A patch keeps its own spacing, growing time and length of
harvest. Everything else follows its crop at once, in every year.

- Proved: each patch's crop is one of the garden's, as it is now. Changing or removing a crop leaves
  each patch with the same crop, ground, dates, figures, rows and number of plants.
- Tested: that the names, pictures, warnings and diary on the page follow.

**With a planting day chosen, every planting date that the page picks falls on it,** apart from the
example's, and a new patch's in a first or last week of the year that lacks that day. It's "Any day" to
begin with, and is the same in every year. A date that's typed can be any day, and gets no warning for it.

| With a day chosen | The date is |
|-|-|
| A patch that's drawn, clicked or fills a bed | That day of the slider's week. If the week lacks it, it's picked as for "Any day". |
| An offer | The first such day on or after its date for "Any day". It still needs a week for picking. |
| "Plant on … instead" | The year's nearest such day that would do, or the later of two. With none, there's no button. |
| A bar that's slid | A whole number of weeks from where it was, whichever day that is. |

At an end of its year, a bar stops at the last whole week. With "Any day" it stops on Jan 1 or Dec 31.

- Proved, with a day chosen: a new patch is on that day whenever its week has one, and only the year's
  first or last week can lack it. An offer and "Plant on … instead" are always on it, and are as the
  table says. A bar that's slid keeps the day of the week that it had, even at the ends of the year.
- Tested: which date a week that lacks the day gives, that the empty spells keep their dates, that a
  typed date is kept with no warning, and that the page passes on the day and the slider's week.

**Choosing a planting day changes no patch that's already drawn.** It's one step for Undo.

- Proved: choosing a day leaves every bed and patch, the frosts and the crops as they were, and no edit
  to any of those changes the day.
- Tested: Undo, two tabs at once, that the day outlasts a reload, a fresh start and a file, and that an
  older garden opens with "Any day".

**Two patches conflict only if they share both ground and days.** A patch is in the ground from its
planting date through its last harvest.

- Proved: two patches conflict exactly when some square centimeter is in both on the same day. A year's
  warnings have the conflict if the two overlap during that year, or either is planted in it. It's
  listed under just one of the two patches. Every warning in a year's list is a real one, and is either
  such a conflict or about a patch that's planted in that year.
- Tested: that the same warning isn't listed twice, and that conflicts come first.

**An offered crop always fits the free space, and matures before the frost date.** It takes the
spell's largest rectangle that's at least its spacing each way, and on which it neither repeats a
relative nor makes another patch a repeat. Among equal areas, that's the one that starts furthest
left, then the one nearest the top, then the widest. A crop is only left out for its family if there's
no such rectangle. The rules are the same for every crop, even one that stands the winter. Empty spells
start from the earliest planting of any crop, within the year.

- Proved of the frost: each year's frosts have the months and days that the garden has saved, and no
  edit to a bed or a patch changes them. February 29 becomes the 28th in a year without one.
- Proved of an offer: it has its crop's own spacing and growing time, and leaves at least a week for
  picking before the autumn frost. It lies inside its spell and inside one bed, and is at least as
  wide and deep as its spacing. It overlaps no patch of any year, and is planted on the spell's first
  planting day that's warm enough, which for a tender crop is after the spring frost. It has no warning
  of any kind, and makes no other patch a repeat. No rectangle that would do is larger, or wins the tie.
- Proved of the list of offers: it has each crop, once, for which that spell has the time and a
  rectangle that makes no repeat. The reason that's given for leaving out any other is true of that
  spell.
- Proved of the empty spells: each is empty, is at least 20 cm each way, and lasts at least four weeks
  of the growing season. No two overlap. Any other such room in a bed overlaps a spell that's longer,
  or else as long and no smaller, though the page hides that spell if it has no offer. So free ground
  may be left out, or split between two spells, and **a crop that's offered nowhere may still fit.**
- Tested: that taking an offer leaves the lists of warnings as they were, that a spell with no offer
  is hidden, that an offer for a part gives its size, and that the offers start from the slider's week.

**Changing one frost never changes the other, in any year.** A frost of February 29 shows as the 28th in
a year without one, and is still the 29th in the next leap year.

- Proved: entering a frost saves its month and day, and keeps the other's. It's refused exactly when the
  spring frost wouldn't come first.
- Tested: that each field changes its own frost, and that the dates outlast a reload.

**Seedling counts equal the plants drawn, crop by crop.**

- Proved: the list of places that a patch is drawn from is as long as its count. A year's patches are
  just those planted in it, a crop's total is the sum of its patches' counts, and each crop that has
  a patch is listed once. No two plants of a patch are closer than its spacing, and each is at least
  half a spacing from the edge. Each row is full, and there are as many rows as fit, where staggered
  rows are 0.867 of a spacing apart, rounded up to a millimeter.
- Tested: that the plants are evenly spaced and centered, that the map draws one at each place, and
  that what it draws over a year's weeks adds up to the list.

**The diary has every planting date.** A patch's jobs are all in the diary of the year that it's
planted, even a sowing in the year before.

- Proved: each patch is started outdoors on its planting date, or else is sown indoors its crop's
  number of weeks before, and planted out. Each such job is listed once, in order of date, and there
  are no others.
- Tested: their grouping into months, and the table of patches.

**A family shouldn't follow itself on the same ground,** in the same year or the next.

- Proved: a patch repeats a relative exactly when they share ground, and the relative is gone by the
  planting date, but was in the ground in that year or the one before. Each repeat is in the list of
  the later patch's year. A patch on ground where a relative was planted last year is always found to
  be a repeat or a conflict.
- Proved: two crops are relatives exactly when they have one of the ten families in common, or are
  the same crop with a family of its own.
- Tested: where the map draws its stripes.

**"Show last year" shows just the patches that were in the ground last year,** on any of its days. Each
is labeled with the year of its planting.

- Proved: the list that's drawn has exactly those patches.
- Tested: that the map draws that list, for the year before the one that's shown.

**Labels with a crop and a year don't cover one another,** whether they're last year's or on amber
stripes. Each takes the highest free line of its own patch's ground. Amber ones pick first, then those
of shallower patches, then the earlier planted, and a patch that's both gets just the amber label. If no
line is free, or the patch is too small for its label, the label is left off and the patch is still
drawn. In a large garden, zooming in makes more room.

- Proved, for any sizes of label: no two places overlap, each is centered across its own ground and
  between its top and foot, and one is only left off if another is in the way on each of its lines.
- Tested: that the labels which are drawn keep apart, on a wide screen and a phone. A label's width is
  an estimate, so a name of very wide letters can spill out of it. This year's own labels aren't set
  apart from these, and can cover one of last year's.

**Beds never overlap, and every patch is inside one.** This is proved of every garden. One that's
read from a file is checked as it's loaded, and is turned down if it breaks the rule.

**A change touches only what it's about.**

- Proved: removing a patch removes no other. Removing or moving a bed takes just its own patches with
  it. Adding or changing a bed or a patch keeps all the others, and no edit adds one unasked. An edit
  to a bed or a patch is refused exactly when beds would overlap, a bed would be too long or past the
  garden's edge, or a patch would be outside a bed or have an unknown crop. It then changes nothing.
- Proved of a click or a drag: a new bed or patch replaces no old one, and a new patch has its crop's
  figures and a date in the week that it's given. On the map, a drag changes only a patch's ground,
  and keeps it in a bed. On the timeline it changes only the planting date, within its year.
- Proved of an arrow key: it moves a bed or a patch only the way that it points, and keeps its size.
  How far is only tested. It's as far as a drag of 10 cm would take it, and what can't go that far in
  a straight line stays where it is.
- Proved: the garden has room for a bed wherever "Place one for me" puts it. That it finds such a
  place is only tested.
- Tested: that a click or a drag takes effect and just where it lands, two tabs at once, and that a
  saved garden reads back. Undo and Redo turn to the patch that they change. What's typed is saved
  before a press on the map or a bar takes effect. The page asks before it removes a planted bed or
  replaces your beds or crops, and a yes is turned down if another tab has changed the garden meanwhile.
  Backspace and Delete remove nothing while a menu or a dialog is open. Space chooses whatever Enter
  does on the map.

**A pinch never changes the garden.** A finger that lands while another is down, anywhere on the page,
calls off any drag, and nothing can be pressed on the map or slid on a bar until all have lifted.
Whatever was chosen before the pinch is chosen after it. Two fingers on the lawn zoom the map, unless
"Draw a bed" is chosen.

- Tested: fingers on the lawn, a patch, a handle, a bed, a spell, a bar and off the map, in either
  order, with a patch, a bed, the spade, seeds or nothing chosen.

**A tap never moves anything.** On the map or a bar, a finger that never gets 10 pixels from where it
landed, in a straight line, is a tap. Once it has gone that far it's a drag, even if it comes back. A
mouse or a pen drags after 5 pixels, across and down together.

- Proved: the only edit that a tap or a click makes is to add a new bed or patch.
- Tested: telling a tap from a drag, for slips in any direction.

**A year never gets the all-clear while the frost would kill something that's planted in it.** Frost
kills the tender crops: beans, tomatoes, peppers, zucchini, cucumbers, corn, basil, and any of your own
that you call tender. A patch goes by the frosts of the year that it's planted, and its frost warnings
show in that year.

| Warning | Crops | When |
|-|-|-|
| Too early | All | It's planted before its crop's earliest day, which is set by the spring frost. |
| Too late | All but those that stand the winter | Its first harvest is on or after the autumn frost. |
| Frost will cut short | The tender ones | Its first harvest is before the autumn frost, and its last is on or after it. |

While a harvest is cut short, its patch's panel has a button that ends it the day before the frost.
The page never shortens a patch unasked. That warning has no say in the day that a new patch is
planted on, or in the date in "Plant on … instead".

- Proved: a tender patch that's in the ground on or after its year's autumn frost has a frost warning
  in that year's list. The list has each of the three warnings exactly as the table says. Ending a
  harvest that's cut short makes its last day the one before the frost, and changes nothing else.
- Proved: "Plant on … instead" has the year's nearest planting day that's neither too early, too late
  nor in conflict, whenever there is one. On that day the patch may still repeat a family, or have its
  harvest cut short.
- Proved: a tender crop that's planted on or before the spring frost is listed as too early.
- Proved: just those seven of the 21 are tender.

**A date on the plan that has no year is in the year that's shown.** Any other has its year, as in
"Jun 13, 2028". This is only tested. In the planting list's diary, each month's heading gives the year.

**No bar on the timeline hides another.** It's proved that two bars in one lane share no day. Where
they're drawn, and which patches the map shows in each week, is only tested.

## Choices and limits

- Sizes are metric. Drags snap to 10 cm, and any size can be typed. A bed can be 15 m long, in a
  garden of 50 m each way.
- Both frosts fall in one calendar year, so it doesn't suit a summer that spans New Year. They're
  the same every year.
- A patch is counted in the year that it's planted, even if it stands into the next.
- An empty spell is pointed out if it's at least 20 cm each way, lasts four weeks, and has an offer.
  Its bar gives its size where that fits. An offer for only part of the ground gives its size. Its
  harvest may be cut to as little as a week to fit. A crop whose whole harvest is under a week still
  needs a week's room to be offered, and keeps its own shorter harvest.
- Free ground may be split between spells. A spell with no offer is hidden, even if that's only because
  waiting for the planting day leaves no crop the time.
- A sowing is in the diary of its patch's year, and a repeat is warned of only in the later patch's year.
  So a year can get the all-clear though one of its patches makes next year's a repeat.
- "Plant on … instead" keeps its date, even if that makes a repeat.
- A date that's valid while half typed may be saved.
- Opening a file doesn't ask if only the frosts and the planting day would be lost.
- A new crop starts from one of the 21 as your garden has it, with any figures that you gave it.
  "Start from" replaces the form's figures, even ones that you've typed.
- A swipe that starts on a patch drags it, and a pinch that starts in a bed need not zoom.
- Edits get slow with 100 or more patches in one bed.
- A name's characters are counted as they're seen, so an accented letter or an emoji is one. Accents
  tell two names apart.
- When a crop can't be removed, the years that are named are those that its patches are planted in.
- A browser that crashes can lose its last minute of changes.
- A patch of more than 500 plants draws each as a dot.
- The figures for the 21 crops are usual ones for a temperate garden. They know about cold, but not
  about heat or short autumn days, so trust your seed packet over them.

## The code

In site/src, rules/ has the types and plain functions, state/ has the vars, and views/ and panels/
draw them. The styles are in site/styles.

It uses Stet's look, data_table, zoomable, undo, uploads, icons, dialog, toasts, tabs, menus,
tooltips, combobox and shortcuts. These parts were left:

- **panes,** since on a phone the same parts are put in another order in one scrolling column.
- **sortable,** since things are dragged to a place or a date, and not into an order.
- **range_slider,** since a patch's bar slides as a whole and keeps its length.
