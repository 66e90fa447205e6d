# Vegetable Beds Through Summer

A garden planner in which each patch takes up some ground for some weeks, so one bed can be planted
several times without crowding it or repeating a family. It runs in the browser, with no server.

It's written in Stet, whose pages are experimental. It has only been tried in Chromium.

    stet run --watch    # serves the page, and prints its address
    stet test
    stet prove
    stet release        # writes the site to site/dist

## Using it

The page opens on an example garden. Play with that, or choose **Start my own garden**.

1. Enter your frost dates, and draw your beds.
2. Step back a year, and plant roughly what grew.
3. In this year, slide to a week, choose some seeds and drag across a bed. The panel edits the
   patch's spacing, rows and growing time, and its bar on the timeline slides to other dates.
4. Mend the stripes. Red is an overlap, and amber is a repeated family.
5. Click a dashed spell to see the crops that would fit in it.
6. **Seedlings & dates** has the counts and a month-by-month diary, ready to print.

The garden is kept in the browser, and the **Garden** menu saves it to a file. Help lists the keys.

## The rules

The proofs are about the functions in site/src/rules, for calls that return. That the page passes
them the right garden, and draws what they give, is only tested.

**Two patches conflict only if they share both ground and days.** A patch is in the ground from its
planting date through its last harvest.

- Proved: two patches conflict exactly when some square centimeter is in both on the same day. All
  of a patch's conflicts are found, and every conflict in the season's list is a real one.
- Tested: that the season's list has each conflicting pair exactly once.

**An offered crop always fits the free space, and matures before the frost date.**

- Proved: an offer lies inside its spell and inside one bed, and is at least as wide and deep as its
  spacing. It overlaps no patch of any year, isn't planted before its crop's earliest day, and
  matures before the season's autumn frost. It has no warning of any kind, and makes no other patch
  a repeat. Every spell that's called empty is empty.
- Tested: that the crops which fit are offered, that taking one leaves the season's list of warnings
  as it was, that no four bare weeks are missed among patches on a 20 cm grid, and that the season
  has the frost dates that were entered.

**Seedling counts equal the plants drawn, crop by crop.**

- Proved: the list of places that a patch is drawn from is as long as its count. A crop's total is
  the sum of its patches' counts, and each crop that has a patch is listed once. No two plants of a
  patch are closer than its spacing, and each is at least half a spacing from the edge.
- Tested: that the map draws a plant at each place, that the list has the right year's patches, and
  that the rows are filled as fully as they should be.

**A family shouldn't follow itself on the same ground,** in the same year or the next.

- Proved: a patch on ground where a relative was planted last year is always found to be a repeat
  or a conflict, and an offer never makes a repeat.
- Tested: what else counts as a repeat, such as a relative earlier in the same year, and what doesn't.

**Beds never overlap, and every patch is inside one.** This is proved of every garden, even one
that's read from a file.

**A year never gets the all-clear while the frost would kill something that's planted in it.** Frost
kills the seven tender crops: beans, tomatoes, peppers, zucchini, cucumbers, corn and basil. A patch
goes by the frosts of the year that it's planted, and its frost warnings show in that year.

| Warning | Crops | When |
|-|-|-|
| Too early | All | It's planted before its crop's earliest day, which is set by the spring frost. |
| Too late | All | Its first harvest is on or after the autumn frost. |
| Frost will cut short | The seven | Its first harvest is before the autumn frost, and its last is on or after it. |

While a harvest is cut short, its patch's panel has a button that ends it the day before the frost.
The page never shortens a patch unasked. That warning has no say in the day that a new patch is
planted on, or in the date in "Plant on … instead".

- Proved: a patch of the seven that's in the ground on or after its season's autumn frost has a
  frost warning in the season's list. A patch is found too late exactly as the table says, and cut
  short exactly when its crop is tender and its dates are as the table says. Ending such a harvest
  makes its last day the one before the frost, and changes nothing else in the patch.
- Tested: that no other crop is tender, what's too early, and that the season's list has no frost
  warning but those that were found.

**A date on the plan that has no year is in the year that's shown.** Any other has its year, as in
"Jun 13, 2028". This is only tested. In the planting list's diary, each month's heading gives the year.

Dragging, undo, saving and the diary's dates are only tested.

## Choices and limits

- Sizes are metric. Drags snap to 10 cm, and any size can be typed. A bed can be 15 m long, in a
  garden of 50 m each way.
- Both frosts fall in one calendar year, so it doesn't suit a summer that spans New Year. They're
  the same every year.
- A patch is counted in the year that it's planted, even if it stands into the next.
- An empty spell is pointed out if it's at least 20 cm each way, lasts four weeks, and has an offer.
  An offer fills the spell's ground, and its harvest may be cut to as little as a week to fit.
- A patch of more than 500 plants draws each as a dot.
- The figures for the 21 crops are usual ones for a temperate garden. They know about cold, but not
  about heat or short autumn days, so trust your seed packet over them.

## The code

In site/src, rules/ has the types and plain functions, state/ has the vars, and views/ and panels/
draw them. The styles are in site/styles.

It uses Stet's look, data_table, zoomable, undo, uploads, icons, dialog, toasts, tabs, menus,
tooltips and shortcuts. These parts were left:

- **panes,** since on a phone the same parts are put in another order in one scrolling column.
- **sortable,** since things are dragged to a place or a date, and not into an order.
- **combobox,** since all the crops fit in view as pictures.
- **range_slider,** since a patch's bar slides as a whole and keeps its length.
