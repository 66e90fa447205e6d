# Reviews

## 2027-01-08, after the planting day (a4b7cce)

One small bug was found, and no code was changed.

### What was tried

All of it was on the built page, in Chromium.

- 386 random gardens were compared with a separate model of the rules, with every planting day, frosts
  near the ends of the year, and years from 2000 to 2199. Their numbers of warnings, their seedling
  counts, a new patch's date in each, 1,038 offers and 998 checks of "Plant on … instead" all agreed.
- Double clicks, slowly typed dates, numbers out of range, drags that end off the map or the timeline,
  odd names for crops, far time zones, and printing, in dark mode and with 80 patches.
- Replacing a garden and getting it back by Undo, files that are cut short, doubled or empty, and a
  full storage.
- About 1,000 random clicks, taps, drags and keys in two tabs, with reloads. Nothing panicked.

### Bugs

**1. Changing the autumn frost can change a spring frost of February 29 for good.**

- Input: step to 2028, and enter Feb 29 as "Last spring frost". Step back to 2027, and change just
  "First autumn frost", to Nov 1. Step to 2028 again.
- Right answer: the spring frost is still Feb 29, and tomatoes say "Plant from Mar 14". README.md says
  that the frosts keep the month and day that were entered, and that February 29 becomes the 28th only
  in a year without one. That's what happens if the autumn frost is left alone.
- What it did: 2028's spring frost is Feb 28, and tomatoes say "Plant from Mar 13". It's saved that
  way, with no message.

### For the owner to decide

Each of these was seen, and looks deliberate or is allowed by README.md.

1. **Should a crop be offered across two spells that lie side by side?** In a bed of 100 × 100 cm, plant
   60 × 100 cm of spinach on Mar 14. The spells are 40 × 100 cm from Mar 14, and 60 × 100 cm from
   May 7, and both say "Not enough room" for zucchini. Yet the whole bed is empty from May 7, and
   zucchini that fills it on May 10 gets no warning.
2. **Should a year's diary have the sowing for next year's patches?** Onions that are planted out on
   Feb 5, 2028 are sown on Dec 11, 2027. That job is only in 2028's list, so someone who prints each
   list in its own year sees it too late.
3. **Should "Plant on … instead" avoid a repeat, or say that it makes one?** With radishes on May 10 and
   kale on the same ground on May 20, it moves the kale to Jun 14. The overlap then becomes "Kale after
   this year's radishes".
4. **Should a date that's refused leave the old one?** For a patch of May 10, 2027, type 03 and 15, wait
   a second, and type 2028. The year is refused, but the patch has already moved to Mar 15, 2027, and
   stays there. Without the wait, it stays on May 10.
5. **Should opening a file ask before it replaces just the frosts and the planting day?** With those
   entered but no beds yet, an older file put back Apr 25, Oct 15 and "Any day" without asking.
6. **Should a spell be hidden by the planting day?** This is README.md's first open question. The spell
   Sep 12 – Oct 14, 2027 shows with "Any day", and goes with Saturday.
7. **Should names that look the same be refused?** "Broad beans" can be added again with two spaces in
   the middle, and the seeds show both alike. A name of one zero-width space is accepted too.
8. **Is one large, crowded bed quick enough?** With patches of mixed sizes and dates scattered over one
   15 m bed, an edit took 0.4 s for 100 patches, 1.6 s for 200, and 3.2 s for 300.

## 2027-01-08, a second look (83c148e)

One new bug was found, and no code was changed. The February 29 bug above is still there.

### What was tried

All of it was on the built page, in Chromium. The touches were emulated, and not on a real phone.

- Two fingers, unsteady taps and scrolling on a screen of 390 × 800, and drawing on a zoomed map.
- 80 random gardens of one's own crops, through every week of their year, with square and staggered
  rows and patches that span New Year. Each patch showed in the right weeks, and none of the 94,025
  plants drawn was crowded. The counts and the diary agreed with the map, and no bar hid another.
- Double clicks on the side panel's buttons, keys inside fields and dialogs, dates that are invalid
  while half typed, sizes that are refused, and names and searches with accents or in other scripts.
- Six browser languages, blocked storage, files that are nested or have a byte order mark, sorting the
  table, and printing long names on A4.
- The most plants that nine 15 m beds hold, which is 2.25 million. A week's step took under a second.

### Bugs

**1. A pinch moves a patch or a bed, if the first finger lands on the lawn and the second in a bed.**

- Input: open the example on a touch screen, in the week Jul 26 – Aug 1. Put one finger on the lawn
  between the beds, and a second on the tomatoes. Pinch them together by about 40 pixels each, and
  lift them.
- Right answer: the map zooms or stays as it is, and the garden doesn't change. Nobody means a pinch as
  an edit. With both fingers on the lawn it zooms, and with the same two in the other order it changes
  nothing. A test in map.tests also says that a touch that's joined by a second finger changes nothing.
- What it did: it didn't zoom. The tomatoes moved 80 cm to the right, onto the peas and the kale, and
  that was saved. Undo is there until the next reload.
- With the second finger on the empty soil of "By the shed", spreading them moved that whole bed by 60
  and 30 cm. With lettuce seeds chosen, a pinch planted a new patch of 80 × 30 cm.

### For the owner to decide

Each of these was seen, and looks deliberate or is allowed by README.md.

1. **Should an unsteady tap on a bar change its date?** On a phone, tap the example's tomatoes on the
   timeline, and let the finger slip 6 pixels. The browser still counts that as a tap, but the planting
   moves from May 10 to May 17, with no message. A week is only 7 pixels wide there.
2. **Should a pinch that starts in a bed zoom the map?** It does nothing, and neither does any pinch
   while "Draw a bed" is chosen. A one-finger swipe that starts on a patch moves it, even if it was
   meant to scroll the page: one upward took the example's beans into the north bed.
3. **Should a year get the all-clear when its patch makes next year's a repeat?** With tomatoes planned
   for May 10, 2028, fill the same bed with peppers in May 2027. There are no amber stripes, and 2027
   says "No overlaps, repeats or frost risks". Only 2028 warns. Offers do keep off such ground.
4. **Should "Show last year" show a crop that stood into last year?** Garlic that's planted on
   Oct 20, 2025 and grows for 240 days is picked in June 2026. In 2027 the switch shows bare ground,
   but onions there get "Onions after last year's Garlic".
5. **Should "Start from" keep figures that were already typed?** In "Add a crop", type a growing time
   of 240, and then change "Start from", which is that form's only way to choose a picture. The growing
   time is replaced with no message, and Ctrl+Z doesn't bring it back.
