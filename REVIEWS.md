# Reviews

## 2027-01-09, at e050e02

I tried the built page in Chromium, by mouse, by keyboard and with an emulated touch screen. No real
phone was used. These went as they should:

- 360 plans over all nine crossings, beside a separate model of the rules: each log, fate, near miss,
  list of the stranded and count of stars. So did 54 hints, the slowest of which took 3.2 s.
- About 11,000 random keys, taps, drags and half-typed headings on crossing 7. No locked walker
  moved, and no lock went without cause.
- Odd headings and links, 300 Undos, full and forbidden storage, a save that's cut short or doubled,
  a hint when offline, and a frozen or cached tab beside another that changed the plan.

### Bugs

**1. After a heading is typed, a tap on another walker picks the wrong one, and the next drag
overwrites that heading.**

- Input: on a touch screen, open crossing 4 with nothing saved. Type 119 as Ada's heading, and don't
  press Enter. Tap Bo on the street. Then drag along the street, due east of Bo.
- Right: `119.walk-90.walk`, since the page says "Pick a walker, then drag on the street to aim."
  That's what happens after Enter, and a mouse picks Bo even without it.
- Seen: Ada is still picked after the tap. The drag turns her, and `130.walk-47.walk` is saved. Undo
  takes it back. Tapping Bo's heading field, or the sentence on Bo's card, does the same.
- In a test: `tab.type(heading_field("Ada"), "119")` and then `tab.tap(heading_field("Bo"))` leave
  `.name[aria-pressed=true]` as "1 Ada".

**2. Scrolling on a phone picks whoever's card is under the finger, so the next drag aims them.**

- Input: on a touch screen of 390 by 664, open crossing 7 with nothing saved. Scroll to the bottom,
  and tap Cy's Hurry. Scroll back to the street, with a swipe that starts on the sentence on Ada's
  card. Drag on the street, ending 3 m north of its middle.
- Right: Cy is still picked, and is the one who turns. A scroll isn't a choice of walker, and the
  cards fill much of the screen, so it's hard to get back to the street without touching one.
- Seen: the swipe picks Ada. The drag turns her from 306° to 319°, and that's saved. Cy stays at 323°.
  Undo takes it back.

**3. A damaged field name in a save loses stars or a plan, with no notice.**

- Input: set `progress` to `{"attempts":{"After You":{"plan":"10.walk","stxrs":3,"best":"70.walk"}}}`,
  and open crossing 1.
- Right: a notice names After You, as "If a save is damaged" in README.md says, and as it does for
  `"stars":4`. Limits excuses only a damaged title, and damage that comes while the page is open.
- Seen: the crossing has no stars, and there's no notice. The next change saves `"stars":0`. The old
  text is then under `progress.replaced`, and there's no `progress.unread`. In the same way, `"bxst"`
  loses the best plan, and `"pxan"` the latest.

### For the owner to decide

- **Should hints work round a lock?** They ignore locks, and "Unlock Ada first" takes the place of
  Show me. So someone who locks Ada to keep her aim may be told to change it. The ticket is silent.
- **Three limits that you've accepted can still lose work unannounced.** Two tabs that saved at the
  same instant lost a change in 20 tries of 20, even on different crossings. A damaged title lost its
  crossing's three stars, and nothing was set aside. Damage while the page was open got no notice.
- **README.md's example of circling doesn't circle.** At `?crossing=3&plan=303.amble`, Ms. Reyes
  zigzags, with 17 sidesteps to right and left in turn from 13.1 s to 15.0 s, and then stops. The
  example of an overlap is right.

## 2027-01-09, second review, at c6a508e

I looked where the first review didn't, in Chromium, by mouse, by keyboard and with an emulated touch
screen. No real phone was used. The code hasn't changed, so bugs 1 to 3 are still open, and the
numbers go on from there. These went as they should:

- What's drawn in the replays of 450 plans, over all nine crossings. Each of 2,749 lines in the logs
  went to its moment and joined the right two people. The 72 gaps had the length and time that their
  sentences gave, the stranded were just those drawn in the road, and each forecast matched the log.
- Keys while the help is open or the timeline has the focus, a double press on Next crossing, a drag
  that ends off the street, and leaving a replay as soon as the walker is home.
- Going Back with and without the browser's cache, input before a slow script has loaded, a change in
  another tab during a replay, damage twice over, and crossing 9 on a processor six times slower.

### Bugs

**4. When a group's hint goes, the controls below it jump, and a second press in the same place hits
another button.**

- Input: open `?crossing=7&plan=291.hurry-12.walk-323.walk`, and press Ada's Hint, which says that Ada
  and Bo must change together. Press Turn Cy left twice, without moving the pointer.
- Right: Cy is at 321°, at a walk. A turn is one degree, so that button is pressed many times in a
  row. The controls do stay put when a hint for one walker goes.
- Seen: the first press moves Cy's card up by 37 px, and the second lands on Hurry. Cy is saved at
  322° in a hurry. Undo takes it back. A second press of Turn Cy right lands on Lock.
- Worse, with Undo: win crossing 7 with `334.hurry-21.walk-320.walk`, and adjust the plan. Type 291,
  12 and 323 as the headings, each with Enter. Ask for Ada's hint, and press Undo twice in one place.
  That should give `291.hurry-21.walk-320.walk`, with two steps to redo. But the second press lands
  on **My best plan**, which is saved. Redo is disabled, so the step that was undone is gone for good.
- Both were seen by mouse at 1280 by 800, and by touch at 390 by 844. In a test,
  `tab.bounding_box("Turn Cy left")` differs before and after the first press.

**5. On a phone that's held sideways, the street doesn't fit, and a swipe to see the rest of it
changes the plan.**

- Input: on a touch screen of 667 by 375, open crossing 4 with nothing saved. Swipe up the middle of
  the screen, from 30 px above the bottom to 60 px below the top, to find Bo and Release.
- Right: "the whole street fits the window", as README.md says, and the last two tickets ask that the
  page fit a phone. Getting to Release shouldn't cost an aim.
- Seen: the street is 620 px high, and only its top 189 px show. The page doesn't scroll. Ada turns
  from 133° to 29°, and that's saved. With a link's plan on show, a swipe saves it over your own.
  Undo takes it back, but it's far below. Beside the street, only a strip of 23 px scrolls the page.
- At 844 by 390 the strips are wider, and the rest is the same. With Release in view, the top of the
  street isn't, so on crossing 1 at `70.walk` Ada walks off the screen on her way to the bookshop.

**6. A press on Cy can pick Ada, when the tip of Ada's arrow lies under Cy.**

- Input: open `?crossing=7&plan=228.walk-21.walk-320.walk`, and press 2 to pick Bo. Click or tap Cy's
  numbered hat, 0.15 m west and 0.15 m south of its middle. Then drag from the middle of the street
  to 3 m north of it.
- Right: Cy is picked, and turns. Cy is drawn on top there, and is what was pressed.
- Seen: Ada is picked. The drag turns her from 228° to 319°, and that's saved. Undo takes it back.
  It needs Ada to be aimed about at Cy, and a press on the very middle of the hat does pick Cy.

### For the owner to decide

- **Should Ctrl+Z in a heading field be the game's Undo?** It's the browser's, even after Enter. On
  crossing 1, type 70, Enter and Ctrl+Z. The field says 45, while the plan stays at 70°. Pressing Undo
  then ends at 70°, not 45°. Ctrl+Z in Bo's field can likewise take back a heading that was entered
  for Ada, which is saved once the focus leaves. Ctrl+Y outside a field changes only the field's text.
- **Should a notice cover Release on a phone?** At 390 by 664 on crossing 1, "This is the plan from
  your link. Release it to see how it goes." hides nearly all of that button for five seconds. The
  notice of a damaged save covers it too, and that one stays until it's dismissed.
