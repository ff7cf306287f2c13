# Reviews

## 2027-01-09, at e050e02

I tried the built page in Chromium, by mouse, by keyboard and with an emulated touch screen. No real
phone was used. These went as they should:

- 360 plans over all nine crossings, beside a separate model of the rules: each log, fate, near miss,
  list of the stranded and count of stars. So did 54 hints, the slowest of which took 3.2 s.
- About 11,000 random keys, taps, drags and half-typed headings on crossing 7. No locked walker
  moved, and no lock went without cause.
- Odd headings and links, 300 Undos, full and forbidden storage, a save that's cut short or doubled,
  a hint when offline, and a frozen or cached tab beside another that changed the plan.

### Bugs

**1. After a heading is typed, a tap on another walker picks the wrong one, and the next drag
overwrites that heading.**

- Input: on a touch screen, open crossing 4 with nothing saved. Type 119 as Ada's heading, and don't
  press Enter. Tap Bo on the street. Then drag along the street, due east of Bo.
- Right: `119.walk-90.walk`, since the page says "Pick a walker, then drag on the street to aim."
  That's what happens after Enter, and a mouse picks Bo even without it.
- Seen: Ada is still picked after the tap. The drag turns her, and `130.walk-47.walk` is saved. Undo
  takes it back. Tapping Bo's heading field, or the sentence on Bo's card, does the same.
- In a test: `tab.type(heading_field("Ada"), "119")` and then `tab.tap(heading_field("Bo"))` leave
  `.name[aria-pressed=true]` as "1 Ada".

**2. Scrolling on a phone picks whoever's card is under the finger, so the next drag aims them.**

- Input: on a touch screen of 390 by 664, open crossing 7 with nothing saved. Scroll to the bottom,
  and tap Cy's Hurry. Scroll back to the street, with a swipe that starts on the sentence on Ada's
  card. Drag on the street, ending 3 m north of its middle.
- Right: Cy is still picked, and is the one who turns. A scroll isn't a choice of walker, and the
  cards fill much of the screen, so it's hard to get back to the street without touching one.
- Seen: the swipe picks Ada. The drag turns her from 306° to 319°, and that's saved. Cy stays at 323°.
  Undo takes it back.

**3. A damaged field name in a save loses stars or a plan, with no notice.**

- Input: set `progress` to `{"attempts":{"After You":{"plan":"10.walk","stxrs":3,"best":"70.walk"}}}`,
  and open crossing 1.
- Right: a notice names After You, as "If a save is damaged" in README.md says, and as it does for
  `"stars":4`. Limits excuses only a damaged title, and damage that comes while the page is open.
- Seen: the crossing has no stars, and there's no notice. The next change saves `"stars":0`. The old
  text is then under `progress.replaced`, and there's no `progress.unread`. In the same way, `"bxst"`
  loses the best plan, and `"pxan"` the latest.

### For the owner to decide

- **Should hints work round a lock?** They ignore locks, and "Unlock Ada first" takes the place of
  Show me. So someone who locks Ada to keep her aim may be told to change it. The ticket is silent.
- **Three limits that you've accepted can still lose work unannounced.** Two tabs that saved at the
  same instant lost a change in 20 tries of 20, even on different crossings. A damaged title lost its
  crossing's three stars, and nothing was set aside. Damage while the page was open got no notice.
- **README.md's example of circling doesn't circle.** At `?crossing=3&plan=303.amble`, Ms. Reyes
  zigzags, with 17 sidesteps to right and left in turn from 13.1 s to 15.0 s, and then stops. The
  example of an overlap is right.
