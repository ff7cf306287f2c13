# After You, Please

A puzzle at a scramble crossing. The shop doors lie behind planters and nobody walks in curves, so
the only way to get your walkers home is to aim them at other people, and let them politely step
aside. There are nine crossings, from one walker among three strangers to three among thirteen.

Drag on the street to aim a walker, choose their pace, and press **Release**. While you aim, a
dashed line runs to just past their first sidestep. Afterward you can go back and forth through the
replay, which lists who gave way to whom, and a loss says how near you came. Each walker has a hint
that starts from your plan, and you can lock one while you work on the others. The link button shares
a plan, and **?** at the top has the rules and the keys. Plans and stars are kept in your browser.

Each crossing saves your latest plan, which all your tabs show. Undo goes back through its changes,
whichever tab made them. A plan from a link replaces yours only if you change it.

It also keeps your best plan: the win with the most stars, then the fewest sidesteps by your walkers,
and on a tie the earlier one. A win counts when its stars are awarded, even with a link's plan, and
leaves your latest plan alone. **My best plan** makes it your latest, as one step that Undo takes
back. Stars from before best plans were kept stay as they are, with no best plan until the next win.

    stet run --watch    # serves it at http://127.0.0.1:8080
    stet test           # runs the tests, which need Node 22.15 or later, and Chromium
    stet prove          # proves the claims
    stet release        # writes the site to site/dist

It's written in Stet, whose pages are experimental. It has only been tried in Chromium.

## Windows and fingers

The whole street fits any window that's at least 320 px each way. In one that's wider than it's high,
from 560 px wide, the street is beside the cards, and stays in view while they scroll. From 667 by
375 up, a crossing opens there with Release in view too.

A drag on the street aims the walker whom you last picked. A tap or a click on a card picks its
walker. A swipe on the cards scrolls, and scrolling never changes who's picked, or a plan. A
heading that you've typed is entered before your next press on the street or a card counts.

Pressing a turn button, a pace button, Undo or Redo never moves it from under the pointer. So a card
keeps the room that a hint took, until you release or open another crossing.

## Locks

On a crossing with two or more walkers, each walker's card has a **Lock** button that toggles, and
like the card's other controls, it picks them. While you're planning, **L** toggles it for the picked
walker. A padlock shows on their card, and beside them on the street until you release.

A locked walker keeps their heading and pace, whatever you press, type or drag. Their heading field,
turn buttons and pace buttons are disabled. You can still pick them, but dragging or pressing an arrow
key to aim them changes nothing, and one brief notice says "Ada is locked." It goes after five seconds,
or sooner with the lock or at a release. Locking or unlocking during a drag first ends that drag,
keeping its aim.

Undo, Redo, **My best plan** and a change in another tab bring back a whole plan. They unlock each
walker whose aim they change, and no other. Nothing else overrides a lock. So a hint is the same
whoever is locked, but while its **Show me** would change a locked walker, "Unlock Ada first" takes
that button's place.

Locks belong to their tab. They aren't saved or put in links, and are no Undo step. Locking and
unlocking never change a plan, a star, a best plan or a hint. Locks last through a release, in which a
locked walker sidesteps like anyone else. Opening a crossing or reloading clears them.

## Hints

A plan's **result** is how many of your walkers get home, and then its stars. A walker's **Hint**
looks at the plan on show, and gives the first of these that applies:

1. The plan has three stars, and needs no hint.
2. Some of that walker's 1,080 aims give a better result, with the others left alone. Those with the
   very best result form runs of headings at one pace, which may cross north. The hint is the middle
   of the widest run, and of two middles the first going clockwise. Ties go to the smallest turn from
   the present heading, then the slower pace, then the lower heading. A run that goes right round
   has no ends, so any of its headings counts as its middle.
3. Another walker has a better aim. The hint names the one with the lowest number.
4. Some walkers must change together. They're the fewest whose aims from the crossing's known
   solution give a better result, and ties go to the lowest numbers.

A hint gives the pace and the 20° fan that holds each aim, and promises the result. **Show me** sets
all of its aims as one saved change, which one Undo takes back. Hints cost no stars, and asking for
one changes no plan, star, best plan or Undo step.

Only the last hint that you asked for is on show. One with a fan stays while you change just the
walkers that it aims, and goes for good when anyone else's aim changes. The others go at any change.
Releasing keeps a hint, and opening a crossing or reloading clears it. While it says "Looking…", any
change to the plan, releasing, opening a crossing or asking for another hint abandons the search.

## Near misses

For each of your walkers who isn't home, the outcome finds their nearest approach, at any tick, to
the edge of the mat of an open shop that's still empty when the light changes. Ties go to the earlier
tick, then to the shop's name. If it's 3 m or less, their line says so, rounded up to a tenth and to
at least 0.1 m. Pressing that sentence pauses the replay there, and draws the gap on the street in
place of the speech bubbles, until the replay moves again.

## If a save is damaged

An entry that can't be read costs only its own crossing, which starts afresh. If just the text of a
plan is garbled, or the name of a field, only that field is lost. Any field with an unknown name is
damage, and one that's simply absent, as in an old save, is not. As the page opens, a notice names
each such crossing, or says that the whole game starts afresh, and stays until it's dismissed. It
may name none if the damage is outside the entries, or ends one early with a stray brace. The next
save first sets the damaged text aside under `progress.unread`, and doesn't happen if there's no
room for that.

Entries are found by their crossings' titles, even if the text is no longer JSON. A saved best plan
that doesn't win isn't offered, and the next win replaces it.

## Limits

- **People who are hemmed in may zigzag or overlap.** Someone among people who have stopped can
  zigzag from side to side (`?crossing=3&plan=303.amble`, from 13 s), or walk into one of them
  (`?crossing=9&plan=180.amble-256.hurry-77.walk`, at 15.8 s). Both follow from the sidestep rule.
- **A hint can take seconds.** On crossing 9, ours took 1.4 s for one walker and 4 s for a group.
  The search runs in a worker. If the worker's script can't be fetched, as when you've gone offline,
  the hint is still given, but the page stands still until it's ready.
- **Two tabs that save within a few milliseconds may lose one change.**
- **A page from before best plans drops them when it saves,** so reload any tab that's that old.
- **A crossing whose saved title is itself changed or cut off starts afresh without being named.**
- **Damage that arrives while the page is open gets no notice.** It's still contained and set aside.
- **A press on a walker can pick another whose arrow's tip lies under them.**
- **In a heading field, Ctrl+Z is the browser's,** and changes only text until that's entered.
- **On a phone, a notice can cover a button until it goes or is dismissed.**

## Where the brief was silent

- **A door isn't reserved.** It takes whoever comes first, even a stranger. There are as many open
  shops as you have walkers, so a win puts exactly one in each.
- **A tie goes to the lower number,** both between collisions and at a door. Your walkers have the
  lowest numbers.
- **The crowd is fixed in how it sets out.** After that it sidesteps as your walkers do, and it can
  be stranded too.
- **Someone who has stopped stays put.** A planter, a taken door or the edge of the square stops a
  walker for good. Others still step round them.

## The rules

Time goes in ticks of a tenth of a second, and a replay runs a little faster than life. At each tick,
everyone who's walking looks one second ahead for anyone who's getting closer and would come within
1.3 m. If there is someone, they turn 45° away. Then they take a stride.

You earn a star for getting all your walkers home. With that, there's another if nobody is stranded,
and another if your walkers take no more sidesteps than par.

### Proved

These hold for every street, crowd and plan, unless the code stops with an error (a panic). They're
about the rules that the page calls on. The next section says where the page itself is only tested.

On the street:

- A walker responds to the earliest collision that they predict, and among equally early ones, to
  the lowest number. Nobody dodges a collision that isn't predicted. (`courtesy.stet`)
- A heading changes by 45° at each tick when a collision is predicted, and never otherwise. A pace
  never changes. (`scene.stet`, `run.stet`)
- Nobody steps toward the side on which the person they're dodging would pass, and two who meet dead
  on both step right. (`courtesy.stet`, `scene.stet`)
- A walker goes one stride a tick until a door, a planter or the edge is in the way. They're given
  that as the reason, and never move again. (`scene.stet`, `run.stet`)
- A stride is as long as its pace says, less up to 2 mm. None ends in a planter or outside the
  square. (`walker.stet`, `scene.stet`, with the shapes in `street.stet`)
- No door lets in two walkers, and a closed one lets in none. An open door turns someone away only
  for one who came earlier, or on the same tick with a lower number. (`scene.stet`)

In what's reported:

- A plan's run starts your walkers with its aims and the crowd with theirs, on that crossing's
  street, and lasts as long as its light. (`puzzle.stet`)
- The list of sidesteps has each one just once, with the right person and side, in order of time and
  then of number. (`run.stet`)
- The list of the stranded has just those who are in the road when the light changes, once each.
  Nobody who got home is in the road. (`run.stet`, `scene.stet`)
- The stars follow from how many of your walkers are home, who's stranded, and the sidesteps of all
  your walkers and no one else. (`puzzle.stet`)
- A walker's fate has the shop and the very tick at which they went in, or else what stopped them
  and who had the door. Working it out can't panic. (`fate.stet`)
- A trail has a corner at each sidestep, and the walker goes straight between them. A forecast names
  their first sidestep, and is that trail up to two seconds past it. (`route.stet`, `forecast.stet`)
- A walker has a near miss just if they aren't home and came within 3 m of the mat of an open shop
  that stayed empty. It's their nearest approach, with ties and rounding as above. (`miss.stet`)

In hints:

- A hint promises just the result that its aims give, which is better than that of the plan that was
  asked about. It changes nobody else's aim. (`hint.stet`, `score.stet`)
- A plan needs no hint just if it has three stars. Otherwise a walker who can do better alone gets
  an aim that none of their others beats. If they can't, the hint names the first who can. It's for
  a group only if nobody can, and then has the known solution's aims. (`hint.stet`)
- A hint stays through a release, and goes when you change a walker that it gives no aim for. That
  it stays while you try aims in its fan is only tested. (`round.stet`)
- **Show me** gives the promised result, whatever has changed since the hint was given. If it would
  change a locked walker, it changes nothing at all. (`round.stet`)
- A search's answer is dropped if you've since changed the plan, released it or asked about someone
  else. Asking changes no plan and saves nothing. (`round.stet`, `hint_state.stet`)

In locks:

- For as long as a walker is locked, their heading and pace don't change. Aiming them changes
  nothing, and aiming anyone else while planning gives just that walker that aim. (`round.stet`)
- A crossing opens with nobody locked. Toggling a lock flips just that one, and only while planning
  with two or more walkers. It leaves the plan, its stars and the hint as they were. (`round.stet`)
- Bringing back a whole plan, as Undo does, unlocks each walker whose aim it changes, and no other.
  Aiming, a hint and a release unlock nobody. (`round.stet`)
- Only the code for Undo, Redo, **My best plan**, another tab, a link and an interrupted drag can
  bring back a whole plan while a crossing stays open. (`app.stet`)

In what's kept:

- A plan can't change while it's released. It has no stars until then, and then just those that it
  earns. (`round.stet`)
- Recording stars leaves that crossing with the better of its old stars and the plan's, and changes
  no other's. Recording a plan changes no stars. (`progress.stet`)
- Whatever was saved, a plan counts as a win only if it gets everyone home when released, and the
  stars and sidesteps that are given for it are those that it earns. (`win.stet`)
- Recording a win makes its plan the best just if there was none, or it has more stars, or as many
  and fewer sidesteps. Otherwise the best stays. It changes no latest plan, and recording a latest
  plan changes no best. Neither touches another crossing's entry. (`progress.stet`)
- Once the saved text has been split into entries, what's kept of a crossing depends on its own
  entry alone. (`salvage.stet`)
- A plan's text, as it's saved or shared, reads back as that plan. (`plan_text.stet`)
- Only `saves.stet` writes to the browser's storage, and a plan is released only by the code that
  starts its replay. The compiler checks this for every handler. (`app.stet`)

### Where the proofs stop

- **At what's shown.** The lists, figures and lines above are proved to be worked out rightly. That
  the page shows the right ones, and words and draws them rightly, is only tested.
- **At the controls.** That each key, button and touch does its own job, to the walker you meant, is
  only tested. One that wrongly ran Undo, or opened the crossing afresh, could change a locked
  walker or clear the locks, and no proof would notice.
- **At the browser's storage.** Recording stars and plans is proved, but reading them from the
  browser and writing them back is only tested. Stars and best plans can still be lost if the
  storage is cleared or their own entry is damaged, and as Limits says.
- **At saved plans.** No claim says which plan is saved as the latest, or that it's kept through
  Undo, a link or another tab's changes, or what **My best plan** does. `saves.tests` and
  `best_plan.tests` try those in random orders.
- **At the page's side of a lock.** That locking saves nothing, so that saved stars and best plans
  stay, and is no Undo step, is only tested. So are that it ends a drag, that an interrupted drag
  unlocks nobody, that another tab has its own locks, and that **Show me** is offered just when no
  lock is in its way. `locks.tests` tries keys in random orders in two tabs.
- **At the choice among good hints.** That the aim is the middle of the widest run, that the group is
  the smallest, and how their ties go, are only tested, in `leeway.tests` and `hint.tests`.
- **At the end of the hints.** Following a fresh hint is proved to improve the result, so they can't
  go on for ever. That there's always a next one until three stars is only tested. It relies on each
  known solution earning three.
- **At damaged text.** Splitting it into entries, reading each one, telling that it's damaged, the
  notice and setting the text aside are only tested, in `salvage.tests` and `damage.tests`.
- **At the measurements.** The claims take their sizes from the code, such as the 1.3 m, the second
  of foresight and the width of a road or a mat. Only tests would notice if one changed.
- **At a panic.** That a plan has an aim for each walker is checked at run time, as are the indexes
  and sums that the compiler can't prove safe.

### Only tested

- That a stride points along its heading, for all 1,080 aims.
- The side that someone steps to when the other would pass on neither side, as when they're
  overtaken from straight behind.
- That two people on their own never bump. In a crowd they sometimes do.
- That each crossing can be won with three stars, and that no heading or pace gets a walker home
  alone. The test tries all 1,080 aims for each walker. Par is the count in a known solution, and
  may not be the least possible.
- That the plan on show is for the crossing that's picked.
- All that the page draws and does: aiming, where people are between ticks, the replay's clock, the
  moment at which a win is saved, a hint's words, fans and Undo step, the drawn gap, a lock's
  controls, padlocks and notice, undo and links. `playback.tests` reads back a busy crossing, and
  `game.tests` plays the page beside a plain model of plans, undo, stars and best plans. A hint with
  no worker was only tried by hand.
- All of "Windows and fingers", in Chromium with an emulated touch screen, and on no real phone.
  `layout.tests` tries 77 sizes of window, `picking.tests` taps and swipes each part of a card, and
  `steady.tests` looks for a button that moves.

## The code

It's all in site/src. The rules use whole millimeters, so a shared plan plays out the same anywhere.

| | |
|-|-|
| The rules | `geometry`, `street`, `walker`, `courtesy`, `scene`, `run`, `puzzle`, the nine `puzzles`, `round`, `win`, `progress`, `salvage` |
| Hints | `score`, `hint`, `leeway` |
| Worked out for the page | `route`, `forecast`, `fate`, `miss`, `pose`, `remarks`, `cast`, `wording`, `plan_text` |
| The page's state | `game`, `moves`, `drag`, `history`, `best_plan`, `other_tabs`, `replay`, `hint_state`, `saves`, `address`, `keys`, `lock_notice` |
| The picture | `board`, `scenery`, `signal`, `figure`, `aiming`, `playback`, `bubble`, `gap` |
| Round the picture | `app`, `layout`, `panel`, `planner`, `hint_line`, `legend`, `transport`, `outcome`, `log`, `badge`, `help` |

The page uses Stet's look, icons, dialog, toasts, tooltips, shortcuts and extra/undo. It leaves out
three parts that might have fitted:

- **extra/data_table,** since the replay's log is a list of sentences in time order, each of them a
  button, with nothing to sort or search.
- **widgets/tabs** for the row of crossings, since it takes the arrow keys, which aim a walker here.
- **extra/zoomable,** since a drag on the street aims a walker, and the whole street fits the window.
