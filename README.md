# After You, Please

This is a puzzle game about good manners at a scramble crossing, where the traffic stops and people
walk from every corner at once. You have to get your walkers home, each into an open shop. The doors
lie behind planters and nobody walks in curves, so the only way there is to aim your walkers at other
people, and let them politely step aside. There are nine crossings, from one walker among three
strangers to three among thirteen.

## Starting it

The game is a web page written in Stet, whose pages are experimental. It has only been tried in
Chromium. Run these commands in this folder, with Node 22.15 or later.

    stet run --watch    # serves the game at http://127.0.0.1:8080
    stet test           # runs the tests, which also need Chromium
    stet prove          # proves the claims
    stet release        # writes the site to site/dist

## Playing it

1. Choose a crossing by its number. The game opens on the first one that has no star, or on
   crossing 1 if they all have one.
2. Drag on the street to aim a walker, or type a heading on their card, in degrees clockwise from
   north. Choose their pace there too. A dashed line forecasts their way to just past their first
   sidestep.
3. Press **Release**, and watch. You can go back and forth through the replay, which lists who gave
   way to whom, and a loss says how near you came.
4. Press **Adjust the plan** to try again. Each walker has a hint that starts from your plan, and you
   can lock one walker while you work on the others.

The link button shares a plan, and **?** at the top has the rules and the keys.

For example, open crossing 1, type 70 as Ada's heading, leave her pace at **Walk**, and press
**Release**. She steps left for Mr. Okafor at 5.5 s, and reaches the bookshop at 14.8 s, which earns
three stars. The same plan is at `http://127.0.0.1:8080/?crossing=1&plan=70.walk`.

## The rules of the street

**Only a sidestep bends a path.** Time goes in ticks of a tenth of a second, and a replay runs a
little faster than life. At each tick, everyone who's walking looks one second ahead for anyone who's
getting closer and would come within 1.3 m. If there is someone, they turn 45° away from the earliest
such collision, and keep the new heading. Then they take a stride.

**The crowd is fixed in how it sets out.** After that it sidesteps as your walkers do.

**A door takes whoever comes first,** even a stranger, and then nobody else. There are as many open
shops as you have walkers, so a win puts exactly one in each.

**A tie goes to the lower number,** both between collisions and at a door. Your walkers have the
lowest numbers.

**Someone who has stopped stays put.** A planter, a taken door or the edge of the square stops a
walker for good. Others still step round them.

**Anyone in the road when the light changes is stranded,** whether they're yours or a stranger.

**There are three stars.** You earn one for getting all your walkers home. With that, there's another
if nobody is stranded, and another if your walkers take no more sidesteps than par. Par is the count
in a known solution, and may not be the least possible.

## The page

### Picking and aiming

A drag on the street aims the walker whom you last picked. A press on a walker, or on the tip of their
arrow, picks them, and so does a tap or a click on their card or its controls. A swipe on the cards
scrolls, and scrolling never changes who's picked, or a plan. A heading that you've typed is entered
before your next press on the street or a card counts.

### Locks

On a crossing with two or more walkers, each walker's card has a **Lock** button that toggles. While
you're planning, **L** toggles it for the picked walker. A padlock shows on their card, and beside
them on the street until you release. Locking or unlocking during a drag first ends that drag, keeping
its aim.

A locked walker keeps their heading and pace, whatever you press, type or drag. Their heading field,
turn buttons and pace buttons are disabled. You can still pick them, but dragging or pressing an arrow
key to aim them changes nothing, and one brief notice says "Ada is locked." It goes after five seconds,
or sooner with the lock or at a release.

Undo, Redo, **My best plan** and a change in another tab bring back a whole plan. They unlock each
walker whose aim they change, and no other. Nothing else overrides a lock. So while a hint's
**Show me** would change a locked walker, "Unlock Ada first" takes that button's place.

Locks belong to their tab, and aren't saved or put in links. A hint is the same whoever is locked, so
locking and unlocking never change one. Once released, a locked walker sidesteps like anyone else.

### Hints

A plan's **result** is how many of your walkers get home, and then its stars. A walker's **Hint**
looks at the plan on show, and gives the first of these that applies:

1. The plan has three stars, and needs no hint.
2. Some of that walker's 1,080 aims give a better result, with the others left alone. Those with the
   very best result form runs of headings at one pace, which may cross north. The hint is the middle
   of the widest run, and of two middles the first going clockwise. Ties go to the smallest turn from
   the present heading, then the slower pace, then the lower heading. A run that goes right round
   has no ends, so any of its headings counts as its middle.
3. Another walker has a better aim. The hint names the one with the lowest number.
4. Some walkers must change together. They're the fewest whose aims from the crossing's known
   solution give a better result, and ties go to the lowest numbers.

A hint costs no stars. It gives the pace and the 20° fan that holds each aim, and promises the result.
**Show me** sets all of its aims as one saved change, which one Undo takes back.

Only the last hint that you asked for is on show. One with a fan stays while you change just the
walkers that it aims, and goes for good when anyone else's aim changes. The others go at any change.
While it says "Looking…", any change to the plan, releasing, opening a crossing or asking for another
hint abandons the search.

Hints and locks both last through a release, and opening a crossing or reloading clears them. Asking
for a hint, locking and unlocking are no Undo steps, and change no plan, star or best plan.

### Near misses

For each of your walkers who isn't home, the outcome finds their nearest approach, at any tick, to
the edge of the mat of an open shop that's still empty when the light changes. Ties go to the earlier
tick, then to the shop's name. If it's 3 m or less, their line says so, rounded up to a tenth and to
at least 0.1 m. Pressing that sentence pauses the replay there, and draws the gap on the street in
place of the speech bubbles, until the replay moves again.

### Windows

The whole street fits any window that's at least 320 px each way. In one that's wider than it's high,
from 560 px wide, the street is beside the cards, and stays in view while they scroll. From 667 by
375 up, a crossing opens there with Release in view too.

Pressing a turn button, a pace button, Undo or Redo never moves it from under the pointer. So a card
keeps the room that a hint took, until you release or open another crossing. The cards may move once
when "Looking…" becomes a group's hint.

## What's saved

Plans and stars are kept in your browser. Each crossing saves your latest plan, which all your tabs
show. Undo goes back through its changes, whichever tab made them. A plan from a link replaces yours
only if you change it.

Each crossing also keeps your best plan, which is the win with the most stars, then the fewest
sidesteps by your walkers, and on a tie the earlier one. A win counts when its stars are awarded, even
with a link's plan, and leaves your latest plan alone. **My best plan** makes it your latest, as one
step that Undo takes back. Stars from before best plans were kept stay as they are, with no best plan
until the next win. A saved best plan that doesn't win isn't offered, and the next win replaces it.

### If a save is damaged

Each crossing has an entry under `attempts` in the saved text. Entries are found by their crossings'
titles, even if the text is no longer JSON.

- An entry that can't be read costs only its own crossing, which starts afresh.
- A garbled plan, a null plan and a field with an unknown name are damage that costs only that field.
- An unknown field beside `attempts` is damage too, and costs no entry.
- A null best plan isn't damage, and nor is a field that's simply absent, as in an old save.

As the page opens, a notice names each damaged crossing, or says that the whole game starts afresh,
and stays until it's dismissed. It may name none if the damage is outside the entries, or ends one
early with a stray brace. The next save first sets the damaged text aside under `progress.unread`, and
doesn't happen if there's no room for that.

## Limits

- **People who are hemmed in may zigzag or overlap.** Someone among people who have stopped can
  zigzag from side to side (`?crossing=3&plan=303.amble`, from 13 s), or walk into one of them
  (`?crossing=9&plan=180.amble-256.hurry-77.walk`, at 15.8 s). Both follow from the sidestep rule.
- **A hint can take seconds.** On crossing 9, ours took 1.4 s for one walker and 4 s for a group.
  The search runs in a worker. If the worker's script can't be fetched, as when you've gone offline,
  the hint is still given, but the page stands still until it's ready.
- **Stars and best plans can be lost** if the browser's storage is cleared, or their own entry is
  damaged.
- **Two tabs that save within a few milliseconds may lose one change.**
- **A page from before best plans drops them when it saves,** so reload any tab that's that old.
- **A crossing whose saved title is itself changed or cut off starts afresh without being named.**
- **Damage that arrives while the page is open gets no notice.** It's still contained and set aside.
- **A press on a walker can pick another whose arrow's tip lies under them.**
- **In a heading field, Ctrl+Z is the browser's,** and changes only text until that's entered.
- **On a phone, a notice can cover a button until it goes or is dismissed.**

## What's proved

These hold for every street, crowd and plan, unless the code stops with an error (a panic). That a
plan has an aim for each walker is checked at run time, as are the indexes and sums that the compiler
can't prove safe. The proofs are about the rules that the page calls on, and the next section says
where they stop.

### On the street

- A walker responds to the earliest collision that they predict, and among equally early ones, to
  the lowest number. Nobody dodges a collision that isn't predicted. (`courtesy.stet`)
- A heading changes by 45° at each tick when a collision is predicted, and never otherwise. A pace
  never changes. (`scene.stet`, `run.stet`)
- Nobody steps toward the side on which the person they're dodging would pass, and two who meet dead
  on both step right. (`courtesy.stet`, `scene.stet`)
- A walker goes one stride a tick until a door, a planter or the edge is in the way. They're given
  that as the reason, and never move again. (`scene.stet`, `run.stet`)
- A stride is as long as its pace says, less up to 2 mm. None ends in a planter or outside the
  square. (`walker.stet`, `scene.stet`, with the shapes in `street.stet`)
- No door lets in two walkers, and a closed one lets in none. An open door turns someone away only
  for one who came earlier, or on the same tick with a lower number. (`scene.stet`)

### In what's reported

- A plan's run starts your walkers with its aims and the crowd with theirs, on that crossing's
  street, and lasts as long as its light. (`puzzle.stet`)
- The list of sidesteps has each one just once, with the right person and side, in order of time and
  then of number. (`run.stet`)
- The list of the stranded has just those who are in the road when the light changes, once each.
  Nobody who got home is in the road. (`run.stet`, `scene.stet`)
- The stars follow from how many of your walkers are home, who's stranded, and the sidesteps of all
  your walkers and no one else. (`puzzle.stet`)
- A walker's fate has the shop and the very tick at which they went in, or else what stopped them
  and who had the door. Working it out can't panic. (`fate.stet`)
- A trail has a corner at each sidestep, and the walker goes straight between them. A forecast names
  their first sidestep, and is that trail up to two seconds past it. (`route.stet`, `forecast.stet`)
- A walker has a near miss just if they aren't home and came within 3 m of the mat of an open shop
  that stayed empty. It's their nearest approach, with ties and rounding as above. (`miss.stet`)

### In hints

- A hint promises just the result that its aims give, which is better than that of the plan that was
  asked about. It changes nobody else's aim. (`hint.stet`, `score.stet`)
- A plan needs no hint just if it has three stars. Otherwise a walker who can do better alone gets
  an aim that none of their others beats. If they can't, the hint names the first who can. It's for
  a group only if nobody can, and then has the known solution's aims. (`hint.stet`)
- A hint stays through a release, and goes when you change a walker that it gives no aim for.
  (`round.stet`)
- **Show me** gives the promised result, whatever has changed since the hint was given. If it would
  change a locked walker, it changes nothing at all. (`round.stet`)
- A search's answer is dropped if you've since changed the plan, released it or asked about someone
  else. Asking changes no plan and saves nothing. (`round.stet`, `hint_state.stet`)

### In locks

- For as long as a walker is locked, their heading and pace don't change. Aiming them changes
  nothing, and aiming anyone else while planning gives just that walker that aim. (`round.stet`)
- A crossing opens with nobody locked. Toggling a lock flips just that one, and only while planning
  with two or more walkers. It leaves the plan, its stars and the hint as they were. (`round.stet`)
- Bringing back a whole plan, as Undo does, unlocks each walker whose aim it changes, and no other.
  Aiming, a hint and a release unlock nobody. (`round.stet`)
- Only the code for Undo, Redo, **My best plan**, another tab, a link and an interrupted drag can
  bring back a whole plan while a crossing stays open. (`app.stet`)

### In what's kept

- A plan can't change while it's released. It has no stars until then, and then just those that it
  earns. (`round.stet`)
- Recording stars leaves that crossing with the better of its old stars and the plan's, and changes
  no other's. Recording a plan changes no stars. (`progress.stet`)
- Whatever was saved, a plan counts as a win only if it gets everyone home when released, and the
  stars and sidesteps that are given for it are those that it earns. (`win.stet`)
- Recording a win makes its plan the best just if there was none, or it has more stars, or as many
  and fewer sidesteps. Otherwise the best stays. It changes no latest plan, and recording a latest
  plan changes no best. Neither touches another crossing's entry. (`progress.stet`)
- Once the saved text has been split into entries, what's kept of a crossing depends on its own
  entry alone. (`salvage.stet`)
- A plan's text, as it's saved or shared, reads back as that plan. (`plan_text.stet`)
- Only `saves.stet` writes to the browser's storage, and a plan is released only by the code that
  starts its replay. The compiler checks this for every handler. (`app.stet`)

## What's only tested

- **What the page shows is only tested.** The lists, figures and lines above are proved to be worked
  out rightly, but not that the page shows the right ones, or words and draws them rightly. That
  includes that the plan on show is for the open crossing, where people are between ticks, the
  replay's clock, a hint's words and fans, the drawn gap, and a lock's padlocks and notice.
  `playback.tests` reads back a busy crossing.
- **The controls are only tested.** No claim says that each key, button and touch does its own job, to
  the walker you meant. One that wrongly ran Undo, or opened the crossing afresh, could change a
  locked walker or clear the locks, and no proof would notice.
- **All of "Picking and aiming" and "Windows" is only tested,** in Chromium with an emulated touch
  screen, and on no real phone. `layout.tests` tries 77 sizes of window, `picking.tests` taps and
  swipes each part of a card, and `steady.tests` looks for a button that moves.
- **Saving, Undo and links are only tested.** Recording stars and plans is proved, but not reading
  them from the browser and writing them back, or the moment at which a win is saved. No claim says
  which plan is saved as the latest, or that it's kept through Undo, a link or another tab's changes,
  or what **My best plan** does. `saves.tests` and `best_plan.tests` try those in random orders, and
  `game.tests` plays the page beside a plain model of plans, Undo, stars and best plans.
- **Most of the handling of damage is only tested.** `salvage.tests` and `damage.tests` cover
  splitting the text into entries, reading each one, telling that it's damaged, the notice and setting
  the text aside.
- **The page's side of a lock is only tested.** Tests show that locking saves nothing, so that saved
  stars and best plans stay, and that it's no Undo step. They also show that it ends a drag, that an
  interrupted drag unlocks nobody, that another tab has its own locks, and that **Show me** is offered
  just when no lock is in its way. `locks.tests` tries keys in random orders in two tabs.
- **Some things about hints are only tested.** `leeway.tests` and `hint.tests` check that the aim is
  the middle of the widest run, that the group is the smallest, and how their ties go. Following a
  fresh hint is proved to improve the result, so hints can't go on for ever, but only tests show that
  there's always a next one until three stars. That relies on each known solution earning three. Page
  tests check that a hint stays while you try aims in its fan, and that **Show me** is one Undo step.
  A hint with no worker was only tried by hand.
- **The nine crossings are only tested.** Each can be won with three stars, and no heading or pace
  gets a walker home alone. The test tries all 1,080 aims for each walker.
- **Three things about walking are only tested.** A stride points along its heading, for all 1,080
  aims. Two people on their own never bump, though in a crowd they sometimes do. And tests alone check
  the side that someone steps to when the other would pass on neither side, as when they're overtaken
  from straight behind.
- **The measurements are only tested.** The claims take their sizes from the code, such as the 1.3 m,
  the second of foresight and the width of a road or a mat. Only tests would notice if one changed.

## The code

It's all in site/src, and each file's first line says what it's for. The rules use whole millimeters,
so a shared plan plays out the same anywhere.

| | |
|-|-|
| The rules | `geometry`, `street`, `walker`, `courtesy`, `scene`, `run`, `puzzle`, the nine `puzzles`, `round`, `win`, `progress`, `salvage` |
| The rules of hints | `score`, `hint`, `leeway` |
| Worked out for the page | `route`, `forecast`, `fate`, `miss`, `pose`, `remarks`, `cast`, `wording`, `plan_text` |
| The page's state | `game`, `history`, `saves`, `replay`, `hint_state`, `lock_notice` |
| What changes the plan | `moves`, `keys`, `drag`, `best_plan`, `other_tabs`, `address` |
| The picture | `board`, `scenery`, `signal`, `figure`, `aiming`, `playback`, `bubble`, `gap` |
| Round the picture | `app`, `layout`, `panel`, `planner`, `hint_line`, `legend`, `transport`, `outcome`, `log`, `badge`, `help` |

`game` holds what's on show, and `history` records each Undo step and saves the plan. The controls
that aim, pick, lock or undo call `moves`, which ends any drag and then uses those two. The steps
and readings that the page tests share are in `page_helpers.tests`.

The page uses Stet's look, icons, dialog, toasts, tooltips, shortcuts and extra/undo. It leaves out
three parts that might have fitted:

- **extra/data_table,** since the replay's log is a list of sentences in time order, each of them a
  button, with nothing to sort or search.
- **widgets/tabs** for the row of crossings, since it takes the arrow keys, which aim a walker here.
- **extra/zoomable,** since a drag on the street aims a walker, and the whole street fits the window.
