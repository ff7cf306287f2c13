# After You, Please

A puzzle at a scramble crossing. The shop doors lie behind planters and nobody walks in curves, so
the only way to get your walkers home is to aim them at other people, and let them politely step
aside. There are nine crossings, from one walker among three strangers to three among thirteen.

Drag on the street to aim a walker, choose their pace, and press **Release**. While you aim, a
dashed line runs to just past their first sidestep. Afterward you can go back and forth through the
replay, which lists who gave way to whom. Each walker has a hint, the link button shares a plan, and
**?** at the top has the rules and the keys. Plans and stars are kept in your browser.

    stet run --watch    # serves it at http://127.0.0.1:8080
    stet test           # runs the tests, which need Node 22.15 or later, and Chromium
    stet prove          # proves the claims
    stet release        # writes the site to site/dist

It's written in Stet, whose pages are experimental. It has only been tried in Chromium.

## Where the brief was silent

- **A door isn't reserved.** It takes whoever comes first, even a stranger. There are as many open
  shops as you have walkers, so a win puts exactly one in each.
- **A tie goes to the lower number,** both between collisions and at a door. Your walkers have the
  lowest numbers.
- **The crowd is fixed in how it sets out.** After that it sidesteps as your walkers do, and it can
  be stranded too.
- **Someone who has stopped stays put.** A planter, a taken door or the edge of the square stops a
  walker for good. Others still step round them.

## The rules

Time goes in ticks of a tenth of a second, and a replay runs a little faster than life. At each tick,
everyone who's walking looks one second ahead for anyone who's getting closer and would come within
1.3 m. If there is someone, they turn 45° away. Then they take a stride.

You earn a star for getting all your walkers home. With that, there's another if nobody is stranded,
and another if your walkers take no more sidesteps than par.

### Proved

These hold for every street, crowd and plan, in any call that doesn't panic.

- A walker responds to the earliest collision that they predict, and among equally early ones, to
  the lowest number. Nobody dodges a collision that isn't predicted. (`courtesy.stet`)
- A heading changes by 45° at each tick when a collision is predicted, and never otherwise. A pace
  never changes. (`scene.stet`, `run.stet`)
- A walker goes one stride a tick until a door, a planter or the edge is in the way, and then never
  moves again. (`scene.stet`, `run.stet`)
- No door lets in two walkers. It turns someone away only for one who came earlier, or on the same
  tick with a lower number. (`scene.stet`)
- The replay's list of sidesteps leaves none out and makes none up, and each names the right person
  and side. (`run.stet`)
- The list of the stranded has just those who are in the road when the light changes, once each.
  (`run.stet`)
- A plan sets only your walkers' aims, and can't change how the crowd sets out. (`puzzle.stet`)
- The stars follow from who's home, who's stranded and the count of sidesteps. (`puzzle.stet`)

### Only tested

- The geometry that those claims rest on: the stride that a heading and a pace give, and the shapes
  of the road, the square, the mats and the planters.
- That the side someone steps to is away from the other, and that two people on their own never bump.
  Nothing rules that out in a crowd.
- The order of the replay's list, and counting your walkers' sidesteps for par.
- That each crossing can be won with three stars, and that no heading or pace gets a walker home
  alone. The test tries all 1,080 aims for each walker. Par is the count in a known solution, and
  may not be the least possible.
- All that the page draws and does: aiming, forecasts, the replay, hints, undo, saving and links.

## The code

It's all in site/src. The rules use whole millimeters, so a shared plan plays out the same anywhere.

| | |
|-|-|
| The rules | `geometry`, `street`, `walker`, `courtesy`, `scene`, `run`, `puzzle`, and the nine `puzzles` |
| Worked out for the page | `route`, `forecast`, `pose`, `remarks`, `cast`, `wording`, `plan_text` |
| The page's state | `game`, `replay`, `hints`, `progress`, `address`, `keys` |
| The picture | `board`, `scenery`, `signal`, `figure`, `aiming`, `playback`, `bubble` |
| Round the picture | `app`, `panel`, `planner`, `legend`, `transport`, `outcome`, `log`, `badge`, `help` |

The page uses Stet's look, icons, dialog, toasts, tooltips, shortcuts and extra/undo. It leaves out
three parts that might have fitted:

- **extra/data_table,** since the replay's log is a list of sentences in time order, each of them a
  button, with nothing to sort or search.
- **widgets/tabs** for the row of crossings, since it takes the arrow keys, which aim a walker here.
- **extra/zoomable,** since a drag on the street aims a walker, and the whole street fits the window.
