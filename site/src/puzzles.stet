// The puzzles, from the easiest to the hardest. Their crowds were found by a search, and
// puzzles.tests checks that each can be solved, and only by sidestepping.
import ./geometry { Heading, Point }
import ./puzzle { Puzzle }
import ./scene { Start }
import ./street { Planter, Street }
import ./walker { Aim, Pace }

fn start(x: Int, y: Int, heading: Heading, pace: Pace) -> Start {
  Start { position: Point { x, y }, aim: Aim { heading, pace } }
}

fn planter(x: Int, y: Int, radius: Int) -> Planter { Planter { center: Point { x, y }, radius } }

pub const all: List<Puzzle> = [
  Puzzle {
    title: "After You",
    advice: "Ada wants the bookshop, but it's behind planters. Drag to aim her at a stranger"
      + " instead: they'll both step aside, and carry on the new way.",
    street: Street {
      open_shops: [:books],
      planters: [planter(4400, -7000, 800), planter(4500, -8900, 600), planter(8900, -5000, 600)],
    },
    green_ticks: 160,
    party: [start(-6500, 6500, 70, :walk)],
    crowd: [
      start(6800, -6100, 198, :walk), start(-8000, 8400, 78, :walk), start(8800, 8800, 309, :hurry),
    ],
    par: 1,
  },
  Puzzle {
    title: "Mind Your Pace",
    advice: "At a walk, you'll never meet the right person in the right place. Try arriving"
      + " sooner, or later.",
    street: Street {
      open_shops: [:toys],
      planters: [
        planter(-5800, -3500, 900), planter(-7700, -4300, 700), planter(-9200, -4500, 500),
      ],
    },
    green_ticks: 160,
    party: [start(7000, 7000, 318, :hurry)],
    crowd: [
      start(-4800, 6100, 92, :walk), start(-7400, 8600, 33, :walk), start(7200, -6200, 227, :walk),
      start(4800, 5600, 323, :hurry),
    ],
    par: 1,
  },
  Puzzle {
    title: "Double Take",
    advice: "One sidestep won't be enough here. Let the first stranger hand you on to a"
      + " second.",
    street: Street { open_shops: [:records], planters: [planter(5400, 4100, 800)] },
    green_ticks: 180,
    party: [start(-7000, -6500, 170, :walk)],
    crowd: [
      start(-5000, -8300, 85, :walk), start(8700, -6300, 185, :amble),
      start(-5900, 8600, 356, :walk), start(6300, 7600, 315, :walk),
      start(-8700, -5000, 172, :hurry), start(5400, -7200, 167, :walk),
    ],
    par: 2,
  },
  Puzzle {
    title: "Short Green",
    advice: "Two walkers, two doors, and only eleven seconds. Either may take either door,"
      + " but each door lets in just one.",
    street: Street {
      open_shops: [:florist, :records],
      planters: [
        planter(5200, -7200, 800), planter(6300, -4400, 500), planter(6300, 4800, 900),
        planter(5200, 6900, 600),
      ],
    },
    green_ticks: 110,
    party: [start(-6500, -6000, 119, :hurry), start(-6500, 6000, 102, :walk)],
    crowd: [
      start(7500, 8700, 348, :walk), start(-7100, -8200, 173, :walk),
      start(5100, -5200, 234, :walk), start(-7200, 8400, 73, :amble),
      start(-8800, -5300, 184, :walk), start(8800, -4800, 180, :walk),
      start(-5100, -8900, 179, :hurry),
    ],
    par: 2,
  },
  Puzzle {
    title: "Table for One",
    advice: "These two set out side by side, and there's room for only one in each shop. Keep"
      + " them from wanting the same door.",
    street: Street {
      open_shops: [:hatter, :noodles],
      planters: [
        planter(-6100, 4700, 700), planter(-5100, 3500, 700), planter(-3800, 6500, 800),
        planter(-5000, 5600, 600),
      ],
    },
    green_ticks: 170,
    party: [start(8000, -5800, 271, :hurry), start(5600, -7800, 250, :hurry)],
    crowd: [
      start(-6200, 6800, 94, :walk), start(4700, 5600, 322, :walk),
      start(-6800, -4700, 132, :amble), start(7900, -9000, 259, :walk),
      start(-8500, 5700, 9, :walk), start(7100, 6000, 357, :walk),
    ],
    par: 3,
  },
  Puzzle {
    title: "Just the Two of Us",
    advice: "There's nobody else about, so they'll have to get in each other's way. Move one,"
      + " and you change both paths.",
    street: Street {
      open_shops: [:books, :florist],
      planters: [planter(6800, -4600, 900), planter(3100, -4700, 700), planter(8500, -2600, 600)],
    },
    green_ticks: 160,
    party: [start(6000, 7300, 354, :hurry), start(-5300, 5000, 34, :hurry)],
    crowd: [],
    par: 2,
  },
  Puzzle {
    title: "Three's a Crowd",
    advice: "A stranger who has given way to one of your walkers is on a new course when the"
      + " next comes along.",
    street: Street {
      open_shops: [:toys, :books, :florist],
      planters: [
        planter(-6400, -4500, 700), planter(-9000, -4600, 700), planter(7500, -4400, 1000),
        planter(5000, -7700, 900), planter(9100, -3800, 600),
      ],
    },
    green_ticks: 170,
    party: [
      start(7400, 5400, 334, :hurry), start(-5900, 6400, 21, :walk), start(5400, 7200, 320, :walk),
    ],
    crowd: [
      start(7400, -7700, 227, :walk), start(-8500, 5000, 4, :walk), start(7900, 9000, 286, :walk),
      start(-6500, -8500, 101, :walk), start(6600, -6100, 228, :hurry),
    ],
    par: 3,
  },
  Puzzle {
    title: "Lunch Hour",
    advice: "The crowd has its own near misses. Watch a replay to learn where everyone will"
      + " really be.",
    street: Street {
      open_shops: [:books, :noodles, :hatter],
      planters: [
        planter(6700, -4100, 900), planter(4000, -8700, 900), planter(-4100, 8500, 600),
        planter(-6800, 7200, 900), planter(-8800, 3700, 700),
      ],
    },
    green_ticks: 170,
    party: [
      start(7400, 5400, 343, :hurry), start(-6800, -6100, 168, :hurry),
      start(5400, 7200, 258, :amble),
    ],
    crowd: [
      start(-7300, 4800, 357, :walk), start(7100, 8900, 318, :amble),
      start(-8900, -7100, 90, :amble), start(5700, -6000, 263, :walk),
      start(-4700, 6400, 91, :walk), start(-6200, -8600, 100, :walk),
      start(8900, -5000, 178, :hurry), start(8500, 8000, 315, :hurry),
      start(8300, -7400, 229, :walk),
    ],
    par: 4,
  },
  Puzzle {
    title: "Rush Hour",
    advice: "Sixteen people, three doors and one green light. Mind how you go.",
    street: Street {
      open_shops: [:toys, :records, :cafe],
      planters: [
        planter(-9000, -4500, 500), planter(-3900, -6600, 600), planter(7000, 7300, 900),
        planter(8700, 4100, 900), planter(3800, 8600, 600),
      ],
    },
    green_ticks: 170,
    party: [
      start(-7400, 5400, 96, :amble), start(5100, -6500, 219, :amble),
      start(-5400, 7200, 55, :walk),
    ],
    crowd: [
      start(-5400, -7300, 88, :walk), start(8100, -6500, 229, :walk), start(-8300, 7900, 83, :walk),
      start(5200, 5100, 359, :walk), start(-6900, -4900, 184, :walk),
      start(7200, -8300, 275, :walk), start(5000, 7100, 11, :walk), start(-7300, -7000, 171, :walk),
      start(6900, 4700, 14, :walk), start(9000, -8200, 226, :walk), start(-5100, -5100, 78, :hurry),
      start(5400, -8800, 259, :walk), start(5400, 8700, 321, :walk),
    ],
    par: 4,
  },
]

// Progress is saved by title, so two puzzles that shared one would share their stars.
claim every later in 0..all.size {
  every earlier in 0..later { all[earlier].title != all[later].title }
}
