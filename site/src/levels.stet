import ./board { Board, LaneCount, Seesaw }
import ./notation { written }

pub data Level {
  // Saved boards are filed under the id, so it must never change.
  key id: Text,
  title: Text,
  story: Text,
  lanes: LaneCount,
  has_jams: Bool = false,
  // How many lanes apart a seesaw's ends may be, if there's a limit.
  reach: Int? = none,
  // The board that the player is handed, and the one whose size sets par.
  start: Text = "",
  par: Text,
}

pub fn Level.starting_board(self) -> Board { written(@lanes, @start) }

pub fn Level.par_board(self) -> Board { written(@lanes, @par) }

pub fn Level.can_reach(self, seesaw: Seesaw) -> Bool {
  reach = @reach else return true
  seesaw.right - seesaw.left <= reach
}

pub fn Level.allows(self, board: Board) -> Bool {
  spec is_in_reach = if @reach is some(reach) {
    every seesaw in board.seesaws { seesaw.right <= seesaw.left + reach }
  } else {
    true
  }

  claim result == (board.lanes == @lanes and is_in_reach)

  board.lanes == @lanes and board.seesaws.all(seesaw => @can_reach(seesaw))
}

pub const all_levels: List<Level> = [
  Level {
    id: "three",
    title: "One Short",
    story: "Each seesaw sends the heavier of its two marbles to the right. This board nearly sorts three of them. Press Go to see it slip, and then mend it.",
    lanes: 3,
    start: "12 / 23",
    par: "12 / 23 / 12",
  },
  Level {
    id: "four",
    title: "Four Abreast",
    story: "A seesaw can reach over the lanes between its ends. Two can share a row, as long as they don't share a lane.",
    lanes: 4,
    par: "12 34 / 13 24 / 23",
  },
  Level {
    id: "cleaning",
    title: "Spring Cleaning",
    story: "This board works, but some of its seesaws never do a thing. Take down what isn't needed, and tidy up what's left.",
    lanes: 4,
    start: "14 / 23 / 12 / 13 / 34 / 24 / 23 / 12",
    par: "14 23 / 12 34 / 23",
  },
  Level {
    id: "neighbors",
    title: "Next Door",
    story: "The long planks have run out. A marble that starts at the wrong end has to be handed along, one lane at a time.",
    lanes: 5,
    reach: 1,
    par: "12 34 / 23 45 / 12 34 / 23 45 / 12 34",
  },
  Level {
    id: "five",
    title: "The Long Reach",
    story: "The long planks are back. Let them carry marbles a long way early on, and leave the fine work for the end.",
    lanes: 5,
    par: "14 25 / 13 24 / 12 35 / 23 45 / 34",
  },
  Level {
    id: "apprentice",
    title: "The Apprentice",
    story: "The apprentice copied a perfect board, but hung one end of one seesaw on the wrong peg. Which one?",
    lanes: 6,
    start: "16 24 35 / 23 45 / 14 56 / 12 34 56 / 23 45",
    par: "16 24 35 / 23 45 / 14 36 / 12 34 56 / 23 45",
  },
  Level {
    id: "short-planks",
    title: "Short Planks",
    story: "These planks can skip one lane, and no more. With a little thought, that costs nothing at all.",
    lanes: 6,
    reach: 2,
    par: "12 35 46 / 13 24 56 / 12 35 46 / 23 45 / 34",
  },
  Level {
    id: "seven",
    title: "Odd One Out",
    story: "With seven lanes, some marble sits out every row. Try sorting two small groups, and then merging them.",
    lanes: 7,
    par: "17 34 56 / 13 25 47 / 12 36 45 / 23 57 / 34 56 / 23 45 67",
  },
  Level {
    id: "eight",
    title: "The Full Rack",
    story: "Eight marbles can arrive in 40,320 orders, and one board has to put every one of them right.",
    lanes: 8,
    par: "13 24 57 68 / 15 26 37 48 / 12 34 56 78 / 35 46 / 25 47 / 23 45 67",
  },
  Level {
    id: "jam-two",
    title: "A Spot of Jam",
    story: "Someone had toast in the workshop. From now on any one seesaw may stick, and let both of its marbles roll straight past.",
    lanes: 2,
    has_jams: true,
    start: "12",
    par: "12 / 12",
  },
  Level {
    id: "jam-three",
    title: "Belt and Braces",
    story: "You could hang every seesaw twice. But one spare can cover for more than one of the others.",
    lanes: 3,
    has_jams: true,
    par: "13 / 23 / 12 / 12 / 23",
  },
  Level {
    id: "jam-four",
    title: "Sticky Fingers",
    story: "Here's a board that's perfect on a good day. Make it safe on a bad one, whichever seesaw sticks.",
    lanes: 4,
    has_jams: true,
    start: "14 23 / 12 34 / 23",
    par: "14 23 / 12 34 / 23 / 12 34 / 23",
  },
  Level {
    id: "jam-neighbors",
    title: "Bucket Brigade",
    story: "There are only short planks again, and now any one of them may let the side down.",
    lanes: 4,
    has_jams: true,
    reach: 1,
    par: "23 / 12 34 / 23 / 12 34 / 23 / 12 34",
  },
  Level {
    id: "jam-five",
    title: "Marmalade",
    story: "A jam near the top can leave a marble far from home. Build so that none can, and the mending is cheap.",
    lanes: 5,
    has_jams: true,
    par: "12 34 / 15 23 / 12 45 / 34 / 23 45 / 12 34 / 23 45",
  },
  Level {
    id: "jam-six",
    title: "Treacle",
    story: "Every pair of neighboring lanes needs at least two seesaws of its own. Make those do as much of the work as they can.",
    lanes: 6,
    has_jams: true,
    par: "15 24 36 / 13 46 / 23 45 / 12 34 56 / 23 45 / 12 34 56 / 23 45",
  },
  Level {
    id: "jam-seven",
    title: "Molasses",
    story: "Seven lanes, and not one seesaw that you can count on. Get it to pass first, and whittle it down afterward.",
    lanes: 7,
    has_jams: true,
    par: "16 25 47 / 12 34 56 / 14 27 / 23 45 67 / 12 34 56 / 23 45 67 / 12 34 56 / 23 45 67",
  },
  Level {
    id: "jam-eight",
    title: "The Masterpiece",
    story: "Eight marbles, in any order, with any one seesaw stuck. Build the board that never has a bad day.",
    lanes: 8,
    has_jams: true,
    par: "17 24 36 58 / 12 35 47 68 / 15 26 78 / 23 45 67 / 12 34 56 78 / 23 45 67 / 12 34 56 78 / 23 45 67",
  },
]
