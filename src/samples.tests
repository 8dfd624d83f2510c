// Trees, kites and games for the other modules' tests, and ways to read what's printed.
import random
import ./game { Game }
import ./grid { Cell, Pull }
import ./kites { Flight, Kind, Kite }
import ./summer
import ./tree { Joint, Shoot, Tree }

pub fn at(branch: Int, step: Int) -> Joint { Joint { branch, step } }

// The sapling two years on:
//
//           6 4
//           64
//           4
//          3
//     2   35555
//      2 3
//       1
pub fn young_tree() -> Tree {
  var tree = Tree.sapling()
  tree.grow([
    Shoot { from: at(3, 3), heading: :steep_right, length: 3 },
    Shoot { from: at(3, 2), heading: :level_right, length: 2 },
  ])
  tree.grow([Shoot { from: at(4, 1), heading: :upright, length: 2 }])
  tree
}

pub fn wild_tree(seed: Int, years: Int) -> Tree {
  var tree = Tree.sapling(), rng = random.new(seed)
  for _ in 0..years { _ = summer.pass(edit tree, edit rng) }
  tree
}

// A kite that crosses the whole picture from the west, at one height.
pub fn level_flight(kind: Kind, height: Int) -> Flight {
  path = List.filled_by(73, at => Cell { x: at - 36, y: height })
  Flight { kite: Kite { kind, color: :red, owner: "Ada" }, path }
}

// Plays a whole game with random cuts, ties and perhaps snips, and returns it as each winter ends.
pub fn winters(seed: Int, with_snips: Bool = false) -> List<Game> {
  var game = Game(seed), rng = random.new(seed), ended = List<Game>()
  while not game.is_over() {
    numbers = game.tree.branches.keys()
    if rng.below(3) == 0 {
      _ = game.cut(numbers[rng.below(numbers.size)]) catch _ {}
    }

    game.tie(numbers[rng.below(numbers.size)], Pull.all[rng.below(4)]) catch _ {}
    if with_snips {
      _ = game.snip(numbers[rng.below(numbers.size)]) catch _ {}
    }

    ended.push(game)
    _ = game.pass_year()
  }

  ended
}

// The printed column of x = 0: after 3 columns of heights, and the 36 to the left of the trunk.
pub const trunk_column = 39

// Returns the cells that have a mark, in the picture on a page.
pub fn cells_marked(page: [Text], mark: u8) -> Set<Cell> {
  grass = page.find_where(line => line.contains(`_/|\_.,`)) else panic("the page has no picture")
  var cells = Set<Cell>()
  for row, line in page[..grass] {
    for column, byte in line.bytes {
      if byte == mark { cells.add(Cell { x: column - trunk_column, y: grass - row }) }
    }
  }

  cells
}

// Returns the lines from the first that starts with `from`, up to the first that starts with `to`.
pub fn section(page: [Text], from: Str, to: Str) -> List<Text> {
  start = page.find_where(line => line.starts_with(from)) else panic("no line starts with {from}")
  end = page.find_where(line => line.starts_with(to)) else panic("no line starts with {to}")
  copy page[start..end]
}

// Returns the lines as one text, with a single space between words.
pub fn unwrapped(lines: [Text]) -> Text { lines.join(" ").words().map(word => copy word).join(" ") }
