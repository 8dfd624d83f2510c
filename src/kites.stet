// The town's kites, and the paths that they take when they get away.
import random { Rng }
import ./grid { Cell, half_width }

// `drag` is how hard one pulls on its branch in a storm, and `shade` is how many leaves' worth of
// light it blocks.
pub table Kind | points: Size | drag: Size | shade: Size | glyph: Str | habit: Str {
  diamond      | 2            | 4          | 3           | "<>"       | "bobs through the crown"
  fish         | 4            | 4          | 3           | "><"       | "dives for the grass"
  swallow      | 5            | 3          | 2           | "vv"       | "climbs past the crown's edge"
  box          | 6            | 8          | 5           | "[]"       | "flies high and level"
  dragon       | 15           | 9          | 8           | "&&"       | "flies only at a festival"
}

pub type Color = red | orange | yellow | green | blue | violet | silver | striped | spotted | paper

pub data Kite { kind: Kind, color: Color, owner: Text }

pub fn Kite.title(self) -> Text { "{@owner}'s {@color.name} {@kind.name}" }

// The path lists its cells in the order that the kite passes them.
pub data Flight { kite: Kite, path: List<Cell> }

const owners: List<Text> = [
  "Ada", "Bram", "Cleo", "Dev", "Edith", "Femi", "Greta", "Hugo", "Ines", "Jun", "Kofi", "Lotte",
  "Milo", "Nadia", "Otto", "Priya", "Rosa", "Sami", "Tilda", "Uma", "Wren", "Yusuf", "Zora",
]

const everyday_kinds: List<Kind> = [:diamond, :diamond, :fish, :swallow, :box]
const kites_each_spring = 3
pub const years_between_festivals = 10

pub fn is_festival(year: Int) -> Bool { year % years_between_festivals == 0 }

// The town's strings get longer over the years, so the tree has to keep up with them.
fn ceiling(year: Int) -> Int { min(9 + year / 4, 20) }

pub fn dragon_height(festival_year: Int) -> Int { 11 + festival_year / 6 }

// Crosses the picture from one side to the other. Where the height changes, the path goes around
// the corner, so that it can't slip diagonally between two cells of a twig.
fn trace_path(is_from_west: Bool, height_at: fn(Int) -> Int) -> List<Cell> {
  var path = List<Cell>(), y = height_at(-half_width)
  for along in -half_width..=half_width {
    x = if is_from_west { along } else { -along }
    path.push(Cell { x, y })
    while y != height_at(along) {
      y += (height_at(along) - y).sign()
      path.push(Cell { x, y })
    }
  }

  path.filter(cell => cell.is_in_picture())
}

fn path_for(kind: Kind, year: Int, edit rng: Rng) -> List<Cell> {
  is_from_west = rng.below(3) > 0
  top = ceiling(year)
  match kind {
    :diamond => {
      height = rng.between(top / 3 + 2, top - 2)
      phase = rng.below(20)
      trace_path(is_from_west, along => height + (along + phase).floor_div(10).floor_mod(2))
    }
    :fish => {
      height = rng.between(0, top / 2)
      trace_path(is_from_west, along => height - along.floor_div(3))
    }
    :swallow => {
      height = rng.between(top, top + 6)
      trace_path(is_from_west, along => height + along.floor_div(2))
    }
    :box => {
      height = rng.between(top - 1, top + 2)
      trace_path(is_from_west, _ => height)
    }
    :dragon => trace_path(is_from_west, _ => dragon_height(year))
  }
}

fn flight(kind: Kind, year: Int, edit rng: Rng) -> Flight {
  color = Color.all[rng.below(Color.all.size)]
  owner = owners[rng.below(owners.size)]
  Flight { kite: Kite { kind, color, owner }, path: path_for(kind, year, edit rng) }
}

// Returns the kites that get away in a year's spring, in the order that they fly.
pub fn lost_in(year: Int, edit rng: Rng) -> List<Flight> {
  var kinds = rng.sample(everyday_kinds, kites_each_spring)
  if is_festival(year) { kinds.insert(0, :dragon) }
  kinds.map(kind => flight(kind, year, edit rng))
}

test "every path is in the picture, and moves one cell at a time without cutting a corner" {
  var rng = random.new(each(0..10))
  for year in 1..=60 {
    for lost in lost_in(year, edit rng) {
      expect lost.path.size > 10 and lost.path.all(cell => cell.is_in_picture())
      for at in 1..lost.path.size {
        (from, to) = (lost.path[at - 1], lost.path[at])
        expect (from.x - to.x).abs() + (from.y - to.y).abs() == 1
      }
    }
  }
}

test "a dragon flies every tenth year, at the height that was promised" {
  year = each(1..61)
  var rng = random.new(1)
  dragons = lost_in(year, edit rng).filter(lost => lost.kite.kind == :dragon)
  expect dragons.size == if year % 10 == 0 { 1 } else { 0 }
  expect dragons.all(dragon => dragon.path.all(cell => cell.y == dragon_height(year)))
}
