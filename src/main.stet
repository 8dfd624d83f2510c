// The Kite Catching Tree, a game that reads and prints whole lines.
import random
import ./picture
import ./summer
import ./tree { Tree }

fn main() {
  var tree = Tree.sapling(), rng = random.new(1)
  for year in 1..=60 {
    growth = summer.pass(edit tree, edit rng)
    if year % 10 != 0 { continue }
    Console.print("Year {year}: {growth.sugar} sugar, {tree.branches.size} branches")
    for line in picture.silhouette(tree) { Console.print(line) }
  }
}
