// The Kite Catching Tree, a game that reads and prints whole lines.
import ./picture
import ./tree { Tree }

fn main() {
  for line in picture.silhouette(Tree.sapling()) { Console.print(line) }
}
