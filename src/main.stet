// The Kite Catching Tree, a game that reads and prints whole lines.
import ./game { Game }
import ./picture

fn main() {
  var game = Game(2)
  while not game.is_over() {
    if game.year % 20 == 0 {
      for line in picture.silhouette(game.tree, game.forecast().passes) { Console.print(line) }
      for line in picture.map(game.tree) { Console.print(line) }
    }

    _ = game.pass_year()
  }
}
