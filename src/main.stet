// The Kite Catching Tree, a game that reads and prints whole lines.
import ./game { Game }
import ./report

fn main() {
  var game = Game(3)
  while not game.is_over() {
    if game.year % 20 == 0 {
      for line in report.winter(game) { Console.print(line) }
    }

    for line in report.year(game.pass_year()) { Console.print(line) }
  }

  for line in report.ending(game) { Console.print(line) }
}
