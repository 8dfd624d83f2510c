// Obeys each line that the player types, and leaves the wording to report. It uses no ports.
import ./commands { Command, Years }
import ./game { Game, Spent, allows_cut, allows_snip, allows_tie, has_cut, has_snipped, has_tied }
import ./grid { Pull }
import ./picture
import ./report
import ./tree { Number, Refusal, grows_from_last_step }

pub type Session {
  game: Game,
  earlier: List<Game> = [],  // the game before each of this winter's moves
  has_quit: Bool = false,
}
  // Undo can't reach another year.
  claim every game in @earlier { game.year == @game.year and game.seed == @game.seed }

pub fn Session.new(seed: Int) -> Session { Session { game: Game(seed) } }

pub fn Session.is_finished(self) -> Bool { @has_quit or @game.is_over() }

pub fn Session.opening(self) -> List<Text> {
  report.introduction(@game.seed) + report.winter(@game)
}

pub fn Session.closing(self) -> List<Text> { report.ending(@game) }

pub fn Session.answer(edit self, line: Str) -> List<Text> {
  require not @is_finished()

  // One wrong key can't lose more than a year, or end the game early.
  claim if line.lower_ascii().words().list() is [name, ..] and name.size == 1 {
    @game.year <= old @game.year + 1 and not @has_quit
  }

  command = commands.parse(line) catch mistake { return [mistake.advice] }
  @obey(command else return []) catch e {
    match e {
      Refusal(refusal) => [report.refusal_words(refusal)]
      Spent(spent) => [report.spent_words(spent)]
    }
  }
}

fn Session.obey(edit self, command: Command) -> List<Text> {
  claim if fails or command is :buds(_) | :ahead | :look | :map | :kites | :help {
    identical(self, old self)
  }

  claim @game.year
    == if command is :next(years) { min(old @game.year + years, 61) } else { old @game.year }

  // The move that's made is the one that was asked for, and undo can take it back.
  claim succeeds == match command {
    :cut(number) => allows_cut(old @game, number)
    :snip(number) => allows_snip(old @game, number)
    :tie(number, pull) => allows_tie(old @game, number, pull)
    :buds(number) => (old @game).tree.branches.has(number)
    else => true
  }

  claim if succeeds and command is :cut(number) { has_cut(@game, old @game, number) }
  claim if succeeds and command is :snip(number) { has_snipped(@game, old @game, number) }
  claim if succeeds and command is :tie(number, pull) { has_tied(@game, old @game, number, pull) }
  claim if succeeds and command is :cut(_) | :snip(_) | :tie(_, _) {
    identical(@earlier, old @earlier + [old @game])
  }

  // The branch that a refused snip says to cut is the one that's in its way.
  claim if fails :end_bears_branch(other) {
    command is :snip(number) and grows_from_last_step(old @game.tree, other, number)
  }

  claim if command is :undo {
    if (old @earlier).is_empty() {
      identical(self, old self)
    } else {
      identical(@earlier + [@game], old @earlier)
    }
  }

  match command {
    :cut(number) => @make_move((edit game) => report.cut(number, game.cut(number)))
    :snip(number) => @make_move((edit game) => report.snip(number, game.snip(number)))
    :tie(number, pull) => @make_move((edit game) => {
      game.tie(number, pull)
      report.tie(number, game.tree)
    })
    :undo => @undo()
    :next(years) => @pass(years)
    :buds(number) => report.buds(@game, number)
    :ahead => report.ahead(@game)
    :look => report.winter(@game)
    :map => picture.map(@game.tree)
    :kites => report.collection(@game)
    :help => report.help()
    :quit => {
      @has_quit = true
      []
    }
  }
}

// Makes a move that undo can take back. `move` changes the game, and returns the words for it.
fn Session.make_move(
  edit self,
  move: fn(edit Game) -> List<Text> fails Refusal | Spent,
) -> List<Text> {
  before = copy @game
  news = move(edit @game)
  @earlier.push(before)
  report.after_move(news, @game)
}

fn Session.undo(edit self) -> List<Text> {
  @game = @earlier.pop() else return report.nothing_to_undo()
  report.after_move(report.undo(), @game)
}

fn Session.pass(edit self, years: Years) -> List<Text> {
  claim @game.year == min(old @game.year + years, 61)

  @earlier.clear()
  var lines = List<Text>()
  for passed in 0..years {
    invariant @game.year == old @game.year + passed and @earlier.is_empty()

    lines.append(report.year(@game.pass_year()))
    if @game.is_over() { return lines }
  }

  lines + report.winter(@game)
}
