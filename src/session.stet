// Answers each line that the player types. It uses no ports.
import ./commands { Command, Years }
import ./game {
  Game, Spent, allows_cut, allows_snip, allows_tie, cuts_each_winter, has_cut, has_snipped,
  has_tied, ties_each_winter,
}
import ./grid { Pull }
import ./kites { Kind }
import ./picture
import ./report
import ./tree { Number, Refusal, grows_from_last_step, supple_years, twig_years }

pub type Session {
  game: Game,
  earlier: List<Game> = [],  // the game before each of this winter's moves
  has_quit: Bool = false,
}
  // Undo can't reach another year.
  claim every game in @earlier { game.year == @game.year and game.seed == @game.seed }

pub fn Session.new(seed: Int) -> Session { Session { game: Game(seed) } }

pub fn Session.is_finished(self) -> Bool { @has_quit or @game.is_over() }

pub fn Session.opening(self) -> List<Text> {
  introduction = """
    THE KITE CATCHING TREE (seed {@game.seed})

    You have planted a tree on the windy hill where the town loses its kites, and
    you have sixty years to shape it. Only twigs (*) catch kites, and twigs soon
    age. But every cut wakes buds farther down, and those make new twigs.

    Try "tie 3 down", "cut 2" and "undo", then "next". Type "help" for the rules.
    """
  lines_of(introduction) + report.winter(@game)
}

pub fn Session.closing(self) -> List<Text> { report.ending(@game) }

pub fn Session.answer(edit self, line: Str) -> List<Text> {
  require not @is_finished()

  // One wrong key can't lose more than a year, or end the game early.
  claim if line.lower_ascii().words().list() is [name, ..] and name.size == 1 {
    @game.year <= old @game.year + 1 and not @has_quit
  }

  command = commands.parse(line) catch mistake { return [mistake.advice] }
  @obey(command else return []) catch e {
    match e {
      Refusal(refusal) => [report.refusal_words(refusal)]
      Spent(spent) => [report.spent_words(spent)]
    }
  }
}

fn Session.obey(edit self, command: Command) -> List<Text> {
  claim if fails or command is :buds(_) | :ahead | :look | :map | :kites | :help {
    identical(self, old self)
  }

  claim @game.year
    == if command is :next(years) { min(old @game.year + years, 61) } else { old @game.year }

  // The move that's made is the one that was asked for, and undo can take it back.
  claim succeeds == match command {
    :cut(number) => allows_cut(old @game, number)
    :snip(number) => allows_snip(old @game, number)
    :tie(number, pull) => allows_tie(old @game, number, pull)
    :buds(number) => (old @game).tree.branches.has(number)
    else => true
  }

  claim if succeeds and command is :cut(number) { has_cut(@game, old @game, number) }
  claim if succeeds and command is :snip(number) { has_snipped(@game, old @game, number) }
  claim if succeeds and command is :tie(number, pull) { has_tied(@game, old @game, number, pull) }
  claim if succeeds and command is :cut(_) | :snip(_) | :tie(_, _) {
    identical(@earlier, old @earlier + [old @game])
  }

  // The branch that a refused snip says to cut is the one that's in its way.
  claim if fails :end_bears_branch(other) {
    command is :snip(number) and grows_from_last_step(old @game.tree, other, number)
  }

  claim if command is :undo {
    if (old @earlier).is_empty() {
      identical(self, old self)
    } else {
      identical(@earlier + [@game], old @earlier)
    }
  }

  match command {
    :cut(number) => @make_move((edit game) => report.cut(number, game.cut(number)))
    :snip(number) => @make_move((edit game) => report.snip(number, game.snip(number)))
    :tie(number, pull) => @make_move((edit game) => {
      game.tie(number, pull)
      report.tie(number, game.tree)
    })
    :undo => @undo()
    :next(years) => @pass(years)
    :buds(number) => report.buds(@game, number)
    :ahead => report.ahead(@game)
    :look => report.winter(@game)
    :map => picture.map(@game.tree)
    :kites => report.collection(@game)
    :help => help()
    :quit => {
      @has_quit = true
      []
    }
  }
}

// Makes a move that undo can take back. `move` changes the game, and returns the words for it.
fn Session.make_move(
  edit self,
  move: fn(edit Game) -> List<Text> fails Refusal | Spent,
) -> List<Text> {
  before = copy @game
  news = move(edit @game)
  @earlier.push(before)
  report.after_move(news, @game)
}

fn Session.undo(edit self) -> List<Text> {
  @game = @earlier.pop() else return report.nothing_to_undo()
  report.after_move(report.undo(), @game)
}

fn Session.pass(edit self, years: Years) -> List<Text> {
  claim @game.year == min(old @game.year + years, 61)

  @earlier.clear()
  var lines = List<Text>()
  for passed in 0..years {
    invariant @game.year == old @game.year + passed and @earlier.is_empty()

    lines.append(report.year(@game.pass_year()))
    if @game.is_over() { return lines }
  }

  lines + report.winter(@game)
}

fn lines_of(text: Str) -> List<Text> { text.lines().map(line => copy line) }

fn help() -> List<Text> {
  page = """
    Commands (their first letters will do, but type "next N" and "quit" in full):
      cut N      remove branch N and all that's on it ({cuts_each_winter} cuts each winter)
      snip N     take the last step off branch N, with any bud or kite on it, if no
                 branch grows from that step (uses a cut, and wakes buds like one)
      tie N WAY  bend branch N a notch left, right, up or down ({ties_each_winter} ties each winter)
      undo       take back this winter's last cut, snip or tie
      next [N]   let one year pass, or N of them
      buds N     list branch N's buds, and what each will do this summer (free)
      ahead      show next winter as it will be if you do nothing more (free)
      map        draw the tree with its branches' numbers
      look       show this winter's page again
      kites      list the collection
      quit       end the game, which isn't saved

    Spring: Kites fly along the dotted paths, and snag on the first free twig (*).
      Wood is a twig for {twig_years} years, and holds one kite. It can be tied for {supple_years} years.
      Where free twigs share a cell, the oldest catches, or the lowest number
      among those of one age. Each still holds its own kite.
    Summer: Leaves make sugar, and the buds in the best light spend it on shoots.
      A growing tip holds back the buds below it, and less so if it's tied down.
      Old buds sleep until a cut or a snip wakes them. Kites shade the leaves.
      This summer's shoots are drawn as +. They catch nothing this spring.
      A bud that stays shut gives one of these reasons. Here's what you can do:
        too far from the roots  Wake lower buds, or wait for the roots to spread.
        too deeply asleep       Wake it, with a cut or a snip just above it. A
                                bud at a bare end can't be woken, but snipping it
                                off wakes those below. Cut a branch of one step
                                instead. The trunk can't be snipped.
        too shaded              Cut or tie aside what shades it, or wake it.
        held back by 7          Wake the bud, or cut twig 7, or tie it down if it
                                can go lower. An upright twig is tied left or
                                right instead.
        too little sugar        Cut shade, old wood or stronger buds, or wake it.
        hemmed in               A shoot would run into wood, the ground, the
                                picture's edge, or room that a stronger bud has
                                claimed. Cut or tie aside that wood or bud, or tie
                                this bud's branch toward open air.
    Autumn: The wind pulls on the kites, and snaps a limb that holds too many.
    Score: A kite scores when it's caught, and again at each festival, every tenth
      year, if it's still hanging.
    """
  lines_of(page) + Kind.all.map(kind => {
    "  {kind.glyph} {kind.name.pad_end(8)} {"{kind.points}".pad_start(2)} points, {kind.habit}"
  })
}
