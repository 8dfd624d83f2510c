// The introduction, and the page of rules.
part of report

fn lines_of(text: Str) -> List<Text> { text.lines().map(line => copy line) }

pub fn introduction(seed: Int) -> List<Text> {
  page = """
    THE KITE CATCHING TREE (seed {seed})

    You have planted a tree on the windy hill where the town loses its kites, and
    you have sixty years to shape it. Only twigs (*) catch kites, and twigs soon
    age. But every cut wakes buds farther down, and those make new twigs.

    Try "tie 3 down", "cut 2" and "undo", then "next". Type "help" for the rules.
    """
  lines_of(page)
}

const indented_advice = shut_bud_advice.lines().map(line => "    {line}").join("\n")

pub fn help() -> List<Text> {
  page = """
    Commands (their first letters will do, but type "next N" and "quit" in full):
      cut N      remove branch N and all that's on it ({cuts_each_winter} cuts each winter)
      snip N     take the last step off branch N, with any bud or kite on it, if no
                 branch grows from that step (uses a cut, and wakes buds like one)
      tie N WAY  bend branch N a notch left, right, up or down ({ties_each_winter} ties each winter)
      undo       take back this winter's last cut, snip or tie
      next [N]   let one year pass, or N of them
      buds N     list branch N's buds, and what each will do this summer (free)
      ahead      show next winter as it will be if you do nothing more (free)
      map        draw the tree with its branches' numbers
      look       show this winter's page again
      kites      list the collection
      quit       end the game, which isn't saved

    Spring: Kites fly along the dotted paths, and snag on the first free twig (*).
      Wood is a twig for {twig_years} years, and holds one kite. It can be tied for {supple_years} years.
      Where free twigs share a cell, the oldest catches, or the lowest number
      among those of one age. Each still holds its own kite.
    Summer: Leaves make sugar, and the buds in the best light spend it on shoots.
      A growing tip holds back the buds below it, and less so if it's tied down.
      Old buds sleep until a cut or a snip wakes them. Kites shade the leaves.
      This summer's shoots are drawn as +. They catch nothing this spring.
      A bud that stays shut gives one of these reasons. Here's what you can do:
    {indented_advice}
    Autumn: The wind pulls on the kites, and snaps a limb that holds too many.
    Score: A kite scores when it's caught, and again at each festival, every tenth
      year, if it's still hanging.
    """
  lines_of(page) + Kind.all.map(kind => {
    "  {kind.glyph} {kind.name.pad_end(8)} {"{kind.points}".pad_start(2)} points, {kind.habit}"
  })
}
