# Reviews

## 2027-01-07, at 63acbf8, after `snip` was added
**No bug found.**

### What I tried
- 400 whole games on the built program, on seeds 0 to 99, with about 13,000 snips, 4,000 cuts and
  9,000 ties, and with undos and refused moves among them. Each winter's print was compared with a
  separate model, which took only the weather, and the shoots' headings and lengths, from the program.
  They agreed on refusals, woken buds, fallen kites, the allowance, the branch list, the picture's
  twigs, shoots and kites, `map`, `ahead`, catches, sugar, each bud's light and reason, breaks and the
  score. No line passed 79 columns. The best game scored 1,240, and 300 idle ones averaged 459.
- The snip ticket's cases, and the last winter, with `ahead` and a `next` that runs past it.
- Odd input: signs, leading zeros, fractions, the largest and smallest numbers and seeds, capitals,
  CRLF, NUL, no last newline, a 200 MB line, closed input, and the game piped into itself.
- Speed: `next 60` takes 6 ms, and 10,000 snips and undos take 1.4 s.

### For the owner to decide
These follow the rules as written, but could cost or puzzle a player.
1. **`no sugar left` can be said with most of the sugar unspent.** With seed 25, after `snip 2`, `next`
   and `snip 4`, a woken bud gets that reason, and the year then grows `on 20 of 55 sugar`. A second
   bud needs 56, at 28 each, and the game never gives that number.
2. **Some of `help`'s advice on shut buds can't be followed.**
   - It says to tie down a twig that holds a bud back, but an upright one has to be tied left or right.
     With seed 7, after `tie 3 up`, `buds 1` has `held back by 3`, and `tie 3 down` is refused.
   - It says to wake a bud that's `too deeply asleep`, but a snip takes the bud at a bare end, and
     there's nothing above it to cut. With seed 7, after `next 30`, that's bud 2 in `buds 14`.
   - It blames `hemmed in` on wood, but the ground does it too. With seed 69, after `s 2`, `n`, `s 4`,
     `t 4 left`, `s 3`, `n`, `s 5`, `t 6 down`, `n`, `t 5 up` and `t 5 right`, that's bud 2 in `buds 6`.
3. **A tie can make a snip take a kite that it would have left.** With seed 17, after `next 2`, `snip 4`
   leaves Jun's violet diamond, but `tie 4 up` and then `snip 4` brings it down. The tie doesn't say
   that the kite slid. The snip does say that it fell, and `undo` brings it back.
4. **`Another branch grows from its last step. Cut that one first.` doesn't say which branch,** and the
   list doesn't show which step a branch grows from. With seed 3, try `next` and `snip 2`. This is the
   open question in NOTES.md, and came up six times for every ten snips that worked.
5. **`map` can leave out a number even on a tiny tree.** With seed 7, `snip 3`, `snip 3`, `tie 3 up` and
   `snip 2` leave no room for 3. A third of my maps left one out, and each said so.

### What's called proved
In a scratch copy I made three slips at once, and all 144 claims were still proved: naming the trunk
as the twig in every `held back by`, having `buds` give every bud the same reason, and putting every
kite at its branch's foot, for both the picture and its shade. The program has none of these faults,
and has tests on all three. README.md now calls those parts only tested. It also now says that a tie
moves what the branch carries, that the trunk never snaps, and that a bud opens for each 28 sugar.

## 2027-01-07, at 250579e, a second look at the same code
**No bug found.** I looked at what the last review took on trust, and at trees that random play
seldom grows. As the issue asked, I didn't check what README.md calls proved.

### What I tried
- **Shoots.** A separate model checked 59,000 shoots in 595 whole games on the built program, on seeds
  1000 to 1594. Each heading was one that the bud could choose, and the lengths, the order of turns,
  `hemmed in` and `no sugar left` all agreed. So did catches, light, sugar, breaks and the score. The
  model's rules came from NOTES.md and the code, so it would share a mistake in the design.
- **Extreme trees.** Those games aimed at wide, leaning, tall, dense, drooping and bare trees, and at
  sliding kites by ties and snips. They reached the picture's top and side, 124 branches, and kites in
  the outermost column. Twigs, `+`, kites' letters, `map` and the `kites` list were right, and no line
  passed 79 columns. A bare trunk sprouted in all 1,688 such summers. No game reached the forecast's
  `too little for a shoot`.
- **Weather,** for 36,000 years, printed by a scratch copy. Outside festivals the winds were 50%
  breezes, 33% gales and 17% storms. Every festival had a breeze and a fourth kite. No path had a gap,
  and the kites' mean height rose from 8 to 14.
- **Replays.** Each of the 595 games printed the same when run again. And 300 games with no snips
  printed exactly what the build from before the ticket (6a54f1b) prints.
- **A real terminal,** with backspace, pasted lines, Ctrl-D and Ctrl-C. Also wrong options, a
  byte-order mark, a folder as input, and a full or closed output. Each failure gave a message.

### For the owner to decide
These follow the rules as written. The last review's five points are still open too.
1. **One wrong key can spoil or end a game, with no question asked.** `n` is beside `b`, and both take
   a number. With seed 7, after `next 30`, typing `n 14` for `b 14` passes fourteen years, and `undo`
   can't bring them back. `q` is beside `a`, and ends a game that isn't saved.
2. **A tie can lay one twig along another, and no rule says which of them then catches.** With seed
   1059, after `tie 2 up` and `tie 3 up`, the picture shows one twig, and it catches two kites. In all
   905 such catches, the twig that grew first took the kite. The forecast names it correctly.
3. **A hanging kite can be missing from the picture.** NOTES.md allows this, and it hid about 4% of
   mine, whose shade still counted. With seed 1150, try `tie 3 up`, `tie 2 up` and `next`. The list of
   branches does show the kite.
