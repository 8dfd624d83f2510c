# Reviews

## 2027-01-07, at 63acbf8, after `snip` was added
**No bug found.**

### What I tried
- 400 whole games on the built program, on seeds 0 to 99, with about 13,000 snips, 4,000 cuts and
  9,000 ties, and with undos and refused moves among them. Each winter's print was compared with a
  separate model, which took only the weather, and the shoots' headings and lengths, from the program.
  They agreed on refusals, woken buds, fallen kites, the allowance, the branch list, the picture's
  twigs, shoots and kites, `map`, `ahead`, catches, sugar, each bud's light and reason, breaks and the
  score. No line passed 79 columns. The best game scored 1,240, and 300 idle ones averaged 459.
- The snip ticket's cases, and the last winter, with `ahead` and a `next` that runs past it.
- Odd input: signs, leading zeros, fractions, the largest and smallest numbers and seeds, capitals,
  CRLF, NUL, no last newline, a 200 MB line, closed input, and the game piped into itself.
- Speed: `next 60` takes 6 ms, and 10,000 snips and undos take 1.4 s.

### For the owner to decide
These follow the rules as written, but could cost or puzzle a player.
1. **`no sugar left` can be said with most of the sugar unspent.** With seed 25, after `snip 2`, `next`
   and `snip 4`, a woken bud gets that reason, and the year then grows `on 20 of 55 sugar`. A second
   bud needs 56, at 28 each, and the game never gives that number.
2. **Some of `help`'s advice on shut buds can't be followed.**
   - It says to tie down a twig that holds a bud back, but an upright one has to be tied left or right.
     With seed 7, after `tie 3 up`, `buds 1` has `held back by 3`, and `tie 3 down` is refused.
   - It says to wake a bud that's `too deeply asleep`, but a snip takes the bud at a bare end, and
     there's nothing above it to cut. With seed 7, after `next 30`, that's bud 2 in `buds 14`.
   - It blames `hemmed in` on wood, but the ground does it too. With seed 69, after `s 2`, `n`, `s 4`,
     `t 4 left`, `s 3`, `n`, `s 5`, `t 6 down`, `n`, `t 5 up` and `t 5 right`, that's bud 2 in `buds 6`.
3. **A tie can make a snip take a kite that it would have left.** With seed 17, after `next 2`, `snip 4`
   leaves Jun's violet diamond, but `tie 4 up` and then `snip 4` brings it down. The tie doesn't say
   that the kite slid. The snip does say that it fell, and `undo` brings it back.
4. **`Another branch grows from its last step. Cut that one first.` doesn't say which branch,** and the
   list doesn't show which step a branch grows from. With seed 3, try `next` and `snip 2`. This is the
   open question in NOTES.md, and came up six times for every ten snips that worked.
5. **`map` can leave out a number even on a tiny tree.** With seed 7, `snip 3`, `snip 3`, `tie 3 up` and
   `snip 2` leave no room for 3. A third of my maps left one out, and each said so.

### What's called proved
In a scratch copy I made three slips at once, and all 144 claims were still proved: naming the trunk
as the twig in every `held back by`, having `buds` give every bud the same reason, and putting every
kite at its branch's foot, for both the picture and its shade. The program has none of these faults,
and has tests on all three. README.md now calls those parts only tested. It also now says that a tie
moves what the branch carries, that the trunk never snaps, and that a bud opens for each 28 sugar.
