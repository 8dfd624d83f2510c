# Notes

## Rules that must always hold
1. A cut takes the branch that I named, with everything growing or hanging from it, and nothing else.
2. Every cut wakes a bud farther down, between the wound and the ground.
3. A new shoot only comes from a bud that was already there.
4. A summer's growth never costs more sugar than the tree has.
5. A kite is caught only where its path meets a twig.
6. No branch ever floats: each one grows from older wood that's still on the tree.
7. A move that's refused costs me nothing, and the game lasts exactly sixty years.
