# Notes

## Open questions about the spec
- **Can a branch rejoin inside another choice's branch?** Read to the letter, "the next rejoining
  point at its depth or shallower" sends a `* *` branch under choice A to a `- -` under choice B, and
  the reader sees text for a choice that she didn't take. Here the branches that weren't taken are
  skipped whole, with the rejoining points inside them.
- **What if the passage has no such rejoining point?** The story ends there. It never runs on into
  the next passage.
- **What can a "simple condition" ask?** How often a passage, a named choice or a named rejoining
  point has been visited. There are no variables.

## Rules that must always hold
1. A branch that ends without a jump continues at the next rejoining point at its depth or
   shallower, and never runs into a branch that I didn't choose.
2. A once-only choice never returns after I take it.
3. The same choices always produce exactly the same transcript, whether I type them or replay them.
4. Paragraphs are clean: none of my words is lost, and there are no stray spaces or empty paragraphs.
5. The check lists every broken jump, and every passage that nothing leads to.
6. Saving never loses the choices that I saved before, or overwrites my story.
