VAR coins = 5
VAR buns = 0

=== shop ===
You have {coins} coin{coins != 1:s}.
+ {coins >= 2} [Buy a bun] {coins -= 2}{buns += 1} You pay. -> shop
* [Leave] You leave {buns: with {buns} in your bag|hungry}.
