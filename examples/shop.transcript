You have 5 coins.

  1. Buy a bun
  2. Leave

> 1

You pay.

You have 3 coins.

  1. Buy a bun
  2. Leave

> 1

You pay.

You have 1 coin.

  1. Leave

> 1

You leave with 2 in your bag.

