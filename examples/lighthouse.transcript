The tide has taken your boat, and the lighthouse is dark. Out past the
reef, a ship's bell clangs.

  1. Search the boathouse
  2. Go up to the lighthouse

> 2

You climb the path to the door, where the keeper sits nursing a broken
ankle.

  1. "Why is the lamp out?"
  2. "I'm only passing."
  3. Go back down.

> 1

"Why is the lamp out?" you ask.

"Dropped the oil," she says. "Then I followed it down the stairs."

  1. Laugh.
  2. Splint her ankle.

> 2

You bind her ankle to a piece of driftwood. She nods her thanks.

  1. "I'm only passing."
  2. Go back down.

> 1

"I'm only passing," you say. She looks at the sea, and then at you.

  1. Go back down.

> 1

You are back on the shingle. Out past the reef, a ship's bell clangs
again, closer.

  1. Search the boathouse
  2. Go up to the lighthouse
  3. Give up, and wait for morning

> 1

Under a heap of nets you find a can of lamp oil.

You are back on the shingle. Out past the reef, a ship's bell is lost in
the wind.

  1. Go up to the lighthouse
  2. Give up, and wait for morning

> 1

You trudge back up the path to the door, where the keeper is still
waiting.

  1. Show her the oil.

> 1

"Well, don't stand there," she says. You take the stairs two at a time.

The wick catches. Slowly, the ship's lights swing away from the reef,
and far below you someone begins to sing.

