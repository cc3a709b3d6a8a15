2. Go up to the lighthouse
1. "Why is the lamp out?"
2. Splint her ankle.
1. "I'm only passing."
1. Go back down.
1. Search the boathouse
1. Go up to the lighthouse
1. Show her the oil.
