// A short story that uses most of the format.

=== shore ===
{The tide has taken your boat, and the lighthouse is dark.|You are back on the shingle.}
Out past the reef, a ship's bell {&clangs|clangs again, closer|is lost in the wind}.

* (oil) [Search the boathouse]
  Under a heap of nets you find a can of lamp oil. -> shore
+ [Go up to the lighthouse] You {climb|trudge back up} the path <> -> door
+ {door} [Give up, and wait for morning]
  By dawn the beach is covered in oranges and splintered oak. -> END

=== door ===
to the door, where the keeper {sits nursing a broken ankle|is still waiting}.

- (talk)
* "Why is the lamp out?"[] you ask.

  "Dropped the oil," she says. "Then I followed it down the stairs."
  * * Laugh[.]ing seems unwise, but you do it anyway.
  * * (kind) [Splint her ankle.] You bind her ankle to a piece of driftwood.
  - - She {kind: nods her thanks|glares}. -> talk
* "I'm only passing[."]," you say. She looks at the sea, and then at you. -> talk
* {oil} [Show her the oil.] "Well, don't stand there," she says.
+ {not oil} [Go back down.] -> shore
- You take the stairs two at a time. -> lamp

=== lamp ===
The wick catches. Slowly, the ship's lights swing away from the reef
{kind: , and far below you someone begins to sing}.
