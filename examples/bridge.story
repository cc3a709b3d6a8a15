A troll guards the bridge.

* Pay the toll.
  He bites your coin.
* Sing him a song.
  He wipes away a tear.
- Then he waves you across. -> town

=== town ===
You reach the town by dusk.
