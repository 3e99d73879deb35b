# Notes

## Open questions for the owner
- **What is the broadcast mix made of?** The spec doesn't say. Here it's the circuits that the studio file puts on air, at full volume.
- **How loud is a voice that arrives on two circuits?** Here it's heard once, at the louder of the listener's two volumes. Adding them would make a person jump in level by pressing a second key.
- **Are any circuits restricted?** Here hosts, guests and producers may all talk on and listen to any circuit. So a producer who talks on an on-air circuit is on air, and a guest can listen to the crew.
- **Is the studio's network trusted?** Here everyone needs a token, but nothing is encrypted. Whoever can capture the traffic can hear private talkback and copy tokens.

## Rules that must always hold
1. I never hear my own voice, however my circuits overlap.
2. Private talkback is heard only by the host it's meant for. It never reaches the broadcast, or changes it in any way.
3. Voices are added exactly and clamped once at the end, so loud voices never wrap around into noise.
4. While a producer talks to me privately, everything else in my ear is lowered, and afterward it comes back by itself.
5. A missing frame is silence. It holds up nobody else, and no frame is played twice or out of order.
6. Nobody can speak or listen as me without my token, and only a producer can talk privately.
