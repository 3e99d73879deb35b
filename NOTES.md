# Notes

## Rules that must always hold
1. I never hear my own voice, however my circuits overlap, and however many frames play on one tick.
2. Private talkback is heard only by the host it's meant for. The broadcast, and the mix of anyone whom no private frame addresses, is tick for tick what it would have been with no private frames.
3. All of a tick's frames are added exactly and clamped once at the end, so loud voices never wrap around into noise.
4. While a producer talks to me privately, everything else in my ear is lowered, and afterward it comes back by itself.
5. A missing frame is silence. It holds up nobody else, and no frame is played twice, or after a later one of its own kind (circuit or private) from the same session.
6. Nobody can speak or listen as me without my token, and only a producer can talk privately or listen in. She listens in as herself, with her own token.
7. Nobody is heard on a circuit that they may not talk on, or hears one that they may not listen to, whatever their device sends.
8. While the server runs, only a producer's set changes a patch. No rejoin, and no delayed or repeated datagram, undoes a cut, even a set from before a restart. That relies on a producer's device never counting a patch's revisions ahead of the server's replies.
9. Listening in changes nobody else's mix, and is no exception to rules 1, 2 or 7.
10. My private frames never change a reply to anyone else, or to anything of mine but my private frames.

## Other rules
These are the ones that SPEC.md, README.md and PROTOCOL.md don't give.

### Starting
- The server doesn't start if a token is for a name that isn't in the studio file, or if a `talk` or `listen` list has a circuit out of range, is on a broadcast, or is `null`.
- A person with no token can't join, and is otherwise like anyone who hasn't joined.
- Every patch begins at the same random revision, which is below 2^52. The date plays no part.

### Sessions
- A join is overtaken if the same person's latest join, or anyone's latest join from the same address, had a cookie that was at least as new. That holds even after their session has ended.
- Any request with a good session keeps it alive, even if it's then refused. So rules 2 and 10 compare with a producer who sends no private frames but stays joined.
- Waiting frames are dropped when their speaker's session ends. Those for a host who rejoins go to the new session.

### Mixing
- A sum is rounded to the nearest sample, and halves go up.
- A patch only silences. It never changes a frame's timing, or whether it's a repeat or is refused, and it leaves a listener's volumes as they were. So once a cut is lifted, those volumes return, and a frame that has waited since before the cut still plays.
- Any private frame ducks its host, even one of all zeros, so a producer's device should send them only while its key is held. Ducking starts and ends with no fade, and two producers who talk to one host don't duck each other.
- A person isn't told that a producer is listening in. Only her own later subscribe or listen in, or the end of her session, stops it.

### Timing
- A voice is one session's circuit frames, or its private frames for all hosts together, and plays just as it would without the other kind. It's first heard on the third tick after it arrives, which is 20 to 30 ms. If it arrives while the server is late, that wait counts from when its newest frame is read.
- A voice's timing starts again from its newest frame if that one misses its tick, or is 8 or more frames ahead of the one that's due by the clock. Short of that, a stall can leave a voice up to 80 ms behind until its speaker pauses. Any other frame that misses its tick is dropped, so a count that goes back by less than 100 is unheard for up to a second, with no refusal.
- A server that's up to 5 ticks behind runs them at once, and frames that arrived meanwhile are still heard. One that's further behind skips them, and the mixes' tick numbers show the gap. Skipped ticks don't count toward the end of ducking, but do count toward a session's timeout. So after a stall of several seconds, even a client that kept sending may have to join again.
