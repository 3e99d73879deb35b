# Notes

## Rules that must always hold
1. I never hear my own voice, however my circuits overlap, and however many frames play on one tick.
2. Private talkback is heard only by the host it's meant for. The broadcast, and the mix of anyone whom no private frame addresses, is tick for tick what it would have been with no private frames.
3. All of a tick's frames are added exactly and clamped once at the end, so loud voices never wrap around into noise.
4. While a producer talks to me privately, everything else in my ear is lowered, and afterward it comes back by itself.
5. A missing frame is silence. It holds up nobody else, and no frame is played twice, or after a later one of its own kind (circuit or private) from the same session.
6. Nobody can speak or listen as me without my token, and only a producer can talk privately. A producer who listens in does so as herself, with her own token.
7. Nobody is heard on a circuit that they may not talk on, or hears one that they may not listen to, whatever their device sends.
8. While the server runs, only a producer's set changes a patch. No rejoin, and no delayed or repeated datagram, undoes a cut, even a set from before a restart. That relies on a producer's device never counting a patch's revisions ahead of the server's replies.
9. Only a producer can listen in.
10. Listening in changes nobody else's mix, and is no exception to rules 1, 2 or 7.
11. My private frames never change a reply to anyone else, or to anything of mine but my private frames.

## Other rules
PROTOCOL.md has the rules for clients.
- The broadcast is the circuits that the studio file puts on air, at full volume.
- A voice on several circuits is heard once, at the loudest of the listener's volumes for those that both of their patches leave.
- Everyone but a broadcast has a patch: the circuits that they may talk on, and those that they may listen to. It starts as the studio file's lists, where a missing list means all 32 circuits. It outlasts leaving, timing out and rejoining.
- A `talk` or `listen` list stops the server from starting if it has a circuit out of range, is on a broadcast, or is `null`.
- A producer may set or get anyone's patch, whether or not they've joined. A host or guest may only get their own.
- A frame counts on a circuit only if its speaker may talk there both when the server takes it in and on the tick that it plays. So a waiting frame still plays if a cut is lifted before its tick.
- A frame with no circuit left is silence, and isn't refused for that. Patches never change a frame's timing, or whether it's a repeat or is refused.
- A circuit that a listener may not listen to counts as volume 0 on that tick. Their subscription is kept, so the volume returns once the circuit is allowed.
- Patches don't restrict private talkback, or change ducking.
- A producer who listens in on a host or guest has that person's volumes on each tick, in place of her own, for the circuits that both of them may listen to. Both of their voices are left out. She hears no private talkback, and is never ducked.
- She hears silence while that person has no session. Only her own later subscribe or listen in, or the end of her session, stops her following them. They aren't told.
- Any request with a good session keeps it alive, even if it's then refused. That includes a frame of either kind, a set, a get and a listen in. So rules 2 and 11 compare with a producer who sends no private frames but stays joined, as by keep-alives.
- The network is trusted. There's no encryption and no defence against a flood, and a short token gets only a warning.
- A person has one id and one session. Someone who uses two ids counts as two people.
- The rules of timing, repeats and order apply to a producer's circuit frames and private frames separately, and each kind plays just as it would without the other. Their private frames share one timing, whichever host they're for.
- So a host may hear one producer's two kinds out of order, or both on one tick. The private frame is then heard in full and the circuit frame is ducked, in the same sum.
- A voice is first heard on the third tick after it arrives, which is 20 to 30 ms, so that later frames can be late or out of order. If it arrives while the server is late, the wait counts from when its newest frame is read.
- A frame that misses its tick is dropped, unless it's the speaker's newest. Then their timing starts again from it, as it does if the newest is 8 or more frames ahead of the one that's due by the clock.
- A count that goes back by less than 100 isn't refused, so its speaker is unheard for up to a second while it catches up.
- A voice gets its allowance for late frames back only when its timing restarts.
- After a network stall or skipped ticks, a voice can stay up to 80 ms behind until its speaker stops sending for a moment.
- A sum is rounded to the nearest sample, and halves go up.
- Ducking starts and ends at once, with no fade. Two producers who talk to one host don't duck each other.
- A private frame that's all zeros ducks too, so a producer's device should send them only while its key is held.
- If the server falls more than 5 ticks behind, it skips the missed ticks, and the mixes' tick numbers show the gap. If it's less late than that, it runs them at once, and frames that arrived meanwhile are still heard.
- Skipped ticks don't count toward the end of ducking, but do count toward a session's timeout. So after a stall of several seconds, even a client that kept sending may have to join again.
- A socket with no room holds the server up for at most 10 ms for each datagram, which is then lost.
- Frames that are still waiting when their speaker leaves or rejoins are dropped.
- A join is overtaken if the same person's latest join, or anyone's latest join from the same address, had a cookie that was at least as new. That holds even after their session has ended.
- Nothing is saved. The studio file and the tokens are read at startup, and after a restart everyone joins again and has the file's patch.
- At each start, the server draws one random revision below 2^52, and every patch begins at it. The date plays no part.
- A person with no token can't join. A token for a name that isn't in the studio file stops the server from starting.
