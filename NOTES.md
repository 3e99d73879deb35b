# Notes

## Open questions for the owner
- **May private frames affect the timing of the same producer's on-air frames?** Here they can, which falls short of rule 2's "in any way". Both kinds share one count and one buffer, which keeps them in order, as rule 5 asks. So a private frame that restarts the producer's timing, as after a network stall, can move or drop their on-air frames, just as a silent frame would. If four on-air frames and then four private ones arrive at once, the broadcast loses all four. None of its sound gets out. Separate buffers would stop that, but a host could then hear the two kinds out of order.

## Rules that must always hold
1. I never hear my own voice, however my circuits overlap.
2. Private talkback is heard only by the host it's meant for. It never reaches the broadcast, or changes it in any way. (The first question above is the one exception today.)
3. Voices are added exactly and clamped once at the end, so loud voices never wrap around into noise.
4. While a producer talks to me privately, everything else in my ear is lowered, and afterward it comes back by itself.
5. A missing frame is silence. It holds up nobody else, and no frame is played twice or out of order.
6. Nobody can speak or listen as me without my token, and only a producer can talk privately.

## Other rules
PROTOCOL.md has the rules for clients.
- The broadcast is the circuits that the studio file puts on air, at full volume.
- A voice on several circuits is heard once, at the loudest of the listener's volumes for them.
- No circuit is restricted. So a producer who talks on an on-air circuit is on air, and a guest can listen to the crew.
- The network is trusted. There's no encryption and no defence against a flood, and a short token gets only a warning.
- A person has one id and one session. Someone who uses two ids counts as two people.
- A voice is first heard on the third tick after it arrives, which is 20 to 30 ms, so that later frames can be late or out of order. If it arrives while the server is late, the wait counts from when its newest frame is read.
- A frame that misses its tick is dropped, unless it's the speaker's newest. Then their timing starts again from it, as it does if the newest is 8 or more frames ahead of the one that's due by the clock.
- A voice gets its allowance for late frames back only when its timing restarts.
- After a network stall or skipped ticks, a voice can stay up to 80 ms behind until its speaker stops sending for a moment.
- A sum is rounded to the nearest sample, and halves go up.
- Ducking starts and ends at once, with no fade. Two producers who talk to one host don't duck each other.
- A private frame that's all zeros ducks too, so a producer's device should send them only while its key is held.
- If the server falls more than 5 ticks behind, it skips the missed ticks, and the mixes' tick numbers show the gap. If it's less late than that, it runs them at once, and frames that arrived meanwhile are still heard.
- Skipped ticks don't count toward the end of ducking, but do count toward a session's timeout. So after a stall of several seconds, even a client that kept sending may have to join again.
- Frames that are still waiting when their speaker leaves or rejoins are dropped.
- A join is overtaken if the same person's latest join, or anyone's latest join from the same address, had a cookie that was at least as new. That holds even after their session has ended.
- Nothing is saved. The studio file and the tokens are read at startup, and after a restart everyone joins again.
- A person with no token can't join. A token for a name that isn't in the studio file stops the server from starting.
