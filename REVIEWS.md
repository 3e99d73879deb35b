# Reviews

## 2027-01-07, second review, of 5764bb8
**One bug found.**

### Bug: a set that's repeated across a restart undoes a later cut
Circuit 0 is on air, Gus has `"talk": [2], "listen": [0, 2]`, and Pat and Sam are producers. Gus sends 100 on circuits 0 and 2. Putting him on air sets his talk to 0 and 2, and a cut sets it to 2 alone.

1. Pat puts Gus on air with revision 1, and cuts him with revision 2. She's told 2.
2. The server is killed. Pat sends a set with revision 3 to put him on air, and gets no reply.
3. The server starts again, and Sam, Gus and the broadcast rejoin. Sam gets Gus's patch, puts him on air with revision 1, and cuts him with revision 2. The broadcast is silent.
4. Pat's device repeats her unanswered set, and gets refusal 4. It joins again, and repeats the set with its new session.

**The right answer** is that Gus stays cut. Rule 8 in NOTES.md says that no delayed or repeated datagram undoes a cut, as long as no device counts ahead of the server's replies, and none did. Pat's did just what PROTOCOL.md asks: it gave "the revision that the server last told you for that person, plus 1", and repeated the set until it was answered ("Repeats are harmless"). The cut came after her set, and after the restart, so neither of README.md's limits on patches covers it.

**What the program did:** it applied the set as revision 3, and the broadcast carried all 20 of Gus's next frames. That happened in 3 runs of 3.

It also happens with one producer. After steps 1 and 2 and a restart, Pat rejoined, repeated her set, and was told 0. She put Gus on air with revision 1 and cut him with 2. A delayed copy of the repeat then put him back on air. With no restart, such a copy changed nothing.

It should be rare, since the old set has to arrive when the new server has reached the revision just before it.

### For the owner to decide
Each of these follows the written rules, but could hurt a show. The worst is first.
1. **A cue to two hosts at once is lost, with no refusal.** Pat sent each of 100 frames to Ann and then to Bob. With the same number on both copies, Ann heard 100 and Bob none. With a new number on each, they each heard 52. PROTOCOL.md allows one frame for each 10 ms, but doesn't say what follows from more. Should it, or should such a cue work?
2. **Nobody can cut a producer's stuck talkback key.** Sam's all-zero private frames held Ann's circuits at a quarter for as long as he sent them, even with his patch emptied. Ann heard Bob at 100, while Pat, listening in to find out why, heard 400.
3. **A short network stall leaves an open microphone late on air.** After a 50 ms stall, Ann's frames played 8 ticks after they were sent, up from 3, for the rest of the run. NOTES.md says that a pause ends this, but an open microphone never pauses, so it could spoil lip sync.
4. **Clock drift is made up all at once.** An open microphone with a fast clock lost 6 frames in a row each time that it had gained 60 ms. A slow one got 30 ms gaps. At 100 parts per million, that would be a break on air every 10 or 5 minutes.
5. **A server stall of under 5 s can end the broadcast's session.** With 127 talkers and a 4.5 s stall, the broadcast was timed out, though it sent a keep-alive every second. It stayed joined through 3 s, and with 3 talkers through 6 s.

### What else was tried
All of it ran against the built server on loopback, so listening on every interface wasn't tried. Nothing here went wrong.
- **A full studio.** 127 talkers on all 32 circuits, sending 1, 2, 4, 5 or 6 frames at the same moment, lost no frame on air. Nor did the last talker when the other 126 devices died together and timed out.
- **Two at once.** 2,000 races between two producers' sets each had one winner, and both were told the same. Two devices with one token take the session from each other. A second copy of the server can't share the port.
- **A change during a cue.** A host's device that became the broadcast got none of the waiting frames, and a host who rejoined got them all. A producer who left at once lost her last 3, as NOTES.md says.
- **The log.** 30,000 joins with nobody reading the log cost no tick, and closing its pipe didn't stop the server.
- **Settings.** About 45 odd ones: wrong JSON types, numbers that could wrap, repeated and escaped keys, a byte order mark, UTF-16, a link, a pipe, `TOKENS` as JSON or with stray spaces, and an IPv4-mapped address. Each worked or exited with 2.

## 2027-01-07, of 62853ae
**No bug found.**

### What was tried
All of it ran against the built server, on real sockets.
- **Mixes.** 920 random steps of subscribing, listening in, setting patches, leaving and rejoining, with cues and full-scale samples. All 1,336 mixes that were compared matched a separate model, sample for sample.
- **Timing.** Jitter up to 19 ms, repeats, losses, bursts, clocks 1% fast and slow, the largest frame numbers, network stalls, and a server stopped for 20 ms to 2 s. No frame played twice or out of order.
- **Size.** 127 talkers lost no frame on air, even with 126 of them also cueing one host, or with 40 ms stalls of the server. That used at most 6 MB.
- **Strangers.** A copied session or join from another port, near-miss tokens, 40,000 joins, 150,000 random requests, and datagrams of 0 to 65,507 bytes. Nobody got in, and nothing panicked or leaked memory.
- **Starting and stopping.** Odd names and tokens, studio files that are cut short, doubled or misspelled, IPv6, a port in use, a timeout, a restart, and README.md's examples.

### For the owner to decide
Each of these follows the written rules, but could hurt a show. The worst is first.
1. **A restart puts a cut guest back on air,** if the studio file gives him no `talk` list. Pat cut Gus, the server restarted, Gus joined again, and the broadcast carried him. Should cuts be saved, or a guest with no list start off air?
2. **A device that sends 7 to 10 frames at once loses 40 to 56% of its sound, and isn't told.** With an audio buffer of 4,096 samples (85 ms), 156 of 298 frames were heard. Batches of up to 6 lost nothing. PROTOCOL.md asks for a frame for each 10 ms, but doesn't give this limit. Should it, or should such devices work?
3. **Listening in doesn't show how quiet a guest is under a cue.** With Gus at 400 and Sam's cue at 1,000, Ann heard 1,100, of which Gus was 100. Pat, listening in on her, heard 400. This is the open question in NOTES.md.
4. **One frame with a far higher number silences its speaker's later frames of that kind, with no refusal.** After a frame numbered 2^40, none of frames 0 to 49 was heard. It takes a new session to recover. Should the device be told?
5. **A cue to a host whose device has just died isn't refused,** so the producer takes it as heard. Her session counts as joined until its 5 s are up.

You've already accepted these, and they behave as README.md's limits say:
- A set with revision 2 was ignored, a cut took revision 1, and a copy of the first set then undid the cut.
- After a 20 ms pause in which the count stopped, all 21 overtaken frames were lost. With the count kept going, none was.
- A stranger's flood of hellos from one process cost a speaker 9 of 200 frames. 20,000 wrong tokens from a local address were all answered, in under a second.

### What the proofs miss
Each of these edits, made in a scratch copy, left all 149 claims proved. The tests catch every one.
- `Studio.patched_voice` gives circuit frames the wrong speaker, so that people hear themselves, or changes their samples. The claim on `Studio.tick` uses that same helper.
- `run` skips the catch-up read before its ticks.
- `Server.join` gives every session the same key.
