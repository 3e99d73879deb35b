# Reviews

## 2027-01-07, of 62853ae
**No bug found.**

### What was tried
All of it ran against the built server, on real sockets.
- **Mixes.** 920 random steps of subscribing, listening in, setting patches, leaving and rejoining, with cues and full-scale samples. All 1,336 mixes that were compared matched a separate model, sample for sample.
- **Timing.** Jitter up to 19 ms, repeats, losses, bursts, clocks 1% fast and slow, the largest frame numbers, network stalls, and a server stopped for 20 ms to 2 s. No frame played twice or out of order.
- **Size.** 127 talkers lost no frame on air, even with 126 of them also cueing one host, or with 40 ms stalls of the server. That used at most 6 MB.
- **Strangers.** A copied session or join from another port, near-miss tokens, 40,000 joins, 150,000 random requests, and datagrams of 0 to 65,507 bytes. Nobody got in, and nothing panicked or leaked memory.
- **Starting and stopping.** Odd names and tokens, studio files that are cut short, doubled or misspelled, IPv6, a port in use, a timeout, a restart, and README.md's examples.

### For the owner to decide
Each of these follows the written rules, but could hurt a show. The worst is first.
1. **A restart puts a cut guest back on air,** if the studio file gives him no `talk` list. Pat cut Gus, the server restarted, Gus joined again, and the broadcast carried him. Should cuts be saved, or a guest with no list start off air?
2. **A device that sends 7 to 10 frames at once loses 40 to 56% of its sound, and isn't told.** With an audio buffer of 4,096 samples (85 ms), 156 of 298 frames were heard. Batches of up to 6 lost nothing. PROTOCOL.md asks for a frame for each 10 ms, but doesn't give this limit. Should it, or should such devices work?
3. **Listening in doesn't show how quiet a guest is under a cue.** With Gus at 400 and Sam's cue at 1,000, Ann heard 1,100, of which Gus was 100. Pat, listening in on her, heard 400. This is the open question in NOTES.md.
4. **One frame with a far higher number silences its speaker's later frames of that kind, with no refusal.** After a frame numbered 2^40, none of frames 0 to 49 was heard. It takes a new session to recover. Should the device be told?
5. **A cue to a host whose device has just died isn't refused,** so the producer takes it as heard. Her session counts as joined until its 5 s are up.

You've already accepted these, and they behave as README.md's limits say:
- A set with revision 2 was ignored, a cut took revision 1, and a copy of the first set then undid the cut.
- After a 20 ms pause in which the count stopped, all 21 overtaken frames were lost. With the count kept going, none was.
- A stranger's flood of hellos from one process cost a speaker 9 of 200 frames. 20,000 wrong tokens from a local address were all answered, in under a second.

### What the proofs miss
Each of these edits, made in a scratch copy, left all 149 claims proved. The tests catch every one.
- `Studio.patched_voice` gives circuit frames the wrong speaker, so that people hear themselves, or changes their samples. The claim on `Studio.tick` uses that same helper.
- `run` skips the catch-up read before its ticks.
- `Server.join` gives every session the same key.
