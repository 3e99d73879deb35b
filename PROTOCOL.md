# The protocol

Each message is one UDP datagram. It begins with the bytes `T`, `B` and 1 (the version), and then a byte for its kind. Numbers are big-endian. A datagram of the wrong size, or with a field out of range, gets no reply.

| Field | Bytes | Meaning |
|-|-|-|
| session | 17 | The person's id from the studio file, and then a random key |
| samples | 960 | 480 signed 16-bit samples, which is 10 ms of mono audio at 48 kHz |
| number, revision, tick | 8 | A count, from 0 to 2^56 |
| circuits | 4 | Bit n is set to talk on circuit n. Bit 0 is the lowest |
| volumes | 32 | A percentage for each circuit in turn, from 0 (not subscribed) to 200 |
| host | 1 | A host's id from the studio file |
| person | 1 | An id, from 0 to 127 |
| talk, listen | 4 | Bit n is set if that person may talk on circuit n, or listen to it |
| joined | 1 | 1 if that person has a session, or else 0 |
| cookie | 40 | Good for 10 seconds, at the address and port that it was sent to |

## From a client

| Kind | Request | Fields | Reply, unless it's refused |
|-|-|-|-|
| `01` | hello | 40 bytes of padding | cookie |
| `02` | join | cookie, and then the token in UTF-8 | welcome |
| `03` | keep alive | session | |
| `04` | leave | session | |
| `05` | subscribe | session, revision, volumes | subscribed |
| `06` | talk | session, number, circuits, samples | |
| `07` | talk privately | session, number, host, samples | |
| `08` | set patch | session, person, revision, talk, listen | patch |
| `09` | get patch | session, person | patch |
| `0a` | listen in | session, revision, person | subscribed |

## From the server

| Kind | Message | Fields |
|-|-|-|
| `81` | cookie | cookie |
| `82` | welcome | session |
| `83` | subscribed | the revision that's in force |
| `84` | mix | session, tick, samples |
| `85` | patch | person, revision, talk, listen, joined |
| `ff` | refused | one byte, from the table below |

| Code | Meaning |
|-|-|
| 1 | The cookie is wrong or expired, a later join has overtaken this one, or this join's session has already ended. Say hello again |
| 2 | The token is wrong |
| 3 | The token can't be checked now, as after many wrong ones from a public address. Try later |
| 4 | There's no such session at this address. Join again |
| 5 | This role may not do that |
| 6 | That person isn't a host, or hasn't joined, so nobody heard the frame |
| 7 | That person is a broadcast, or isn't in the studio file, so they have no patch |
| 8 | That person isn't a host or guest in the studio file, so nobody can listen in on them |
| 9 | The frame's number is 100 or more below the highest of its kind that the server has taken from this session, so nobody heard it. If this keeps happening, join again |
| 10 | This session has a private frame with the same number waiting to play for a different host, so nobody heard this one |

## Frames
Circuit frames and private frames are two kinds. Only a session's own frames of the same kind decide whether a frame gets refusal 9 or 10.

- Refusal 4 comes before 5, 5 before 6, and 6 before 9 and 10.
- A frame that gets 9 or 10 keeps its session alive, and changes nothing else. Other late or repeated frames get no reply.

## Patches
A person's patch is the circuits that they may talk on, and those that they may listen to. Frames and subscribes can name other circuits without being refused, but nothing is heard on those.

- A producer may set or get anyone's patch, whether or not that person has joined. A host or guest may only get their own, as for an on-air light. Refusal 4 comes before 5, and 5 before 7.
- Each patch has its own revision, which starts at a random number each time that the server does. A set replaces both lists, but only if its revision is exactly one more than the one in force. Either way, the reply gives what's now in force.
- So a set that's based on a revision from before a restart changes nothing after it. The new revision may be lower or higher than the old one, and needs all 8 bytes.

## Listening in
From the tick after a producer listens in on a host or guest, she hears what they hear, at their levels, instead of her own subscription. It follows their subscribes and their patch. Her mixes still have her session, and go to her address.

- Her mix never has her own voice, a circuit that her own patch forbids, or a host's private talkback and its ducking.
- It takes the place of a subscribe. The two share her session's revision, and each needs a higher one than is in force. So a later subscribe ends it, and a new session starts without it.
- The person needn't have joined. She hears silence while they have no session, and follows them again when they join.
- Several producers may listen in on one person.
- Refusal 4 comes before 5, and 5 before 8, whatever the revision. A refused request leaves the revision, and what she hears, as they were.

## What a client has to do
- **Repeat hello, join, subscribe, listen in, set patch and get patch until they're answered.** Repeats are harmless.
- **Use one socket for one person.** A join ends that person's other session, and any other session at that address and port.
- **Send something every second or so.** A session ends after 5 seconds with no request, even the broadcast's.
- **Subscribe after each join.** A session starts with no circuits. Each subscribe replaces all of the volumes, and needs a higher revision than the last subscribe or listen in.
- **Give a set the revision that the server last told you for that person, plus 1.** If it hasn't told you one, get the patch first. Never count ahead of the replies. Such a set changes nothing at first, but a delayed copy could arrive when its revision is the next one, and undo a cut.
- **Compare a set's reply with the lists that you sent.** If they differ, your set isn't in force, even if the revision is yours. So a cut that another producer has beaten needs a new set.
- **Add 1 to the number for each frame,** with one count for both kinds of talk, and one frame of either kind for each 10 ms. It can start anywhere, but to go back takes a new session. The server times and orders each kind by itself, so a number that one kind has used is still new to the other.
- **Send at most 4 frames at once,** which is an audio buffer of 40 ms. Batches of 4 lose nothing when the network's delay varies by 20 ms, but batches of 5 or 6 can. Larger ones lose sound on any network: of 8 frames every 80 ms, half are heard. Frames that are lost this way get no refusal.
- **If you keep getting refusal 9, join again,** starting from a new hello, since a repeat of your last join gets the same session. Either your count has gone back, or a stray frame had a far higher number, and nobody hears you. A few of them may only be frames that the network held up.
- **Talk privately to one host at a time.** If you send one frame to two hosts with the same number, only the first to arrive is heard. The other gets refusal 10, unless the first has already played. With a new number on each copy, each host hears about half of the frames and nothing is refused, since that looks like quick switching.
- **Keep counting through a pause,** by 1 for each 10 ms. The count may stop, but the frames after a short pause then look late. That uses up the voice's 20 ms allowance for frames that really are late or overtaken, and it only comes back when the voice's timing restarts.
- **Play mixes in the order of their ticks,** and ignore any that have another session. One is sent on every tick, even if it's silent.
