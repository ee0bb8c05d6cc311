# Reviews

## 2027-01-08, of commit 4454280
I read the spec, the tickets and all of the driver, and ran it on the simulator through tests that aren't committed. They tried lockouts against searches, routine tests, faults of either link and jumps in the numbering, and also changing delays, late calls, long stalls, a new driver, the largest settings and the main gaps that README.md names. Then 8,000 random histories each ended with one link sound and in service. In 165 of them the audio didn't come clear, each time because that link was out of range or still failed for an old test (questions 3 and 4). Nothing panicked.

Unless it says otherwise, each input starts from `Rig.settled()`: default settings, delays of 8 on A and 48 on B, and the calls on A after 1,000 frames.

### Bugs
**1. After a release, a search moves the calls from the clear link to the garbled one, and leaves them there.** There are two ways in.
- Lock out B, set A's `altered_bits` to 4, and run 8,000 frames. Call `release(:b)` and `request_switch(:b)` before the next `service`. The request is granted, but 74 frames later the driver switches back to A for "the links' audio differs", and stays. Of the 80,000 frames after the release, 79,926 are garbled.
- Lock out B, and cut A for one tick, so that B takes the calls. After 300 frames, set B's `altered_bits` to 4. Five minutes later the calls go back to A, and are clear. Release B, with its route still altered as in the ticket's case 6. The driver switches to B 34 frames later, and stays. Of the next 80,000 frames, 79,966 are garbled.

The calls should end on the link that had them when the search got going: B, which the operator chose, and A, where the lockout kept them. README.md says that if the standby's route is at fault, the calls are only on it "until the other card has passed and is aligned again". The journal does say that both cards passed, and a request then mends it. Both results follow the letter of NOTES.md's rules on the return, so those need to change too. As they stand, the exception for an operator's move is what undoes that move.

**2. A link that loses half its frames can stay healthy, with no alarm.** Change B's `delay` between 28 and 48 every 20 ticks, as a flapping route would, for 80,000 frames. Then cut A, and go on for 80,000 more. The far end's numbers never jump.

B should have an alarm, since rule 8 says that a link that keeps dropping frames raises one. It never gets any, and `health(:b)` is `healthy` while 39,975 frames are silent. The only sign is "numbers on B went back by 20", 200 times a second, which says nothing of lost audio. A flap of 4 frames every 100 ticks also loses 2% of the frames with no alarm. NOTES.md excuses a jump in the numbers from the count of errors, but makes no exception to rule 8.

**3. A call that's exactly 16 ticks late loses a frame, and counts against both sound links.** This one is small. With both delays at 8, send 17 frames, so that the call for the first is 16 ticks (2 ms) late, and make up all 17 calls. Do that ten times, 200 frames apart.

Nothing should be lost or raised, since README.md allows "as many as 16 ticks late", and rule 8 agrees. Ten frames are silent, and both links get "errors". At 15 ticks late, all is well.

### For the owner to decide
README.md or NOTES.md allows each of these, but each could hurt a caller.
1. **Should a lockout give way to a link that's known to differ?** The ticket says that the driver keeps the calls on the other link. With B locked out, its `altered_bits` at 4 and the mismatch recorded, a cut of A for one tick put the calls on B for five minutes. That garbled 2,400,014 frames to save one, and a request to go back to A was refused with "the link is still waiting after a repair".
2. **Should a locked-out link that has failed be a last resort?** This is open in NOTES.md too. With B locked out, and either mended after a failed test or at a delay of 100, a cut of A silenced 79,935 of the next 80,000 frames. An operator's test of the mended B is refused then, so only a release helps.
3. **Should a mended standby be retested while the active link drops frames?** B failed a test and was mended, and A began to lose one frame in 50. B got no test in 80,000 frames, and 1,599 were silent. Requests to test B and to switch to it were both refused, so an operator has no call that helps.
4. **Should an operator be able to force the calls onto a sound link that's out of range?** With B at a delay of 100 and A losing one frame in 12, 6,662 of 80,000 frames were silent, and the calls stayed on A. A jump back of just 30 in the far end's numbers also leaves B out of range for good.
5. **Should a jump in the numbers leave the calls on a locked-out link?** With B locked out, a jump forward of 200 put A out of range, so B took the calls and kept them. A request for A was refused. When B was then cut, as a technician would, there was a pause of 66 frames.
6. **Should the only link in service be tested while a locked-out one stands in for it?** If A's routine test is due, it starts as soon as B takes the calls for one damaged frame. B then had them for 74 frames and not one, with A in loopback for the first 8.
7. **Should operators be told when nothing watches the active card?** With B cut, a stuck bit in A garbled 79,935 of 80,000 frames, with A healthy and no mismatch. A is also left healthy if both cards get the same stuck bit, or if it gets one after passing in a mismatch that still stands.
8. **Is a faulty card better than severe errors?** With B failed for a stuck bit and A losing one frame in 9, the calls moved to B and stayed, so every frame was garbled.
9. **Should a lockout and a wait outlast a driver?** B was locked out and had just been cut. A new driver tested it after 66 frames, and granted a switch to it after 400.

## 2027-01-08, of commit 2c3edee
A second review of the same code, looking where the first didn't, so its three bugs still stand. Through tests that aren't committed, I tried ticks that fall during a call of `service`, links that keep dropping out, and mismatches that meet a second fault or a lull in the calls. I also ran the demo, and README.md's example from a new project, which prints what README.md shows.

In 4,000 random patterns of dropouts on one link, with late calls and frequent tests, that link never stayed healthy and a sound partner always did. In 2,000 runs with ticks during calls, there were false alarms (bug 1), but no false jump, failed test or mismatch. Nothing panicked.

Each input has default settings and delays of 8 on A and 48 on B, and begins with the calls on A after 1,000 frames.

### Bugs
**1. If a tick falls during a late call, sound links get alarms, and the standby can fail.** The simulator alone can't show this, since it only ticks between calls. Wrap it in a provider of `Cards` that can `send` the next frame just before the first `receive(:b)` of a call. That's a call which is just under one tick late. Make up the call for that tick straight afterwards.
- Do that once in 800 frames, for 80,000 frames. Both links get "errors" within a second. A's alarm clears, but B stays degraded, and a request to switch to it is refused with "the link has too many errors".
- Do it once in 8 frames, and B fails with "severe errors". Then damage one frame in 2,000 on A. All 20 such frames are lost, though B delivered each in time.

There should be no alarm and no loss, since rule 8 says that calls up to 16 ticks late raise none on a sound link. Neither card dropped a frame for the lateness, and nothing in hardware.stet or README.md says that frames can't arrive during a call. If the same tick comes just before the call, both links stay healthy and nothing is lost.

**2. The calls stay on a failed link that loses half its frames, though a clean one is delivering out of range.** Set B's `delay` to 100, and run 1,000 frames. Then make A `mute` for the first 64 ticks of every 128, for 80,000 frames.

The driver should realign to B, at the cost of one pause. Both links have failed and keep lacking the frame that's due, and README.md says that "it does realign when both links have run out". It does if the same gaps are cuts (66 frames silent) or damaged frames (834). Here it never does: 39,999 frames are silent, and a request for B is refused with "the link has failed". Gaps of 40 ticks in every 200 likewise silence 16,000 frames. This isn't the first review's question 4, where A is only degraded.

It also goes the wrong way. With B at a delay of 300 and dropping out like that, and A losing one frame in 9, the driver left A for B and stayed there. Then 34,917 of 80,000 frames were silent, where A would have lost under 9,000.

### For the owner to decide
README.md or NOTES.md allows each of these, but each could hurt a caller.
1. **Should one damaged frame undo an operator's choice in a mismatch?** With A's `altered_bits` at 4, both cards passed, and an operator moved the calls to B, as README.md advises. One damaged frame on B sent them back to A for good, and 79,975 of the next 80,000 frames were garbled. The journal says only "a frame was missing". README.md doesn't suggest locking the bad link out.
2. **Should a search wait for a healthy standby while the active card garbles every frame?** With a stuck bit in A, and B losing one frame in 1,000, B passed its test but never got the calls. Of 80,000 frames, 79,935 were garbled, with A still healthy. If B had instead just been cut for one tick, the garbling lasted five minutes. A request for B was refused in both cases.
3. **Should a search's return wait for the whole of `restore_wait`?** With B's `altered_bits` at 4, the search moved the calls from a clear A to B, and A was then cut for one tick. The calls stayed on B for five minutes, which garbled 2,400,080 frames, and a request for A was refused.
4. **Should any failed test end a mismatch?** With B's `altered_bits` at 4, and A carrying clear audio but losing its probes, the search moved the calls to B and failed A. Of 80,000 frames, 79,934 were garbled, with B healthy, `has_mismatch()` false and a request for A refused.
5. **Should a second of silence end a mismatch?** An `altered_bits` of 4 leaves A-law silence as it is, so the links agree in a lull. With that on B, and half a second of sound in every two, there were ten searches in 20 s. Each moved the calls to B, and 733 frames were garbled in all, though A was clear throughout.
