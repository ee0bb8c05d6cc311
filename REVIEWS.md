# Reviews

## 2027-01-08, of commit 4454280
I read the spec, the tickets and all of the driver, and ran it on the simulator through tests that aren't committed. They tried lockouts against searches, routine tests, faults of either link and jumps in the numbering, and also changing delays, late calls, long stalls, a new driver, the largest settings and the main gaps that README.md names. Then 8,000 random histories each ended with one link sound and in service. In 165 of them the audio didn't come clear, each time because that link was out of range or still failed for an old test (questions 3 and 4). Nothing panicked.

Unless it says otherwise, each input starts from `Rig.settled()`: default settings, delays of 8 on A and 48 on B, and the calls on A after 1,000 frames.

### Bugs
**1. After a release, a search moves the calls from the clear link to the garbled one, and leaves them there.** There are two ways in.
- Lock out B, set A's `altered_bits` to 4, and run 8,000 frames. Call `release(:b)` and `request_switch(:b)` before the next `service`. The request is granted, but 74 frames later the driver switches back to A for "the links' audio differs", and stays. Of the 80,000 frames after the release, 79,926 are garbled.
- Lock out B, and cut A for one tick, so that B takes the calls. After 300 frames, set B's `altered_bits` to 4. Five minutes later the calls go back to A, and are clear. Release B, with its route still altered as in the ticket's case 6. The driver switches to B 34 frames later, and stays. Of the next 80,000 frames, 79,966 are garbled.

The calls should end on the link that had them when the search got going: B, which the operator chose, and A, where the lockout kept them. README.md says that if the standby's route is at fault, the calls are only on it "until the other card has passed and is aligned again". The journal does say that both cards passed, and a request then mends it. Both results follow the letter of NOTES.md's rules on the return, so those need to change too. As they stand, the exception for an operator's move is what undoes that move.

**2. A link that loses half its frames can stay healthy, with no alarm.** Change B's `delay` between 28 and 48 every 20 ticks, as a flapping route would, for 80,000 frames. Then cut A, and go on for 80,000 more. The far end's numbers never jump.

B should have an alarm, since rule 8 says that a link that keeps dropping frames raises one. It never gets any, and `health(:b)` is `healthy` while 39,975 frames are silent. The only sign is "numbers on B went back by 20", 200 times a second, which says nothing of lost audio. A flap of 4 frames every 100 ticks also loses 2% of the frames with no alarm. NOTES.md excuses a jump in the numbers from the count of errors, but makes no exception to rule 8.

**3. A call that's exactly 16 ticks late loses a frame, and counts against both sound links.** This one is small. With both delays at 8, send 17 frames, so that the call for the first is 16 ticks (2 ms) late, and make up all 17 calls. Do that ten times, 200 frames apart.

Nothing should be lost or raised, since README.md allows "as many as 16 ticks late", and rule 8 agrees. Ten frames are silent, and both links get "errors". At 15 ticks late, all is well.

### For the owner to decide
README.md or NOTES.md allows each of these, but each could hurt a caller.
1. **Should a lockout give way to a link that's known to differ?** The ticket says that the driver keeps the calls on the other link. With B locked out, its `altered_bits` at 4 and the mismatch recorded, a cut of A for one tick put the calls on B for five minutes. That garbled 2,400,014 frames to save one, and a request to go back to A was refused with "the link is still waiting after a repair".
2. **Should a locked-out link that has failed be a last resort?** This is open in NOTES.md too. With B locked out, and either mended after a failed test or at a delay of 100, a cut of A silenced 79,935 of the next 80,000 frames. An operator's test of the mended B is refused then, so only a release helps.
3. **Should a mended standby be retested while the active link drops frames?** B failed a test and was mended, and A began to lose one frame in 50. B got no test in 80,000 frames, and 1,599 were silent. Requests to test B and to switch to it were both refused, so an operator has no call that helps.
4. **Should an operator be able to force the calls onto a sound link that's out of range?** With B at a delay of 100 and A losing one frame in 12, 6,662 of 80,000 frames were silent, and the calls stayed on A. A jump back of just 30 in the far end's numbers also leaves B out of range for good.
5. **Should a jump in the numbers leave the calls on a locked-out link?** With B locked out, a jump forward of 200 put A out of range, so B took the calls and kept them. A request for A was refused. When B was then cut, as a technician would, there was a pause of 66 frames.
6. **Should the only link in service be tested while a locked-out one stands in for it?** If A's routine test is due, it starts as soon as B takes the calls for one damaged frame. B then had them for 74 frames and not one, with A in loopback for the first 8.
7. **Should operators be told when nothing watches the active card?** With B cut, a stuck bit in A garbled 79,935 of 80,000 frames, with A healthy and no mismatch. A is also left healthy if both cards get the same stuck bit, or if it gets one after passing in a mismatch that still stands.
8. **Is a faulty card better than severe errors?** With B failed for a stuck bit and A losing one frame in 9, the calls moved to B and stayed, so every frame was garbled.
9. **Should a lockout and a wait outlast a driver?** B was locked out and had just been cut. A new driver tested it after 66 frames, and granted a switch to it after 400.
