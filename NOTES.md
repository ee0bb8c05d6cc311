# Notes

## Rules that must always hold
1. While the links are aligned, a switch never loses or repeats a frame.
2. The calls are never moved from a healthy link to a failed one, even if an operator asks.
3. The link that carries the calls is never in a loopback test.
4. Operators don't hear silence while a working link has the frame, unless the selector is stuck.
5. A repaired link isn't trusted until it has been free of alarms for the whole wait, except to take the calls back from a link that's locked out.
6. Every switch is recorded, with its cause.
7. The calls don't stay on a card that failed its last test while the other link is delivering, and has no alarm but "errors" or "delay out of range", unless the selector is stuck.
8. A link that keeps dropping frames raises an alarm, though frames that are lost to a flapping delay raise none. Neither tests nor late calls raise one on a sound link, wherever in a call a tick falls, but each call must be less than 16 ticks late.
9. If one card keeps garbling the audio from a mismatch on, and both links are otherwise sound and healthy, then within 1,000 frames of the mismatch that card has failed its test and doesn't have the calls, unless the selector is stuck or an operator intervenes, as by a lockout.
10. Links that carry the same samples never have a mismatch. A mismatch by itself never fails a link, and a switch that's made for it never loses or repeats a frame.
11. If both cards pass, a search undoes its own last move, and nobody else's.
12. No test of a locked-out link starts unless an operator asks for it.
13. No request moves the calls to a locked-out link, and the driver only does so for rule 4, for rule 7 or when both links have failed. In those cases a lockout never keeps the calls off it.

## Other rules
These are the ones that neither SPEC.md nor README.md gives.

**Frames and timing**
- The hardware has an E1's shape, with one-byte samples and a 16-bit number on each frame. Both links and the driver run on one clock, and only the audio toward the operators is switched.
- The timing comes from the first link to deliver, or the selected one if both do, and `max_skew` is measured from that link's delay at the time.
- If the far end's numbers jump, but still fit the delay memory, the audio follows the numbers. A skipped number is played as A-law silence, like any frame that can't be played.
- A jump back is recorded once for each link. Its size is measured from the number that should have come in that tick. A longer route that looks the same is recorded too, and a jump forward isn't.
- While a call is late and one link is missing frames, `skew()` may be off by up to 15. After calls that are never made up, the driver takes up to 15 more ticks to notice that neither link is delivering.

**Alarms**
- A link stops being aligned at the first tick that brings it no frame in sequence, before any alarm.
- A gap's errors are added by the time the link's frames are in sequence again. Nothing is added for the wait for a new driver's first frames. If a call is 16 or more ticks late, the frames that the cards drop count as errors.
- Errors are counted in fixed windows, so a burst that straddles two is split between them. An error alarm lasts until a whole window has had fewer than half the errors that raise it. Every alarm clears 10 ms after its fault has gone.
- A new driver trusts both links until it sees a fault.

**Switches and realignments**
- A link that has stopped keeps the calls until its stored frames run out, which takes at most 32 ms. One that's still delivering, but isn't healthy, is left as soon as the other is healthy, aligned and in service.
- The calls don't go back to a link just because it has been repaired, unless they're on one that's locked out.
- A stuck selector is tried again in each frame that calls for a switch. If it refuses the link that the driver has realigned to, the driver goes back, and tries again a second later. That costs at most two pauses a second.
- A refused request is reported to its caller, and isn't put in the journal.
- The driver never slips good audio just to get its standby back. A link that a jump in the numbers, or calls that are never made up, have put out of range stays failed until its delay changes, the driver realigns or a new driver starts. A cut of the other is then heard as a pause.
- A realignment to leave a faulty card may put that card's link out of range, which is then the switch's cause.
- When both links have run out of frames, one with a faulty card is given up for one that's out of range, if that's free of "severe errors", "no signal" and a failed test. It needn't be clean.

**Tests**
- A loopback turns around at the card. The cable is checked by the live frames that the standby receives the rest of the time.
- Routine tests are worth their risk. The standby misses 8 frames (1 ms) in a test, or 24 if its probes don't return, and up to 15 more if `service` is called late. If the active link fails or damages a frame just then, those that it hadn't yet delivered are lost, which mostly matters if the standby is the faster link.
- A link rests for its 300 frames however its test ended. A routine test waits, and so does a search's. An earlier request is refused with "the link was tested too recently", unless another refusal applies.
- A standby that failed its test is tested again every second, unless it's locked out.

**Mismatches**
- A mismatch is recorded once. If it ends because the links agree, that's recorded too, but a failed test ends it with no entry of its own. A frame that isn't compared counts neither way.
- A suspect card is cleared by passing a test that started after the mismatch was recorded, whoever started it. The search tests it whatever `test_interval` is.
- The return is made once, and is called off if the calls are on that link at any time after both cards are cleared. A request that's refused, or is for the link that has the calls, doesn't count as an operator's move.
- Every other reason to switch comes before a search's, and the search carries on from wherever the calls are. A request doesn't stop it. When a mismatch ends, so do its search and any return, but a test that's running goes on to its verdict.

**Lockouts**
- The standby can be locked out whatever its health. Locking out a link again, or releasing one that isn't locked out, does nothing.
- A test of a locked-out link that comes due starts after the release, as soon as the rules for tests allow.
- When the calls go back from a locked-out link, any other reason to switch is recorded as the cause in place of "locked out". If the other link has been locked out too, they wait for its release.
