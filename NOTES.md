# Notes

## Open questions
- **Should a link that keeps going mute be given up even if its alarm has cleared when the gap is due?** Today it has to have "no frames" at that moment, as the ticket says. With the default `max_skew` it always does. At 95 or more, a gap of 16 to `max_skew` - 79 ticks can outlast the alarm in the delay memory, and is played as silence each time.

## Rules that must always hold
1. While the links are aligned, a switch never loses or repeats a frame.
2. The calls are never moved from a healthy link to a failed one, even if an operator asks.
3. The link that carries the calls is never in a loopback test.
4. Operators don't hear silence while a working link has the frame, unless the selector is stuck.
5. A repaired link isn't trusted until it has been free of alarms for the whole wait, except to take the calls back from a link that's locked out.
6. Every switch is recorded, with its cause.
7. The calls don't stay on a card that failed its last test while the other link is delivering, and has no alarm but "errors" or "delay out of range", unless the selector is stuck.
8. A link that keeps dropping frames raises an alarm, though frames that are lost to a flapping delay raise none. Neither tests nor late calls raise one on a sound link, wherever in a call a tick falls, but each call must be less than 16 ticks late.
9. If one card keeps garbling the audio from a mismatch on, and both links are otherwise sound and healthy, then within 1,000 frames of the mismatch that card has failed its test and doesn't have the calls, unless the selector is stuck or an operator intervenes, as by a lockout.
10. A mismatch by itself never fails a link, and a switch that's made for it never loses or repeats a frame.
11. Links that carry the same samples never have a mismatch, so the comparison changes nothing for them.
12. No test of a locked-out link starts unless an operator asks for it.
13. No request moves the calls to a locked-out link.
14. While no link is locked out, nothing is held back or moved for a lockout.
15. The driver only moves the calls to a locked-out link if rule 4, rule 7 or rule 16 needs it to. Those outrank a lockout.
16. When both links have failed, a lockout doesn't keep the calls off either.
17. If both cards pass, a search undoes its own last move, and nobody else's.

## Other rules
- The hardware has an E1's shape, 32 one-byte samples every 125 µs, with a 16-bit number on each frame. Both links and the driver run on one clock, and only the audio toward the operators is switched.
- A link fails for no signal, 2 ms without frames in sequence, a delay that's out of range, a failed test or severe errors. If both links go quiet just after a test, the tested one gets up to 15 more ticks (rule 8), and so it does if a tick falls during the call that ends its test.
- A link stops being aligned as soon as one tick brings it no frame in sequence, before any alarm.
- A call of `service` that's less than 16 ticks late, from its start to its end, isn't held against a link. Any later, and the frames that the cards drop count as errors. While it's late, and one link is missing frames, `skew()` may be off by up to 15.
- After calls that are never made up, the driver takes up to 15 more ticks to notice that neither link is delivering.
- Each tick that brings a link no frame is one error, added by the time its frames are in sequence again. A frame that the card counted isn't counted twice. Nothing is added for ticks in a loopback, a gap that raises "no signal" or "no frames", the wait for a new driver's first frames, or a jump in the numbers. A tick that could be a sound link's, in a late call, isn't counted either (rule 8), and README.md lists those.
- Errors are counted in fixed windows, so a burst that straddles two is split between them. An error alarm lasts until a whole window has had fewer than half the errors that raise it. Every alarm clears 10 ms after its fault has gone.
- A new driver trusts both links until it sees a fault. It remembers no wait, test, mismatch or lockout from an earlier one, so its first routine test of the standby is due at once, and stays due until a test has passed or failed. It needn't test the other link, since the comparison watches it. With `test_interval` set to none, there's no routine test.
- There's no forced switch. Every request is routine.
- A repaired link is used before its wait is over if the other has failed, lacks a frame or is locked out. It gives the calls back as soon as the other is healthy, aligned and in service.
- The calls don't go back to a link just because it has been repaired, unless they're on one that's locked out.
- A link that has stopped keeps the calls until its stored frames run out, which takes at most 32 ms. One that's still delivering, but isn't healthy, is left as soon as the other is healthy, aligned and in service.
- If both links have failed, each frame is played from whichever has it, even a locked-out standby. A frame that can't be played becomes A-law silence.
- The timing comes from the first link to deliver, or the selected one if both do, and `max_skew` is measured from that link's delay at the time. A link that's out of range stays failed until its delay changes, the driver realigns or a new driver starts.
- The calls leave a faulty card (rule 7) at the first frame that the other link has, aligned or not, if that link is in range. If it's out of range, the driver first realigns to it, as soon as it lacks the frame that's due. That may put the faulty link out of range, which is then the switch's cause. A stuck selector costs at most two pauses a second.
- Otherwise the driver realigns only when each link that it can select has failed and run out of frames, and one is delivering out of range. A link has run out if it lacks the frame that's due, and the standby can be selected unless the selector has refused it in that very frame. The audio then pauses for `max_skew` and two frames, plus any that a late call read ahead, and may skip or repeat. The journal says by how much.
- The driver never slips good audio just to get its standby back. So a jump in the numbering, or calls that are never made up, can leave the standby out of range, with an alarm, until a new driver starts. A cut is then heard as a pause.
- A link that's delivering in range, but has the alarm "severe errors" or "no frames", is given up for a clean one that's out of range, once it lacks a frame. Clean means no alarm but "errors" or "delay out of range" in the last second. If the selector turns out to be stuck, the driver goes back, and tries again a second later.
- The other link needn't be clean if this one is still stopped, has no signal or is out of range too. If this one has a faulty card, the other only has to be free of "severe errors", "no signal" and a failed test.
- If the far end's numbers jump, but still fit the delay memory, the audio follows the numbers. Skipped numbers are played as silence, and of two frames with one number, each link keeps the first that it gets.
- When a delivering link's numbers go back by 1 to 255, and carry on in sequence, the journal records it once for that link. The size is measured from the number that should have come in that tick. A longer route that looks the same is recorded too, and a jump forward isn't.
- A loopback turns around at the card. The cable is checked by the live frames that the standby receives the rest of the time.
- A test starts only while the active link is healthy and lacks no frame, and is abandoned when that stops being so. If the standby has failed, the active link may also be waiting or degraded.
- A link's test starts at least 300 frames after its last one ended, however it ended. A routine test waits, and so does a search's. An earlier request is refused with "the link was tested too recently", unless another refusal applies.
- Routine tests are worth their risk. The standby misses 8 frames (1 ms) in a test, or 24 if its probes don't return, and up to 15 more if `service` is called late. If the active link fails or damages a frame just then, those that it hadn't yet delivered are lost, which mostly matters if the standby is the faster link.
- A standby that failed its test is tested again every second, unless it's locked out.
- A stuck selector is tried again in each frame that calls for a switch.
- A refused request is reported to its caller, and isn't put in the journal.
- A frame that's played is compared if both links have it, unless either card has failed its last test or `mismatch_limit` is none. One that isn't compared counts neither way.
- The driver has a mismatch once `mismatch_limit` frames have differed, and records it once. It's no alarm, and changes no link's health. When 8,000 compared frames in a row agree, the count returns to zero, and any mismatch ends with an entry in the journal.
- A failed test of either card returns the count to zero, even before there's a mismatch or after both cards have passed. Any mismatch ends with no entry of its own.
- A mismatch makes both cards suspect. A card is cleared by passing a test that started after the mismatch was recorded, whoever started it. A suspect standby is tested as soon as the rules for tests allow, whatever `test_interval` is.
- If only the active card is suspect, the calls move as soon as the standby is healthy and the links are aligned.
- Once both cards are cleared, the journal says so, and the mismatch isn't searched again, since the operators have been told of it and can listen. The calls go back, once, to the link that the search last took them from, as soon as that's healthy and the links are aligned.
- There's no return if the search never moved the calls, if an operator has moved them since it last did, or if they're on that link at any time after both cards are cleared. A request that's refused, or is for the link that has the calls, doesn't count as a move.
- Every other reason to switch comes before a search's, and the search carries on from wherever the calls are. A request doesn't stop it. When a mismatch ends, so do its search and any return, but a test that's running goes on to its verdict.
- The standby can be locked out whatever its health, and stays so until it's released. Both are recorded. Locking out a link again, or releasing one that isn't locked out, does nothing.
- A request to switch to a locked-out link is refused with "the link is locked out", ahead of any other refusal, and even if the calls are there. Locking out the link that has the calls is refused too, even if it's locked out already.
- The driver starts no test of a locked-out link, but one that's running goes on, and an operator's is judged like any other. A test that comes due starts after the release, as soon as the rules for tests allow.
- A lockout doesn't touch a link's alarms, health or wait, or the comparison. While either link is locked out, a search starts no test and makes no switch or return. It carries on after the release.
- A locked-out standby only takes the calls if it hasn't failed and has a frame that the active link lacks (rule 4), or to get them off a faulty card (rule 7). Being the healthier link isn't enough. If both links have failed, it takes them and is realigned to just as with no lockout (rule 16).
- A link that has taken the calls stays locked out. They go back as soon as the links are aligned and the other hasn't failed, even if it's waiting or degraded, with the cause "locked out" unless there's another reason to switch. Its wait goes on, and still counts for requests. Until then the other link can be locked out too, and then they wait for its release.
