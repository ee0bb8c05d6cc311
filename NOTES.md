# Notes

## Open questions
- **What's the hardware?** SPEC.md names no line standard or card. The package takes an E1's shape, 32 one-byte samples every 125 µs, with a 16-bit number on each frame.
- **Is there a request that isn't routine?** SPEC.md says "never", so there's no forced switch.

## Rules that must always hold
1. While the links are aligned, a switch never loses or repeats a frame.
2. The calls are never moved from a healthy link to a failed one, even if an operator asks.
3. The link that carries the calls is never in a loopback test.
4. Operators don't hear silence while a working link has the frame.
5. A repaired link isn't trusted until it has been free of alarms for the whole wait.
6. Every switch is recorded, with its cause.
