# Notes

## Open questions
- **Which protocol do the units speak?** SPEC.md gives no packet format, so PROTOCOL.md defines one. It gives each frame a serial number, and a unit ignores a frame that's older than one it has heard. Without that, no server could keep a long-delayed block from landing a whole lap of the counter later.
- **Does a unit say so when it discards a block?** SPEC.md is silent, so both habits are modeled. A quiet discard looks just like a lost block, so such a unit can't always be identified, or finished.
- **Is 8 blocks really the largest buffer?** SPEC.md gives no range. Safety is judged against the described behaviors, and the rollover probe relies on this bound: a quiet unit with a larger buffer that wraps to zero misplaces it, and may then be called complete with a wrong image. But without the probe, every quiet unit that wraps to one would need `--rollover`.
- **When is there "no safe next step"?** Repeating a block that the unit ignores is always harmless. We count a step as used up once it has been tried 16 times without progress.
- **Does rule 2 cover a reply that's overtaken?** One that arrives after the reply to a later frame is treated as lost, so a behavior that only it would have crossed out stays. That's safe, but can leave a verdict wider than it might be. With each burst's replies reversed, 74 of the 256 behaviors got a wider verdict on an image of 20 blocks, and none did on one of 300. Using it would mean keeping and replaying the frames that are already accounted for.
- **Should the rollover probe be sent more than three times?** No reply shows whether it arrived. If all three are lost, a quiet unit with a buffer of 8 that wraps to one ends unresolved, and has to start again. That's about 3% of its downloads when 30% of frames are lost. More copies would cost every quiet unit airtime.
- **Can strangers reach the server?** The limits are for each address. Two addresses together, or forged hellos, can still take every worker (512 under a limit of 1,024 descriptors), and a unit that replies now and then can keep its download open almost indefinitely.

## Rules that must always hold
1. A lost reply alone never eliminates a possible behavior. Nor does a lost block: what the unit really is never gets crossed out.
2. A behavior that can't explain a reply is crossed out.
3. The server never sends a block that any remaining model would store at the wrong position.
4. If no safe next step exists, the server stops and names the unresolved difference.
5. A download is reported complete only when the unit has the whole image.
6. The report states as fact only what every remaining model agrees on.

## Other rules
- An offer lapses after 5 timeouts.
- After a timeout the server sends only a poll. It gives up once it has sent 30 such polls in a row with no new reply to any frame. A repeated or overtaken reply isn't new.
- While a quiet unit's rollover is in doubt, the download pauses at block 248 and sends the rollover probe: block 256 under counter 1, three times over.
- A download stops after 16 answered bursts in a row with no new block stored. It's called unresolved if a remaining model expects the next block under a counter that isn't safe, and stalled otherwise.
- The count in "at block N" and "stopped after N" is of the blocks that the unit has surely stored. It may have more, if its last replies were lost.
- With `--rollover`, the report speaks only of the behaviors that wrap that way, so a unit that wraps the other way may be called none of the described units.
- A download ignores datagrams from any address or port but the one that said HELLO, even if they have the token.
- One address gets 200 offers at once, and then 20 a second, and has at most 300 offers and downloads open. Other hellos are ignored, so those units wait their turn.
- The image is read once, at the start. Nothing is remembered between downloads, so a new one begins at block 1 with every behavior possible.
- SIGTERM abandons downloads at once, with no END or report, and exits with 0. A bad option or image exits with 2, and a socket that fails with 1.
