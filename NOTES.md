# Notes

## Open questions
- Should rule 15 cover every unit that's finished on a clean link? Reordering can hide a probe just as loss does, and only spacing the frames for every prompt unit would prevent that. So on a link that reorders now and then:
  - An open unit with a buffer over 8, and no units file, may pass for a quiet one. It's then stopped by the buffer check, or damaged if it misses that too.
  - A quiet unit that wraps to one may not show its buffer, and so come to need the rollover probe.
  - A unit whose `at` line is out of date may give itself away too late to be finished.

## Rules that must always hold
1. A lost reply alone never eliminates a possible behavior. Nor does a lost block, slowness or reordering: what the unit really is never gets crossed out.
2. A behavior that can't explain a reply is crossed out. A reply that's overtaken by the reply to a later frame counts as lost.
3. The server never sends a block that any remaining model would store at the wrong position.
4. If no safe next step exists, the server stops and names the unresolved difference.
5. A download is reported complete only when the unit has the whole image.
6. The report states as fact only what every remaining model agrees on.
7. The kind line never leaves out an allowed kind that the unit really is, and never names one whose behaviors are all crossed out.
8. For any units file that truly describes the unit, it's never sent a block that it would misplace, and is called complete only with the whole image.
9. What the units file says of one address never affects a download at another.
10. A unit that is one of the kinds on its `at` line is never said not to match it, whatever the link loses, and is served as if there were no fallback.
11. One unit's fallback never affects another download, even at the same address.
12. On a clean link, with neither `--units` nor `--rollover`, a unit with a buffer of 9 to 16 never misplaces a block. It's finished, or stopped with END code 4.
13. If a unit that the units file and `--rollover` describe misplaces a block, its report points to its `at` line.
14. Every download ends.
15. If nothing is lost, and no datagram is delayed over half a timeout, a unit whose address allows its behavior, and that's finished on a clean link, is finished, unless it needs the rollover probe and misses it.

## Other rules
- An offer lapses after 5 timeouts.
- While a burst is unanswered the server sends only polls, at first a timeout apart. When a reply to a burst's own frame accounts for it, the wait becomes about four times what the unit took for each frame, in whole timeouts from 1 to 5, and any new reply restarts it. So loss never lengthens it, and one prompt burst resets it.
- The server gives up once it has sent 30 such polls in a row with no new reply to any frame. A repeated or overtaken reply isn't new.
- While a quiet unit's rollover is in doubt, the download pauses where the largest remaining buffer that wraps to zero just reaches block 256, which is block 248 for the built-in behaviors. There it sends the rollover probe: block 256 under counter 1, three times over. So on a clean link, a quiet unit that wraps to one is finished whenever its buffer is at least that large.
- Without `--units`, a download that needs the rollover probe also pauses at block 240. There it sends the buffer check: block 249, three times over. Only a buffer over 8 holds it, and such a unit gets END code 4 with 249 good blocks, whichever way it wraps.
- Apart from the rollover probe and the buffer check, the server sends at most 8 new blocks at a time, and at most 4 while more than 128 behaviors remain. Buffers of 9 to 16 are still probed and identified.
- No number in a download's lines has a comma. In a verdict, numbers rise, and three or more in a row read `4 to 8`.
- After 16 answered bursts in a row with no new block stored, the next have their frames a sixteenth of a timeout apart, then a quarter, and then a whole one. If the last block took a spaced burst, that begins after just one.
- A download stops after 20 answered bursts in a row with no new block stored. It's called unresolved if a remaining model expects the next block under a counter that isn't safe, and stalled otherwise.
- The count in "at block N" and "stopped after N" is of the blocks that the unit has surely stored. It may have more, if its last replies were lost.
- With `--rollover`, the report speaks only of the behaviors that wrap that way, so a unit that wraps the other way may be called none of the described units.
- With `--units`, the file's kinds replace the built-in behaviors, an `at` line narrows them for its address, and `--rollover` narrows both. A kind line follows each verdict, and names kinds in the order that they were defined.
- A listed unit is served as if its line were true, also at the rollover. If its download ends without a fallback, however it ends, a `check line` names the other kinds that fit every reply and may have misplaced a block. A block that only waits in the buffer counts, and so does one that no reply accounts for.
- When a unit's replies cross out all that its `at` line allows, the server prints `doesn't match line N of the units file`, once, and the same download goes on as if the address had no such line. Every kind is judged by all the frames and replies so far, and `--rollover` still narrows them. A progress line follows if the download can go on, and the probes and the count of bursts start afresh.
- Blocks that were sent before a fallback were only checked against the `at` line's kinds. While a remaining model may have misplaced one, even if it only waits in the buffer, the server sends no more blocks and doesn't call the download complete (rules 4 and 5). It polls until every block is accounted for, and if the doubt remains, it stops with END code 1 and says so.
- In a units file, names are case-sensitive, and an `at` line may repeat one. A byte order mark is skipped, and a comment needn't be UTF-8.
- In an `at` line, `::ffff:10.0.0.1` is the same address as `10.0.0.1`. Brackets, a port, a zone, or an IPv4 part with a leading zero (which some tools read as octal) don't fit. A link-local address stands for that address on every interface.
- A download ignores datagrams from any address or port but the one that said HELLO, even if they have the token.
- One address gets 200 offers at once, and then 20 a second, and has at most 300 offers and downloads open. Other hellos are ignored, so those units wait their turn. The server is for a trusted network: several addresses together, or forged hellos, can still fill it.
- The image and the units file are read once, at the start. Nothing is remembered between downloads, so a new one begins at block 1 with every behavior that its address allows, even if the last one there fell back.
- SIGTERM abandons downloads at once, with no END or report, and exits with 0. A listed unit that has just had its END gets no report either, if the other kinds are still being judged. A bad option, image or units file exits with 2, and a socket that fails with 1.
