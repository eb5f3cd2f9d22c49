# Notes

## Rules that must always hold
1. What a unit really is never gets crossed out, whatever is lost, slow or reordered. So a lost reply alone eliminates nothing, and a unit that is one of the kinds on its `at` line is never said not to match it.
2. A behavior that can't explain a reply is crossed out. A reply that's overtaken by the reply to a later frame counts as lost.
3. The server never sends a block that any remaining model would store at the wrong position. A download is reported complete only when the unit has the whole image. Both protect any unit whose behavior the server was given, whether it's built in or from a units file, so that it never misplaces a block.
4. If no safe next step exists, the server stops and names the unresolved difference.
5. The report states as fact only what every remaining model agrees on. Its kind line never leaves out an allowed kind that the unit really is, and never names one whose behaviors are all crossed out.
6. What the units file says of one address never affects a download at another, and one unit's fallback never affects another download, even at the same address.
7. On a clean link, with neither `--units` nor `--rollover`, a unit with a buffer of 9 to 16 never misplaces a block. It's finished, or stopped with END code 4.
8. If a unit that the units file and `--rollover` describe misplaces a block, its report points to its `at` line.
9. Every download ends.
10. If nothing is lost, and no datagram is delayed over half a timeout, a unit whose address allows its behavior, and that's finished on a clean link, is finished, unless it needs the rollover probe and misses it.

## Other rules
- Every download begins at block 1, even if an earlier one to the same unit got further.
- An offer lapses after 5 timeouts.
- One address gets 200 offers at once, and then 20 a second, and has at most 300 offers and downloads open. Other hellos are ignored, so those units wait their turn. Several addresses together, or forged hellos, can still fill the server.
- Polls are at first a timeout apart. When a reply to a burst's own frame accounts for the burst, the wait becomes about four times what the unit took for each frame, in whole timeouts from 1 to 5, and any new reply restarts it. So loss never lengthens it, and one prompt burst resets it.
- The frames of the 17th burst in a row that stores nothing are a sixteenth of a timeout apart, those of the next a quarter, and those of the rest a whole one. If the last block took a spaced burst, that begins with the second burst.
- The server sends at most 4 new blocks at a time while more than 128 behaviors remain. The rollover probe and the buffer check count toward neither that limit nor the limit of 8.
- The rollover probe is block 256 under counter 1. While a quiet unit's rollover is in doubt, the download pauses for it where the largest remaining buffer that wraps to zero just reaches block 256.
- The buffer check is sent when the unit has 240 blocks, and only if the download needs the rollover probe. A unit that it stops has 249 good blocks, whichever way it wraps.
- The count in "at block N" and "stopped after N" is of the blocks that the unit has surely stored. It may have more, if its last replies were lost.
- No number in a download's lines has a comma. In a verdict, numbers rise, and three or more in a row read `4 to 8`. Kinds are named in the order that they were defined.
- With `--rollover`, the report speaks only of the behaviors that wrap that way, so a unit that wraps the other way may be called none of the described units.
- After a fallback, a progress line follows if the download can go on. The probes and the count toward 20 bursts start afresh, but the ending's totals cover the whole download.
- A block "may be misplaced" even if it only waits in the buffer, or if no reply accounts for it. That holds both after a fallback and for a `check line`, which can follow any ending.
- In a units file, names are case-sensitive, and an `at` line may repeat one. A byte order mark is skipped, and a comment needn't be UTF-8.
- In an `at` line, `::ffff:10.0.0.1` is the same address as `10.0.0.1`. Brackets, a port, a zone, or an IPv4 part with a leading zero (which some tools read as octal) don't fit. A link-local address stands for that address on every interface.
