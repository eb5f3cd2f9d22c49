# Notes

## Open questions
- **Which protocol do the units speak?** SPEC.md gives no packet format, so PROTOCOL.md defines one. It gives each frame a serial number, and a unit ignores a frame that's older than one it has heard. Without that, no server could keep a long-delayed block from landing a whole lap of the counter later.
- **Does a unit say so when it discards a block?** SPEC.md is silent, so both habits are modeled. A quiet discard looks just like a lost block, so such a unit can't always be identified, or finished.
- **When is there "no safe next step"?** Repeating a block that the unit ignores is always harmless. We count a step as used up once it has been tried 16 times without progress.

## Rules that must always hold
1. A lost reply alone never eliminates a possible behavior. Nor does a lost block: what the unit really is never gets crossed out.
2. A behavior that can't explain a reply is crossed out.
3. The server never sends a block that any remaining model would store at the wrong position.
4. If no safe next step exists, the server stops and names the unresolved difference.
5. A download is reported complete only when the unit has the whole image.
6. The report states as fact only what every remaining model agrees on.
