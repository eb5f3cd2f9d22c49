# Learning an Old Bootloader

A UDP firmware server that works out how an unknown radio unit behaves while it sends it an image.

Units differ in their buffer size, when they acknowledge, and whether their block counter wraps to zero or one ([PROTOCOL.md](PROTOCOL.md)). The server runs all 256 built-in behaviors, or [those that you describe](#your-own-units), beside each download, and crosses out those that can't explain the replies. It rehearses its possible probes against the rest, sends the most informative safe one, and speeds up as the small buffers are ruled out.

## Try it
Build the server and a pretend unit, and let them talk:

    stet build
    stet build demo/unit.stet -o tmp/unit
    head -c 300000 /dev/urandom > tmp/image.bin
    tmp/main --listen 127.0.0.1:6969 --image tmp/image.bin --timeout 50ms &
    tmp/unit --port 6969 --buffer 6 --ack-every 3 --wraps-to one

The server prints these lines, each after the unit's address:

    started: 586 blocks
    at block 2: 168 behaviors left, sending 2 at a time
    at block 6: 20 behaviors left, sending 4 at a time
    at block 12: 6 behaviors left, sending 4 at a time
    at block 17: 4 behaviors left, sending 5 at a time
    at block 23: 2 behaviors left, sending 6 at a time
    at block 255: 1 behavior left, sending 6 at a time
    complete: 586 blocks in 100 bursts, with 2 sent again
    must be: buffer 6, acknowledges every 3, discards openly, wraps to one

Add `--loss 20` to the unit for a bad link. Add `--quiet`, and the server stops after block 255 and names the rollover as unresolved. That unit ignores counter 0 in silence, which looks just like loss, and counter 1 would land in the wrong place on a unit that wraps to zero. The same goes for every quiet unit that wraps to one and has a buffer under 8. One with a buffer of 8 is finished by a probe that's only safe at block 248, unless the link loses all three copies of it.

That probe could damage a quiet unit with a buffer over 8, which isn't built in. So the server first checks for one, by sending block 249 early, and stops it unharmed with END code 4. Describe it with `--units` to finish it. **If all three copies of block 249 are lost or overtaken, the larger buffer stays hidden,** and a unit that wraps to zero can misplace a block and still be called complete. There's no such check with `--units`.

A radio ignores a frame that's been overtaken. So when 16 bursts in a row store nothing, the server spaces their frames out, by up to a timeout. If a link loses nothing and delays nothing by over half a timeout, a unit that's finished on a clean link is finished there too, so long as its address allows its behavior. It may take over a timeout for each block. One that needs the rollover probe may still miss it. A download that can't finish takes some timeouts longer to say so.

Reordering can hide a probe just as loss does. So on a link that reorders now and then:

- An open unit with a buffer over 8, and no units file, may pass for a quiet one. It's then stopped by the buffer check, or damaged if it misses that too.
- A quiet unit that wraps to one may not show its buffer, and so come to need the rollover probe.
- A unit whose `at` line is out of date may give itself away too late to be finished.

| Option | Meaning |
|-|-|
| `--listen HOST:PORT` | Where units say hello. Each download then gets a port of its own. Anyone who can reach these can fetch the image, or fill the server, so it's for a trusted network. |
| `--image FILE` | The firmware, from 1 byte to 64 MiB. |
| `--timeout TIME` | How long to wait for a reply. The default is `1s`. A unit may stay silent for a whole burst, so on a slow link, 30 timeouts must be enough to send a dozen blocks. A unit whose replies come late is polled less often, up to 5 timeouts apart, so it takes that much longer to be given up on. |
| `--rollover zero` or `one` | Finishes units like the one above, if you know their rollover. The server takes your word for it, so a wrong answer can misplace blocks. |
| `--units FILE` | The kinds of unit that you have, in place of the built-in behaviors. It's read once, at the start. |

## Your own units
A units file looks like this:

    kind mk1 buffer 1 ack 1 discards openly wraps zero
    kind mk2 buffer 4 ack 4 discards quietly wraps one
    kind mk3 buffer 9-12 ack 12 discards any wraps zero
    kind mk4 buffer 4 ack 2 discards quietly wraps any
    kind mk5 buffer 6 ack 4 discards quietly wraps zero
    at 127.0.0.2 mk2

- Words come in this order, between spaces or tabs. Blank lines, and all from a `#` onward, are skipped. Lines come in any order, and may end in CRLF.
- A name is 1 to 32 ASCII letters, digits or hyphens. `buffer` and `ack` take a number or an inclusive range, within 1 to 16. A kind stands for every combination of its values, and kinds may overlap.
- `at ADDRESS NAME...` says that a unit at that IPv4 or IPv6 address, from any port, is one of those kinds. Any other unit may be any kind. `--rollover` narrows both further.

**The server takes your word for all this.** If a unit is none of the kinds that its address allows, then until its replies show that, it can be sent a block that it misplaces, and still be called complete.

The server refuses to start, with exit 2, a reason and the number of any line at fault, for a line that doesn't fit, a backward range, a kind or address defined twice, an unknown kind, no kinds, over 100 kinds, a file that's unreadable or over 1 MiB, or a `--rollover` that leaves the file or an address no behavior.

A last line follows each verdict. It names each kind that's allowed at that address and still has a remaining behavior, or says `kind: none of those listed`:

    is one of 2: buffer 4 or 6, acknowledges every 4, discards quietly, wraps to one or zero
    kind: mk2 or mk5

That mk2 stopped after block 255, since it might have been an mk5. At 127.0.0.2 it's finished. On a clean link, a quiet unit that wraps to one is finished whenever no remaining behavior that wraps to zero has a larger buffer.

The server sends 8 blocks at a time at most. It probes for buffers of 9 to 16 one size after another, so on a clean link it takes about 100 blocks to find one of 16.

### When an `at` line is out of date
If a unit's replies cross out all that its `at` line allows, the server says so, and falls back on the file's other kinds. Here an mk1 is at 127.0.0.2:

    started: 586 blocks
    doesn't match line 6 of the units file
    at block 4: 1 behavior left, sending 1 at a time
    complete: 586 blocks in 583 bursts, with 0 sent again
    must be: buffer 1, acknowledges every 1, discards openly, wraps to zero
    kind: mk1

The same download goes on from the blocks that the unit has, as if its address had no `at` line. Its earlier replies still count, and `--rollover` still narrows the kinds. If none fits, it ends with END code 4 and `kind: none of those listed`. Nothing is remembered, so the next download from that address begins with the line again.

Until the fallback, blocks are only checked against the line's kinds. That matters if the unit passes for one of them as far as the rollover, and wraps the other way:

- If a kind that still fits may have misplaced a block, the download stops with END code 1 and `a block may be misplaced`. That's what happens to an mk2 that's listed as an mk5. Its verdict and kind line help you mend the line.
- If its replies never cross the line out, there's no fallback. An mk5 that's listed as an mk2 stalls after block 255, and is called an mk2. Another unit may even be called complete with a wrong image.

So when a download at a listed address ends without a fallback, the server judges the file's other kinds by its replies, and names each that fits them all and may have misplaced a block. Here is that mk5:

    check line 6 of the units file: mk5 also fits, and may have misplaced a block
    stopped after 255 of 586 blocks: the unit replies, but stores nothing more

The replies can't settle it, so a unit that's truly listed may get that line too. `--rollover` narrows the kinds. The unit gets its END first, and the code doesn't change.

A download at a listed address keeps a record of its frames and replies, which takes about 4 MB for the largest image on a clean link. The fallback and the search for a line to check each replay that on another thread.

## Pauses
A unit has to be patient in two cases, and the demo unit gives up after 10 seconds of silence:

- **A late fallback.** The unit hears nothing during the replay. For the largest image and a file of all 1,024 behaviors, that takes about half a second on a clean link, but 5 to 15 seconds were measured after 30% to 50% of blocks had been lost.
- **A large crowd.** Downloads share one core. With 400 units at once, 20% loss and `--timeout 50ms`, one waited 24 seconds for a frame.

The search for a line to check delays only the report. It usually ends soon after block 256, but if the line allows both rollovers, it can take as long as a fallback.

## What's proved
Below, a *model* is a behavior together with the blocks that such a unit may have by now. A *frame* is a block or a poll, which only asks for a reply, and a *burst* is the frames that are sent together.

**The promises about the unit and its flash hold only while the server's behaviors include the unit's own.** They don't cover a unit that's undescribed, one that `--rollover` is wrong about, or one whose `at` line is out of date and that hasn't fallen back. Until its replies give it away, such a unit can misplace a block, and even be called complete. The offer's checksum lets a unit refuse such an image.

**Over a whole download** (proofs/world.stet). This joins the server's logic and packets to a separately written bootloader (demo/radio.stet). It holds for every image and any set of behaviors that has the unit's own, whether built in or from a file, however frames and replies are lost, delayed, repeated or reordered, and whenever the server times out:

- What the unit really is never gets crossed out, so a unit that matches its `at` line never falls back.
- Its flash always holds the start of the image, byte for byte.
- The download is called complete only if its flash holds the whole image.

**After a fallback** on any set that has the unit's own behavior, whatever the `at` line listed, and over the same links:

- What the unit really is remains, and never gets crossed out.
- It may have misplaced a block already, but then it's sent no more. If it's sent another, its flash holds the start of the image from then on.
- The download is called complete only if its flash holds the whole image.

**When a download at a listed address ends without a fallback,** over the same links: if the unit's own behavior is among those that are then judged, it's suspected unless every block went where it belongs. That the right behaviors are judged, and that their kinds reach the `check line`, is only tested.

**At each step,** whatever the unit replies:

- Sending and timing out cross nothing out. A reply keeps exactly the models that could have given it. A reply that's repeated, or overtaken by a reply to a later frame, changes nothing.
- No burst has a block that a remaining model would store at the wrong position, or one that the image lacks. None is sent once no model is left.
- A fallback keeps exactly the models that could have given every reply that counted. While one of them has misplaced a block, the server only polls. It stops with that doubt just when replies have accounted for every block, and such a model still remains.
- Apart from the polls that follow a timeout, each burst has the next block under every counter that a remaining model expects, unless one might misplace it.
- After 20 such bursts with no block stored, the download stops, and the last two were planned with their frames a timeout apart. It's called unresolved if one of those counters isn't safe, and stalled otherwise. It's given up for silence after exactly 30 polls with no new reply.
- An unresolved download names the block that's needed next. One remaining model expects it under the counter that's named, and another, which wraps the other way, would misplace it.
- No model of a download that's unresolved or stalled is over 16 blocks ahead. After a fallback, that's checked at run time instead, and the point above rests on the check.
- If the image reaches the rollover and a quiet unit might wrap either way, the planner stops where the largest remaining buffer that wraps to zero just reaches block 256, and proposes the rollover probe there. Only the check for a larger buffer goes beyond that point. That this finishes the unit is only tested.
- No replies can keep the server sending forever.

**Around those steps:**

- A session takes datagrams only from its unit's address. It builds packets only for planned frames, under their own serial numbers.
- END has code 0, and the ending begins with "complete", just when the download was called complete.
- A verdict gathers exactly the values of the behaviors that it's given, and says "must be" just when there's one behavior. That it's given the remaining ones, and puts their values into its line, is only tested.

**With a units file,** once it's read:

- A download starts with just the behaviors of the kinds that its address allows, out of those that `--rollover` keeps.
- The kinds that are gathered for the kind line are exactly those that the address allows and that have one of the verdict's behaviors. After a fallback, it allows them all.
- Neither depends on what the file says of any other address.
- A `check line` has the number of the address's own `at` line, and never follows a fallback.
- The `doesn't match` line is made once at most, and only when no behavior is left. A download falls back only after that, and on the behaviors of all the file's kinds that `--rollover` keeps.

The proofs are about calls that return, so they don't rule out a panic, which would end that one download. They take the bootloader in demo/ for a real unit, and assume that no packet is damaged on the way, in either direction, and that every reply with the token came from the unit. Nothing here has met real hardware.

## What's only tested
- That the session sends every packet that it builds, passes on the replies that it gets, and waits as long as it should. This includes many units at once, and the largest image.
- The handshake, the offer's checksum, the limits on each address, the options (including which behaviors `--rollover` keeps), and END's other codes.
- Reading the units file, which behaviors a kind stands for, finding a unit's address and the number of its `at` line, and the kind line's order and wording.
- That a session does fall back when it should, and goes on with the result. That a unit which matches its line is served just as it would be with no fallback, and that one unit's fallback leaves other downloads alone.
- That the probes identify units and speed downloads up, and that downloads do finish. All 256 built-in behaviors, and generated mixes of the 1,024 that a file can describe, are run against the separate bootloader, on a clean link and on one that loses, delays, repeats and reorders.
- That a slow unit keeps at least half the pace that it has with an ample timeout, and that loss alone never makes a prompt one wait longer. That spacing the frames gets a unit through delays of up to half a timeout.
- That the check for a buffer over 8 keeps such a unit from harm. All 768 behaviors that aren't built in are run on a clean link, and generated ones on a link that loses frames but spares one copy of block 249.
- The report's wording, and the numbers in its lines. Generated verdicts and progress lines are read back and compared with the remaining models.
