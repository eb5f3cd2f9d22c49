# Learning an Old Bootloader

This is a UDP server that sends a firmware image to old radio units, and works out how each one behaves as it goes. It's for a fleet whose units share one download protocol ([PROTOCOL.md](PROTOCOL.md)) but disagree about its details. They differ in the size of their buffer, in when they acknowledge, and in whether their block counter wraps to zero or one.

The server starts with every behavior that a unit might have, and crosses out those that can't explain its replies. It speeds up as it learns, and finally reports what the unit must be. If no next step is safe, it stops and says why. Before you use it on real units, read [how a unit can come to harm](#how-a-unit-can-come-to-harm).

## Try it
Build the server and a pretend unit, and let them talk:

    stet build
    stet build demo/unit.stet -o tmp/unit
    head -c 300000 /dev/urandom > tmp/image.bin
    tmp/main --listen 127.0.0.1:6969 --image tmp/image.bin --timeout 50ms &
    tmp/unit --port 6969 --buffer 6 --ack-every 3 --wraps-to one

The unit says that it received 300000 bytes. The server says where it's listening, and then prints these lines, each after the unit's address:

    started: 586 blocks
    at block 2: 168 behaviors left, sending 2 at a time
    at block 6: 20 behaviors left, sending 4 at a time
    at block 12: 6 behaviors left, sending 4 at a time
    at block 17: 4 behaviors left, sending 5 at a time
    at block 23: 2 behaviors left, sending 6 at a time
    at block 255: 1 behavior left, sending 6 at a time
    complete: 586 blocks in 100 bursts, with 2 sent again
    must be: buffer 6, acknowledges every 3, discards openly, wraps to one

A *block* is 512 bytes of the image, and a *burst* is what the server sends before it waits for a reply. The last line is the *verdict*.

Run the unit again with `--loss 20` to see a bad link, or with `--quiet` to see a download that [can't safely be finished](#getting-past-block-255). The server runs until you stop it, which you can do from the same shell:

    kill $!

That sends SIGTERM. The server abandons any downloads at once, without telling their units or reporting on them, and exits with 0.

## Options
| Option | Meaning |
|-|-|
| `--listen HOST:PORT` | Units say hello here, and each download then gets a port of its own. Anyone who can reach these ports can fetch the image or fill the server, so use it only on a trusted network. |
| `--image FILE` | This is the firmware, which may have from 1 byte to 64 MiB. |
| `--timeout TIME` | The server waits this long for a reply. The default is `1s`, and a [slow link](#slow-links-and-pauses) may need more. |
| `--rollover zero` or `one` | If you know what every unit's counter wraps to, this finishes those that can't show it. A wrong answer can misplace blocks. |
| `--units FILE` | This describes [the kinds of unit that you have](#your-own-units), in place of the built-in behaviors. |

The first two are required. Both files are read once, at the start. The server exits with 2 for a bad option or file, and with 1 if its socket fails.

## How it works
A unit's *behavior* is four details:

- Its buffer holds from 1 to 16 blocks.
- It acknowledges at an interval of 1 to 16 blocks.
- It discards a block that doesn't fit its buffer either *openly*, with a reply, or *quietly*.
- Its one-byte block counter wraps from 255 to either zero or one, which is its *rollover*.

The 256 behaviors whose buffer and interval are at most 8 are built in. The server runs a *model* of each beside the download, which is that behavior together with the blocks that such a unit may have by now.

Each burst is made of *frames*. A frame is either a block or a *poll*, which only asks for a reply. To tell the models apart, a burst may begin with a *probe*, such as a block that's early, which only a large buffer can hold. The server rehearses its possible probes against the models, and sends the most informative safe one. It sends up to 8 new blocks at a time, as the small buffers are ruled out.

A download ends with an END packet, whose [code](PROTOCOL.md#ending) tells the unit how it went. The server gives up after 30 polls with no new reply, or after 20 bursts in a row that store nothing.

### Getting past block 255
A unit sees only a block's counter, and the two rollovers number the blocks differently from block 256 on. So a unit that's sent the other rollover's counter can *misplace* a block, by taking it for another.

A quiet unit that wraps to one ignores counter 0 in silence, which looks just like loss. Counter 1 would finish it, but a unit that wraps to zero would take that for block 257. With the built-in behaviors, what happens depends on its buffer:

- With a buffer under 8, the server stops after block 255, and names the rollover as unresolved. `--rollover one` finishes it, and so can `--units`.
- With a buffer of 8, it's finished by the *rollover probe*, which is only safe when it has 248 blocks. That's sent three times, and the unit isn't finished if the link loses all three.

The rollover probe could damage a quiet unit with a buffer over 8, which isn't built in. So the server first makes a *buffer check*, by sending block 249 early, three times. That stops such a unit unharmed with END code 4, whichever way it wraps. Describe it with `--units` to finish it.

## Your own units
A units file looks like this:

    kind mk1 buffer 1 ack 1 discards openly wraps zero
    kind mk2 buffer 4 ack 4 discards quietly wraps one
    kind mk3 buffer 9-12 ack 12 discards any wraps zero
    kind mk4 buffer 4 ack 2 discards quietly wraps any
    kind mk5 buffer 6 ack 4 discards quietly wraps zero
    at 127.0.0.2 mk2

- Words come in this order, between spaces or tabs. Blank lines, and all from a `#` onward, are skipped. Lines come in any order, and may end in CRLF.
- A name is 1 to 32 ASCII letters, digits or hyphens. `buffer` and `ack` take a number or an inclusive range, within 1 to 16. A kind stands for every combination of its values, and kinds may overlap.
- `at ADDRESS NAME...` says that a unit at that IPv4 or IPv6 address, from any port, is one of those kinds. Any other unit may be any kind. `--rollover` narrows both further.

The server takes your word for all this, so [a wrong file can do harm](#how-a-unit-can-come-to-harm).

The server refuses to start, with exit 2, a reason and the number of any line at fault, for a line that doesn't fit, a backward range, a kind or address defined twice, an unknown kind, no kinds, over 100 kinds, a file that's unreadable or over 1 MiB, or a `--rollover` that leaves the file or an address no behavior.

A *kind line* follows each verdict. It names each kind that's allowed at that address and still has a remaining behavior, or says `kind: none of those listed`:

    is one of 2: buffer 4 or 6, acknowledges every 4, discards quietly, wraps to one or zero
    kind: mk2 or mk5

That mk2 stopped after block 255, since it might have been an mk5. At 127.0.0.2 it's finished. On a clean link, a quiet unit that wraps to one is finished whenever no remaining behavior that wraps to zero has a larger buffer.

The server probes for buffers of 9 to 16 one size after another, so on a clean link it takes about 100 blocks to find one of 16.

### When an `at` line is out of date
If a unit's replies cross out all that its `at` line allows, the server says so, and falls back on the file's other kinds. Here an mk1 is at 127.0.0.2:

    started: 586 blocks
    doesn't match line 6 of the units file
    at block 4: 1 behavior left, sending 1 at a time
    complete: 586 blocks in 583 bursts, with 0 sent again
    must be: buffer 1, acknowledges every 1, discards openly, wraps to zero
    kind: mk1

The same download goes on from the blocks that the unit has, as if its address had no `at` line. Its earlier replies still count, and `--rollover` still narrows the kinds. If none fits, it ends with END code 4 and `kind: none of those listed`. Nothing is remembered, so the next download from that address begins with the line again.

A unit's replies may never cross its line out, and then there's no fallback. So when a download at a listed address ends without one, the server judges the file's other kinds by its replies. A `check line` names each that fits them all and may have misplaced a block. Here an mk5 is listed as an mk2:

    check line 6 of the units file: mk5 also fits, and may have misplaced a block
    stopped after 255 of 586 blocks: the unit replies, but stores nothing more

The replies can't settle it, so a unit that's truly listed may get that line too. `--rollover` narrows the kinds. The unit gets its END first, and the code doesn't change.

A download at a listed address keeps a record of its frames and replies, which takes about 4 MB for the largest image on a clean link. The fallback and the search for a line to check each replay that on another thread.

## How a unit can come to harm
The server only checks a block against the behaviors that it has. **If the unit's own isn't among them, then until its replies give it away, it can misplace a block and still be called complete.** The server's offer has the image's size and checksum, which let a unit refuse such an image. These are the ways in which that can happen:

- **The unit isn't described.** With `--units`, it's none of the kinds that its address allows, and there's no buffer check to protect it. Without `--units`, it has a behavior that isn't built in. On a clean link, and without `--rollover`, the buffer check keeps that one from harm.
- **The buffer check is missed.** If all three copies of block 249 are lost or overtaken, a buffer over 8 stays hidden. The rollover probe can then damage a unit that wraps to zero. On a link that reorders, an open unit with such a buffer may pass for a quiet one, and run the same risk.
- **`--rollover` is wrong.** The server takes your word for it.
- **An `at` line is out of date.** Until the fallback, blocks are only checked against the line's kinds. That matters if the unit passes for one of them as far as the rollover, and wraps the other way.
  - If it then falls back, and a kind that still fits may have misplaced a block, the download stops with END code 1 and `a block may be misplaced`. That's what happens to an mk2 that's listed as an mk5. Its verdict and kind line help you mend the line.
  - If it never falls back, it's taken for the listed kind. An mk5 that's listed as an mk2 stalls after block 255, and is called an mk2. Another unit may even be called complete with a wrong image. The report's only warning is the `check line`.

The server also trusts that no packet is damaged on the way, in either direction, and that every reply with the download's token came from the unit. **Nothing here has met real hardware.**

## Other limits
### Links that reorder
A radio ignores a frame that's been overtaken. So when 16 bursts in a row store nothing, the server spaces their frames out, by up to a timeout. It may then take over a timeout for each block, and a download that can't finish takes some timeouts longer to say so.

If a link loses nothing and delays nothing by over half a timeout, a unit that's finished on a clean link is finished there too, so long as its address allows its behavior. The exception is one that needs the rollover probe, and misses it.

Reordering can hide a probe just as loss does, and the server doesn't slow prompt units down to prevent that. So on a link that reorders now and then:

- An open unit with a buffer over 8, and no units file, may pass for a quiet one. It's then stopped by the buffer check, or damaged if it misses that too.
- A quiet unit that wraps to one may not show its buffer, and so come to need the rollover probe.
- A unit whose `at` line is out of date may give itself away too late to be finished.

### Slow links and pauses
A unit may stay silent for a whole burst, so on a slow link, 30 timeouts must be enough to send a dozen blocks. A unit whose replies come late is polled less often, up to 5 timeouts apart, so it takes that much longer to be given up on.

A unit has to be patient in two cases, and the demo unit gives up after 10 seconds of silence:

- **A fallback comes late.** The unit hears nothing during the replay. For the largest image and a file of all 1,024 behaviors, that takes about half a second on a clean link, but 5 to 15 seconds were measured after 30% to 50% of blocks had been lost.
- **There's a large crowd.** Downloads share one core. With 400 units at once, 20% loss and `--timeout 50ms`, one waited 24 seconds for a frame.

The search for a line to check delays only the report, which is lost if you stop the server meanwhile. It usually ends soon after block 256, but if the line allows both rollovers, it can take as long as a fallback.

## What's proved
**So long as the server's behaviors include the unit's own,** you can rely on these three things. They hold for every image, however frames and replies are lost, delayed, repeated or reordered, and whenever the server times out:

- The unit's flash always holds the start of the image, byte for byte.
- The download is called complete only if its flash holds the whole image.
- What the unit really is never gets crossed out, so a unit that matches its `at` line never falls back.

**If an `at` line is out of date,** this much holds over the same links:

- After a fallback on any set that has the unit's own behavior, what it really is remains, and never gets crossed out. The download is called complete only if its flash holds the whole image.
- Such a unit may have misplaced a block already, but then it's sent no more. If it's sent another, its flash holds the start of the image from then on.
- If the download ends without a fallback, and the unit's own behavior is among those that are then judged, it's suspected unless every block went where it belongs. That the right behaviors are judged, and that their kinds reach the `check line`, is only tested.

**Whatever a unit replies,** it can't keep the server sending forever. END has code 0, and the report's ending begins with "complete", just when the download was called complete.

The proofs of the first two lists are in proofs/world.stet, which joins the server's logic and packets to a separately written bootloader (demo/radio.stet). They take that bootloader for a real unit, and assume that no packet is damaged or forged. They don't keep a unit [from harm](#how-a-unit-can-come-to-harm) if it's undescribed, if `--rollover` is wrong about it, or if its `at` line is out of date and it hasn't fallen back. All the proofs are about calls that return, so they don't rule out a panic, which would end that one download.

### In detail
At each step, whatever the unit replies:

- Sending and timing out cross nothing out. A reply keeps exactly the models that could have given it. A reply that's repeated, or overtaken by a reply to a later frame, changes nothing.
- No burst has a block that a remaining model would store at the wrong position, or one that the image lacks. None is sent once no model is left.
- A fallback keeps exactly the models that could have given every reply that counted. While one of them has misplaced a block, the server only polls. It stops with that doubt just when replies have accounted for every block, and such a model still remains.
- Apart from the polls that follow a timeout, each burst has the next block under every counter that a remaining model expects, unless one might misplace it.
- After 20 such bursts with no block stored, the download stops, and the last two were planned with their frames a timeout apart. It's called unresolved if one of those counters isn't safe, and stalled otherwise. It's given up for silence after exactly 30 polls with no new reply.
- An unresolved download names the block that's needed next. One remaining model expects it under the counter that's named, and another, which wraps the other way, would misplace it.
- No model of a download that's unresolved or stalled is over 16 blocks ahead. After a fallback, that's checked at run time instead, and the point above rests on the check.
- If the image reaches the rollover and a quiet unit might wrap either way, the planner stops where the largest remaining buffer that wraps to zero just reaches block 256, and proposes the rollover probe there. Only the buffer check goes beyond that point. That this finishes the unit is only tested.

Around those steps:

- A session, which serves one download, takes datagrams only from the address and port that said hello. It builds packets only for planned frames, under their own serial numbers.
- A verdict gathers exactly the values of the behaviors that it's given, and says "must be" just when there's one behavior. That it's given the remaining ones, and puts their values into its line, is only tested.

With a units file, once it's read:

- A download starts with just the behaviors of the kinds that its address allows, out of those that `--rollover` keeps.
- The kinds that are gathered for the kind line are exactly those that the address allows and that have one of the verdict's behaviors. After a fallback, it allows them all.
- Neither depends on what the file says of any other address.
- A `check line` has the number of the address's own `at` line, and never follows a fallback.
- The `doesn't match` line is made once at most, and only when no behavior is left. A download falls back only after that, and on the behaviors of all the file's kinds that `--rollover` keeps.

## What's only tested
- Downloads do finish, and the probes identify units and speed downloads up. All 256 built-in behaviors, and generated mixes of the 1,024 that a file can describe, are run against the separate bootloader, on a clean link and on one that loses, delays, repeats and reorders.
- The buffer check keeps a unit with a buffer over 8 from harm. All 768 behaviors that aren't built in are run on a clean link, and generated ones on a link that loses frames but spares one copy of block 249.
- A session sends every packet that it builds, passes on the replies that it gets, and waits as long as it should. The tests include many units at once, and the largest image.
- A session does fall back when it should, and goes on with the result. A unit that matches its line is served just as it would be with no fallback, and one unit's fallback leaves other downloads alone.
- A slow unit keeps at least half the pace that it has with an ample timeout, and loss alone never makes a prompt one wait longer. Spacing the frames gets a unit through delays of up to half a timeout.
- The handshake, the offer's checksum, the limits on each address, the options (including which behaviors `--rollover` keeps) and END's other codes are as described.
- The units file is read rightly, a kind stands for the right behaviors, and a unit's address and the number of its `at` line are found.
- The report has the right wording and numbers, and names kinds in order. Generated verdicts and progress lines are read back and compared with the remaining models.

To check it all, run `stet prove --thorough` and then `stet test --thorough --scripts`. [NOTES.md](NOTES.md) has the rules that must always hold, and the finer ones that aren't given here.
