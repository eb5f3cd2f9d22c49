# Learning an Old Bootloader

A UDP firmware server that works out how an unknown radio unit behaves while it sends it an image.

Units differ in their buffer size, when they acknowledge, and whether their block counter wraps to zero or one ([PROTOCOL.md](PROTOCOL.md)). The server runs all 256 described behaviors beside each download, and crosses out those that can't explain the replies. It rehearses its possible probes against the rest, sends the most informative safe one, and speeds up as the small buffers are ruled out.

## Try it
Build the server and a pretend unit, and let them talk:

    stet build
    stet build demo/unit.stet -o tmp/unit
    head -c 300000 /dev/urandom > tmp/image.bin
    tmp/main --listen 127.0.0.1:6969 --image tmp/image.bin --timeout 50ms &
    tmp/unit --port 6969 --buffer 6 --ack-every 3 --wraps-to one

The server prints these lines, each after the unit's address:

    started: 586 blocks
    at block 2: 168 behaviors left, sending 2 at a time
    at block 6: 20 behaviors left, sending 4 at a time
    at block 12: 6 behaviors left, sending 4 at a time
    at block 17: 4 behaviors left, sending 5 at a time
    at block 23: 2 behaviors left, sending 6 at a time
    at block 255: 1 behavior left, sending 6 at a time
    complete: 586 blocks in 100 bursts, with 2 sent again
    must be: buffer 6, acknowledges every 3, discards openly, wraps to one

Add `--loss 20` to the unit for a bad link. Add `--quiet`, and the server stops after block 255 and names the rollover as unresolved. That unit ignores counter 0 in silence, which looks just like loss, and counter 1 would land in the wrong place on a unit that wraps to zero. The same goes for every quiet unit that wraps to one and has a buffer under 8.

| Option | Meaning |
|-|-|
| `--listen HOST:PORT` | Where units say hello. Each download then gets a port of its own. Anyone who can reach these can fetch the image. |
| `--image FILE` | The firmware, from 1 byte to 64 MiB. |
| `--timeout TIME` | How long to wait for a reply. The default is `1s`. |
| `--rollover zero` or `one` | Finishes units like the one above, if you know their rollover. The server takes your word for it, so a wrong answer can misplace blocks. |

## What's proved
These hold whichever frames and replies are lost:

- Sending and timing out cross nothing out. A reply keeps exactly the states that could have given it, and a stale or repeated one changes nothing.
- No burst that's planned has a block that a remaining model would store at the wrong position, and none is planned once no model is left.
- A download is called complete only if every remaining model has stored every block.
- When it stops as unresolved, a remaining model really would misplace the block that was withheld.

## What's only tested
- That the models match PROTOCOL.md, by downloads to a separately written bootloader (demo/radio.stet).
- That planned bursts and replies go over the wire intact, with many units at once and the largest image.
- That the probes identify units and speed downloads up, and that downloads finish or stop when they should.
- That the report lists just the values that remain.

None of this covers a unit outside the described behaviors. It's reported as soon as its replies fit no model, but until then it's taken for a described one, and could misplace a block. The offer's checksum lets it refuse such an image.
