# Reviews

## 2027-01-08, of 4f9cd48
**No bug found.** Some gaps that README.md or NOTES.md admit can hurt a user, and are listed below.

I tried the built server on real sockets, against a unit that I wrote from PROTOCOL.md alone:

- Each of README.md's five kinds at each one's `at` line. Then about 2,900 downloads, 16 at a time, with random units files, true and out-of-date lines, 0 to 25% loss, and images of 1 byte to 586 blocks, including 255 to 257. A unit that matched its line never fell back or misplaced a block. One that fell back on a bad block was always stopped, and told why.
- 64 MiB with 20% loss, late fallbacks on that image, and up to 400 units at once.
- A stranger's datagrams, IPv6 and wildcard addresses, files replaced in use, a linked, piped, empty or oversized image, odd and 1 MiB units files, SIGTERM during a replay, and a restart.

### For the owner to decide
Worst first. The link is clean unless it says otherwise.

1. **Should a swapped unit that your file describes ever be called complete with a wrong image?** With the file below and an image of 257 blocks, a `new` unit at 127.0.0.2 stores block 257 as block 256, and ends one block short. It gets END code 0, `complete: 257 blocks` and `kind: old`, with no `doesn't match` line. Only the unit's own check of the offer's size and checksum can catch it. With `ack 12`, 258 and 260 blocks do the same. A wrong `--rollover zero` does it too.

       kind old buffer 4 ack 3 discards quietly wraps zero
       kind new buffer 4 ack 3 discards quietly wraps one
       at 127.0.0.2 old

2. **Should the rollover probe be sent without `--units`, when it can damage an undescribed unit?** A quiet unit with a buffer of 9 or 12 that wraps to zero took it for block 257 at every interval from 1 to 8. With an image of 256 blocks, that's a write past the image's end. At an interval of 6 or 7 it was then called complete. Otherwise it got END code 4, and nothing said that its flash may be wrong.
3. **Should the fallback finish a swapped unit that wraps the other way?** It can't when the unit fits its line up to the rollover, so you still have to edit the file and restart. With README.md's file and 586 blocks:
   - An mk2 listed as an mk5 gets a wrong block in its flash, and is stopped with a warning.
   - An mk5 listed as an mk2 stalls after block 255, and the report says `must be: buffer 4, … wraps to one` and `kind: mk2`. Nothing points to the line. This is NOTES.md's open question.
4. **Is a pause of 5 to 15 seconds acceptable?** The demo unit gives up after 10 seconds of silence, and PROTOCOL.md doesn't say how long a real one waits. Both cases use a file of all 1,024 behaviors.
   - README.md's "under half a second" for a replay doesn't hold after a lossy run. An open unit with a buffer of 7 and an interval of 16, listed with a buffer of 8, fell back near the end of 64 MiB. It waited 5 s after 30% of blocks were lost, and 10 s after 50%. (To make the fallback that late, the link spared each burst's first block until then.) A unit that gave one bad reply after 35% loss waited 15 s for its END.
   - With `--timeout 50ms`, 400 units at once and 20% loss, one waited 24 s for a frame, though all were served. Of 300 demo units at once with 10% loss, 28 gave up with `no server`. They shared four cores with the server.

## 2027-01-08, second review, of bb460d3
**One bug found.** The first review's links lost datagrams, so I looked at links and units that are slow or that reorder. I used the built server on real sockets, and another unit written from PROTOCOL.md.

### Bug: a unit that takes a little over one timeout for each frame is buried in polls, and its download all but stops
**Input.** The link is clean, and there's no units file.

    head -c 30000 /dev/urandom > tmp/image.bin
    tmp/main --listen 127.0.0.1:6969 --image tmp/image.bin --timeout 50ms

The unit has a buffer of 1, acknowledges every block, discards openly and wraps to zero. It reads an ordinary UDP socket, and sleeps for 60 ms before it handles each BLOCK or POLL, as a radio with a fixed turnaround would. (The demo unit has no such delay.)

**Right answer.** `complete: 59 blocks` within seconds. The same unit takes 7 s with `--timeout 1s`. README.md's one condition for a slow link is that "30 timeouts must be enough to send a dozen blocks", and here a dozen take under 15.

**What it did.** After 9 minutes, when I stopped it, the unit had 55 of the 59 blocks. Of the 8,953 frames that it had handled, 8,897 were polls. The server printed nothing after `at block 1`, so it neither finished, gave up nor warned. The 50 ms is that of README.md's example, but the default does it too:

| Unit's buffer and interval | Time for a frame | `--timeout` | Blocks | Result |
|-|-|-|-|-|
| 6 and 3 | 60 ms | `1s` | 586 | complete in 42 s, with 100 polls |
| 6 and 3 | 60 ms | `100ms` | 586 | complete in 94 s, with 973 polls |
| 6 and 3 | 60 ms | `50ms` | 586 | 210 blocks after 9 minutes, with 8,743 polls |
| 6 and 3 | 100 ms | `50ms` | 586 | 65 blocks after 9 minutes, with 5,317 polls |
| 1 and 1 | 1.2 s | `1s` | 59 | 13 blocks after 9 minutes, of which 6 came in the first |

With a small receive buffer (`SO_RCVBUF` of 8,192), the third row finishes, in 325 s. A link whose delay goes by a datagram's size is served well, even at 2.4 timeouts for a block. No block was misplaced in any of these.

### For the owner to decide
**Should a link that only reorders be able to end a download, with the blame on the unit?** NOTES.md's limit of 16 bursts allows it. Nothing was lost in either case, and both end with END code 2 and `the unit replies, but stores nothing more`.

- With each datagram delayed by a random 0 to 2 ms, 2 of 40 downloads of 4 MiB stopped, after 5,418 and 5,818 of 8,192 blocks. The unit was open, with a buffer of 8 and an interval of 4. With 586 blocks and such a link, 1 of 170 downloads by various units stopped.
- Where small datagrams always overtake large ones, each burst's poll shuts out its blocks, and all 50 downloads stopped at block 0.

### What else I tried, and found right
- On a clean link, all 256 built-in behaviors, all 1,024 from a file, and the 512 of `--rollover one`. Every verdict had the unit's own values, and every open unit was identified exactly.
- 584 downloads with small random units files, and images that end at or near the first three rollovers. Each quiet unit that README.md promises to finish was finished.
- Every frame and reply repeated late, and late fallbacks on 64 MiB with up to 80% of blocks lost.
- 1,500 addresses at once under 1,024 descriptors, 150 units under 64, and 120,000 addresses in turn, over which memory stayed at 4 MB. The limits of 200, 20 a second and 300 for one address.
- A second server on the same port, odd values of `--timeout`, kinds named `kind` and `at`, and the `at` line's number after odd line endings.

One blemish: large numbers are written two ways in one line, as in `stopped after 130000 of 131,072 blocks`.
