# Reviews

## 2027-01-08, of 4f9cd48
**No bug found.** Some gaps that README.md or NOTES.md admit can hurt a user, and are listed below.

I tried the built server on real sockets, against a unit that I wrote from PROTOCOL.md alone:

- Each of README.md's five kinds at each one's `at` line. Then about 2,900 downloads, 16 at a time, with random units files, true and out-of-date lines, 0 to 25% loss, and images of 1 byte to 586 blocks, including 255 to 257. A unit that matched its line never fell back or misplaced a block. One that fell back on a bad block was always stopped, and told why.
- 64 MiB with 20% loss, late fallbacks on that image, and up to 400 units at once.
- A stranger's datagrams, IPv6 and wildcard addresses, files replaced in use, a linked, piped, empty or oversized image, odd and 1 MiB units files, SIGTERM during a replay, and a restart.

### For the owner to decide
Worst first. The link is clean unless it says otherwise.

1. **Should a swapped unit that your file describes ever be called complete with a wrong image?** With the file below and an image of 257 blocks, a `new` unit at 127.0.0.2 stores block 257 as block 256, and ends one block short. It gets END code 0, `complete: 257 blocks` and `kind: old`, with no `doesn't match` line. Only the unit's own check of the offer's size and checksum can catch it. With `ack 12`, 258 and 260 blocks do the same. A wrong `--rollover zero` does it too.

       kind old buffer 4 ack 3 discards quietly wraps zero
       kind new buffer 4 ack 3 discards quietly wraps one
       at 127.0.0.2 old

2. **Should the rollover probe be sent without `--units`, when it can damage an undescribed unit?** A quiet unit with a buffer of 9 or 12 that wraps to zero took it for block 257 at every interval from 1 to 8. With an image of 256 blocks, that's a write past the image's end. At an interval of 6 or 7 it was then called complete. Otherwise it got END code 4, and nothing said that its flash may be wrong.
3. **Should the fallback finish a swapped unit that wraps the other way?** It can't when the unit fits its line up to the rollover, so you still have to edit the file and restart. With README.md's file and 586 blocks:
   - An mk2 listed as an mk5 gets a wrong block in its flash, and is stopped with a warning.
   - An mk5 listed as an mk2 stalls after block 255, and the report says `must be: buffer 4, … wraps to one` and `kind: mk2`. Nothing points to the line. This is NOTES.md's open question.
4. **Is a pause of 5 to 15 seconds acceptable?** The demo unit gives up after 10 seconds of silence, and PROTOCOL.md doesn't say how long a real one waits. Both cases use a file of all 1,024 behaviors.
   - README.md's "under half a second" for a replay doesn't hold after a lossy run. An open unit with a buffer of 7 and an interval of 16, listed with a buffer of 8, fell back near the end of 64 MiB. It waited 5 s after 30% of blocks were lost, and 10 s after 50%. (To make the fallback that late, the link spared each burst's first block until then.) A unit that gave one bad reply after 35% loss waited 15 s for its END.
   - With `--timeout 50ms`, 400 units at once and 20% loss, one waited 24 s for a frame, though all were served. Of 300 demo units at once with 10% loss, 28 gave up with `no server`. They shared four cores with the server.
