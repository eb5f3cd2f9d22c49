# The download protocol

Each packet is one UDP datagram. Numbers are big-endian, and sizes in brackets are in bytes.

| First byte | Packet | From | The rest |
|-|-|-|-|
| 1 | HELLO | unit | zeros (24) |
| 2 | OFFER | server | token (16), the image's size (4), its CRC-32 (4) |
| 3 | ACCEPT | unit | token |
| 4 | BLOCK | server | token, serial number (4), counter (1), the block (1 to 512) |
| 5 | POLL | server | token, serial number (4) |
| 6 | ACK | unit | token, the serial number that it answers (4), its own number (1), counter (1) |
| 7 | END | server | token, code (1) |

## Starting
A unit sends HELLO to the server's port, and repeats it until an OFFER comes. The OFFER comes from a new port, which serves only this download. The unit takes one offer, and sends ACCEPT there until the download begins. From then on, both sides ignore any datagram without the token. An offer lapses after five of the server's timeouts, so a unit whose download doesn't begin should say HELLO again.

The server sends each OFFER once, and it's no larger than the HELLO, so a forged sender's address can't be used to flood anyone.

## Frames
BLOCKs and POLLs are *frames*. Each has the next serial number, from 1, even if it repeats a block. A unit's radio ignores a frame unless its number is higher than any that it has heard, so one that's duplicated or overtaken never reaches the bootloader.

## What a unit does
The image is cut into blocks of 512 bytes, of which the last may be shorter. A block's *position* counts from 1, but all that the unit sees is a one-byte *counter*. Units differ in four ways, which makes 1,024 behaviors. The server has 256 of them built in, whose buffer and interval are at most 8, and `--units` can describe any.

| Detail | Choices | Meaning |
|-|-|-|
| Rollover | zero or one | The counter that follows 255. |
| Buffer | 1 to 16 blocks | A unit takes a block whose counter is that of one of the next so many positions, and discards any other. It holds the block until all before it have come, and then *stores* it. With a buffer of 1, it discards every block that arrives early. |
| Acknowledgment interval | 1 to 16 blocks | It sends an ACK when the number of blocks stored reaches or passes a multiple of this. |
| Discards | acknowledged or quiet | Whether it also sends an ACK when it discards a block. |

Every unit answers a POLL with an ACK. An ACK has the counter of the last block stored, which is 0 before the first. A unit numbers the ACKs that it sends unasked, from 1, and that number always wraps from 255 to 0. The answer to a POLL repeats the latest number, or has 0 if there's none yet.

## Ending
The server sends END once. It may be lost, so a unit goes by the OFFER's size and CRC-32 to tell whether it has the image.

| Code | Meaning |
|-|-|
| 0 | The image is complete. |
| 1 | There's no safe next step. |
| 2 | The unit replies, but stores no more blocks. |
| 3 | The unit has stopped replying. |
| 4 | No described behavior explains its replies. |
