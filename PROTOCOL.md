# The download protocol

Each packet is one UDP datagram. Numbers are big-endian, and sizes in brackets are in bytes.

| First byte | Packet | From | The rest |
|-|-|-|-|
| 1 | HELLO | unit | zeros (24) |
| 2 | OFFER | server | token (16), the image's size (4), its CRC-32 (4) |
| 3 | ACCEPT | unit | token |

## Starting
A unit sends HELLO to the server's port, and repeats it until an OFFER comes. The OFFER comes from a new port, which serves only this download. The unit takes one offer, and sends ACCEPT there until the download begins. From then on, both sides ignore any datagram without the token.

The server sends each OFFER once, and it's no larger than the HELLO, so a forged sender's address can't be used to flood anyone.
