# Reviews

## 2027-01-07, at 5b97ba4
Two bugs, both in where blocks go. I found no wrong byte, wrong buffer size, lost block or panic.

### What I tried
All of it ran from an importing project.
- 1.3 million random calls on 67,000 disks of 0 to 300 blocks, with up to three bundles, against a separate model. After each call I checked the files' bytes, the order, the buffers, the headroom, the count of moved blocks, and a stream from a random band, with its reads and with a jam.
- A job of 1 GB and 100,000 bands, with all of one plane's ink moved to the first band and then to the last. Bundles of up to 10,000 planes.
- Jobs that fill the disk, jobs taken by turns, and a replacement, a finish or a stream after every band.
- Empty and look-alike names, 2^56 as an offset, a room, a headroom and a first band, and README.md's three examples.

### Bugs
1. **As a job fills the disk, a replacement makes the next band move the bundle, every time.**
   - Input: on `Volume(4, 100_000)`, start a bundle of c with `spare_percent: 100`, and add 100,000 bands of 4 bytes. After every 100th band, replace c by as many bytes, with the same needs.
   - Right: a few dozen moves at most. README.md says that a band seldom moves its bundle, and that a move puts it "where it can double, or else fill the disk". The band-by-band ticket says that moves "must be rare, even as a job fills the disk". These replacements need no new block, and without them 15 bands move 99,983 blocks.
   - Seen: 505 bands move 37,475,093 blocks.
   - It happens at the default spare percent too. On `Volume(4096, 30_000)`, add 750 bands with 40,960 bytes of each of four planes, and after each replace the fourth with the same needs. Each of the last 36 bands moves blocks. Without the replacements, 2 do.
2. **A replacement that needs no new block uses up room, so a job no longer fits the room that it set aside.**
   - Input: on `Volume(4, 20)`, start a bundle of c and k with `room: 8` and the default spare percent. Write x of 4 bytes, which goes to block 8. Add ("cyan", "dark") twice, replace k by "kohlsoot" with the same needs of 4 and 4, and add that band twice more.
   - Right: `ckckckckx`, and a stream with no seek, as without the replacement. README.md says that "a replacement leaves the room that it doesn't need", and that room keeps other files out of the way "so that the stream needs no seek".
   - Seen: `ckc.kckcxk`, and a stream with one seek. On a disk of 9 blocks, the last band moves 3 blocks instead.
   - NOTES.md does let a replacement take room up to the bundle's share of spare blocks, so it promises less here than README.md.

### For the owner to decide
README.md or NOTES.md allows each of these, but they could hurt a user.
- **Should a press be able to keep up with a job as it's taken?** Each stream goes through the whole layout, so adding a band and then streaming just that band takes quadratic time. With four planes, 2,560 bytes of each in a band and 512-byte blocks, 10,000 bands took 4 s, 20,000 took 16 s and 40,000 took 64 s. At that rate, 100,000 would take nearly 7 minutes, where taking the job and streaming it once takes under a second. Asking for `buffer_sizes` after every band, as README.md advises, took 39 s for 40,000 bands.
- **Should a stream that's picked up seek to pieces from which it reads nothing?** On `Volume(4096, 60_000)`, take two jobs of 600 bands by turns, with no room. One has 40,960 bytes of c, m and y in each band, and 100 bytes of k in bands 0 and 599 alone. The other has one plane of 40,960 bytes a band. Picking the first up at band 599 makes 599 seeks for 31 reads, as many seeks as the whole job takes, where one would do.
- **Should a band's move scatter a bundle that would fit in one piece?** On `Volume(4, 3000)`, write 2,000 files of one block and one of 400 blocks, and add 600 bands of one block to a bundle with a spare percent of 0. Remove the large file and every other small one, from the first on, and add one more band. A stream goes from no seek to 202, although a stretch of 1,000 blocks could hold all 601. `finish_bundle` leaves it so, and `reweave` brings it back to none.
