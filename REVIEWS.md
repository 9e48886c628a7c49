# Reviews

The four bugs in the two reviews of 2027-01-07 have since been fixed, and their questions settled.

## 2027-01-07, at 5b97ba4
Two bugs, both in where blocks go. I found no wrong byte, wrong buffer size, lost block or panic.

### What I tried
All of it ran from an importing project.
- 1.3 million random calls on 67,000 disks of 0 to 300 blocks, with up to three bundles, against a separate model. After each call I checked the files' bytes, the order, the buffers, the headroom, the count of moved blocks, and a stream from a random band, with its reads and with a jam.
- A job of 1 GB and 100,000 bands, with all of one plane's ink moved to the first band and then to the last. Bundles of up to 10,000 planes.
- Jobs that fill the disk, jobs taken by turns, and a replacement, a finish or a stream after every band.
- Empty and look-alike names, 2^56 as an offset, a room, a headroom and a first band, and README.md's three examples.

### Bugs
1. **As a job fills the disk, a replacement makes the next band move the bundle, every time.**
   - Input: on `Volume(4, 100_000)`, start a bundle of c with `spare_percent: 100`, and add 100,000 bands of 4 bytes. After every 100th band, replace c by as many bytes, with the same needs.
   - Right: a few dozen moves at most. README.md says that a band seldom moves its bundle, and that a move puts it "where it can double, or else fill the disk". The band-by-band ticket says that moves "must be rare, even as a job fills the disk". These replacements need no new block, and without them 15 bands move 99,983 blocks.
   - Seen: 505 bands move 37,475,093 blocks.
   - It happens at the default spare percent too. On `Volume(4096, 30_000)`, add 750 bands with 40,960 bytes of each of four planes, and after each replace the fourth with the same needs. Each of the last 36 bands moves blocks. Without the replacements, 2 do.
2. **A replacement that needs no new block uses up room, so a job no longer fits the room that it set aside.**
   - Input: on `Volume(4, 20)`, start a bundle of c and k with `room: 8` and the default spare percent. Write x of 4 bytes, which goes to block 8. Add ("cyan", "dark") twice, replace k by "kohlsoot" with the same needs of 4 and 4, and add that band twice more.
   - Right: `ckckckckx`, and a stream with no seek, as without the replacement. README.md says that "a replacement leaves the room that it doesn't need", and that room keeps other files out of the way "so that the stream needs no seek".
   - Seen: `ckc.kckcxk`, and a stream with one seek. On a disk of 9 blocks, the last band moves 3 blocks instead.
   - NOTES.md does let a replacement take room up to the bundle's share of spare blocks, so it promises less here than README.md.

### For the owner to decide
README.md or NOTES.md allows each of these, but they could hurt a user.
- **Should a press be able to keep up with a job as it's taken?** Each stream goes through the whole layout, so adding a band and then streaming just that band takes quadratic time. With four planes, 2,560 bytes of each in a band and 512-byte blocks, 10,000 bands took 4 s, 20,000 took 16 s and 40,000 took 64 s. At that rate, 100,000 would take nearly 7 minutes, where taking the job and streaming it once takes under a second. Asking for `buffer_sizes` after every band, as README.md advises, took 39 s for 40,000 bands.
- **Should a stream that's picked up seek to pieces from which it reads nothing?** On `Volume(4096, 60_000)`, take two jobs of 600 bands by turns, with no room. One has 40,960 bytes of c, m and y in each band, and 100 bytes of k in bands 0 and 599 alone. The other has one plane of 40,960 bytes a band. Picking the first up at band 599 makes 599 seeks for 31 reads, as many seeks as the whole job takes, where one would do.
- **Should a band's move scatter a bundle that would fit in one piece?** On `Volume(4, 3000)`, write 2,000 files of one block and one of 400 blocks, and add 600 bands of one block to a bundle with a spare percent of 0. Remove the large file and every other small one, from the first on, and add one more band. A stream goes from no seek to 202, although a stretch of 1,000 blocks could hold all 601. `finish_bundle` leaves it so, and `reweave` brings it back to none.

## 2027-01-07, a second review, at e4a1ffa
Two more bugs, both after a replacement that keeps a plane's needs. The code hasn't changed since the first review, so its two are still open.

### What I tried
All of it ran from an importing project. I looked at how far blocks move and where they go, and left the bytes and buffer sizes to the first review.
- Runs of 1,000 small edits to one page, each made twice, with and without undoing it. The first edit of 20,000 pages whose inks are blank in places, which never moved many blocks.
- 20,000 random jobs of 40 steps on fragmented disks. I checked the count in `disk_full`, that a room and a `reweave` use the fewest pieces, that a replacement keeps all its bundle's blocks, a band's reads and writes, and which calls add seeks.
- Jobs taken while another file grows, or is written and removed, between bands, and up to 100 jobs that fill a disk by turns. Bands seldom moved their bundle.
- Streaming into another volume until it's full, adding a file to itself as a band, and reading 128 MB by `read_at`, 100 bytes at a time. Changing a volume from its own stream doesn't compile.
- `stet release` of the package, and an importer's `stet prove --thorough`, `stet run` and `stet test`, the last two on jobs of 50,000 bands.

### Bugs
1. **After black is replaced on a page that's mostly black, a small edit to another ink moves most of the black.**
   - Input: on `Volume(4096, 30_000)`, weave 600 bands of c, m, y and k, with all the defaults. k needs 40,960 bytes in every band. The others need 40,960 in bands 0 to 99 and none after, as for a photo above text. Replace k with the same needs, as to mend a typo. Then replace c with 4,096 bytes more in each of bands 150 to 169, as to add a logo.
   - Right: nothing moves, as without the replacement of k, or at most a few hundred blocks near the logo. SPEC.md says that the package "reweaves locally when one plane is replaced". README.md's exceptions don't apply: the edit is a whole number of blocks, and takes 20 where the bundle has 450 spare.
   - Seen: 4,446 blocks move, in every band from 155 to 599, of the 6,000 that k has. Before k is replaced, 249 spare blocks lie among its bands from 100 on, and afterwards none do.
   - With another file just after the bundle, and the logo in bands 550 to 569, 4,570 blocks move, as far back as band 99. Without the replacement of k, none do.
   - The first case goes the same way if the job was taken band by band.
2. **A replacement with the same needs can give a stream a seek that it didn't have.** This one is small.
   - Input: on `Volume(1, 11)`, write a, x, b and y, of 3, 1, 4 and 1 bytes. Start a bundle of k with the defaults, and add the band "AB". Remove a and b, and add the band "C". k is now at 0, 1 and 2, and streams with no seek. Replace it by "abc" with the same needs of 2 and 1.
   - Right: still no seek, since the plane fits its old blocks exactly, and seeks are what the package is meant to save.
   - Seen: k is at 1, 2 and 4, on both sides of x, and a stream has one seek.

### For the owner to decide
- **Should a job's room be able to split a bundle that a replacement moves?** Take a `Volume(4, 1102)` whose only free stretches are blocks 0 to 99 and 101 to 1,100. Start a bundle of c and k with `room: 1100` and a spare percent of 0, add ("cyan", "dark") 50 times, and replace k with 4 bytes more in band 10. A stream goes from no seek to one, and `finish_bundle` leaves it so. With no room, it has none. NOTES.md says both that such a bundle "is moved whole, so that it needs no seek" and that its room "goes along", and here only one can hold.
- **Should `room` have to include the spare blocks?** On `Volume(4, 200)`, start a bundle of k with `room: 100` and the default spare percent, write another file, and add 100 bands of one block. The last four land beyond that file, and a stream has a seek. The ticket asks for that, but README.md says only that room is there "so that the stream needs no seek", and not that a caller has to add the spare percent to it.
