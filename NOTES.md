# Notes

## Rules that always hold
1. Each file reads back exactly as it was written, alone or in its bundle, whatever is done to the other files. No block is ever lost or given to two files.
2. A call that's refused changes nothing, so a band is added to all its planes or to none.
3. The blocks of a fresh weave are in the order of the band that first needs them. After every band, a job with no replaced plane has the same bytes, order of blocks and buffer sizes as if it had been written whole and woven.
4. The reported buffers are enough to print the job in one forward pass, and none could be one byte smaller for that order.
5. A stream that begins with a band hands over just what a whole stream would from that band on, through the same buffers. It reads only the blocks that hold a byte of its bands, each once, and it changes no file and moves no block.
6. A stream's head may seek to its start, even backward. From band 0 that's the bundle's first block, spare or not, and from a later band it's the first block to be read. After that the head never goes back, and seeks only to a piece of the bundle where it reads a block, once for each. Within the piece where it is, it glides over any number of blocks that it doesn't read, which counts as neither a read nor a seek.
7. Adding a band moves nothing while the blocks further along can hold it, and never disturbs a file outside the bundle.
8. Replacing a plane never starves the press: straight after it, no buffer is more than the headroom above what a fresh weave needs. Later bands may pass that by less than one block.
9. A replacement with the same needs leaves every block where it is, unless a buffer would then be over the headroom.
10. A small correction doesn't make later work dear. The next small edit is still local, and bands still seldom move their bundle.

## Other rules

### Files and bundles
- A bundle has at least one plane. Its planes all list the same number of bands, and each one's needs add up to its file's size. A need may be 0, and a file may be empty.
- A file is in at most one bundle. Files and bundles have separate names, and any text is a name.
- A file in a bundle can't be removed until the bundle is ended, since its job would print with an ink missing. `write` can overwrite it only with as many bytes.
- Blocks that are first needed by the same band go in the order that their planes were listed.
- Spare blocks belong to their bundle, and don't count as free. So do the blocks that a shrunken plane leaves, and the room. Reweaving the bundle frees those two, and ending it frees all three.
- On a crowded disk, a weave gets fewer spare blocks than were asked for. If no free stretch is long enough, it uses the fewest that will do. A new bundle's room is chosen in the same way.
- A buffer takes whole blocks, except that a file's last block counts only for the bytes that it has. A band's bytes are freed when it's printed, and the press reads nothing while it prints.

### Adding a band
- A band's bytes first fill each plane's last block. Its new blocks go after the bundle's last filled one: into the bundle's own empty blocks, and then into the nearest free ones beyond those. A bundle with no blocks looks from the disk's start. If those are too few, free blocks between the pieces of the room count too. The band then takes the nearest blocks after the last filled one, and the rest of the room is freed.
- Bands leave spare blocks by the bundle's count of filled ones: at 5 percent, before the 21st, the 41st and so on. If there's too little space further along, a band leaves out its last spares, and only as many as it has to.
- A band that moves its bundle leaves as many free blocks after it as the bundle has filled, or all that the disk has. Those stay free, so other files may take them. The bundle gets spare blocks only from what's left over.

### Replacing a plane
- A plane that needs more blocks treats the room as free blocks. It takes only those that run on from the bundle without a break, up to the bundle's share of spare ones, and a bundle with no other blocks begins where its room does. If those are too few, the bundle is woven afresh, and the room that's left goes along. It's moved whole, so that it needs no seek, if a free stretch holds both.
- If a piece of a bundle has only spare blocks, using them could cost a seek. There, a plane that needs no more blocks stays in its old ones, even if buffers then grow as far as the headroom. One that grows takes the spare blocks before the last filled one first.
- A place that several planes could take goes to the block that's due first.

### The order of refusals
- Starting a bundle: the bundle exists, no file is named, a file is named twice or already exists, or too few blocks are free for the room.
- Adding a band: there's no such bundle, the number of planes is wrong, or the free blocks and all the bundle's empty ones are too few.
- Streaming: there's no such bundle, or the stream is to begin later than just past the last band.
