# Notes

## Open questions
- Should a replacement that weaves its bundle afresh leave free blocks after it, as a band's move does? Rule 13 would be safer, but the bundle would more often be split, so today it doesn't. On a disk that's in small pieces, a job with a spare percent of 0 is woven afresh by most replacements that need a new block, and the next band then often moves it again.

## Rules that always hold
1. Each file reads back exactly as it was written, alone or in its bundle, whatever is done to the other files.
2. The blocks of a fresh weave are in the order of the band that first needs them.
3. The reported buffers are enough to print the job in one forward pass, and the head never goes back during it.
4. No reported buffer could be one byte smaller for that order.
5. Replacing a plane never starves the press: straight after it, no buffer is more than the headroom above what a fresh weave needs. Later bands may pass that by less than one block.
6. A call that's refused changes nothing, and no block is ever lost or given to two files. So a band is added to all its planes or to none.
7. After every band, a job with no replaced plane has the same bytes, order of blocks and buffer sizes as if it had been written whole and woven.
8. Adding a band moves nothing while the blocks further along can hold it, and never disturbs a file outside the bundle.
9. A stream that begins with a band hands over just what a whole stream would from that band on, byte for byte, through the same buffers.
10. Picking a stream up changes no file and moves no block. It reads only the blocks that hold a byte of its bands, each once.
11. Once it has started, a stream seeks only to a piece of its bundle where it reads a block, and once for each.
12. A replacement with the same needs leaves every block where it is, unless a buffer would then be over the headroom.
13. A small correction doesn't make later work dear. The next small edit is still local, and bands still seldom move their bundle.

## Other rules
- A buffer takes whole blocks, except that a file's last block counts only for the bytes that it has. A band's bytes are freed when it's printed, and the press reads nothing while it prints.
- Blocks that are first needed by the same band go in the order that their planes were listed.
- A bundle has at least one plane. Its planes all list the same number of bands, and each one's needs add up to its file's size. A need may be 0, and a file may be empty.
- A file is in at most one bundle. Files and bundles have separate names, and any text is a name.
- A file in a bundle can't be removed until the bundle is ended, since its job would print with an ink missing. `write` can overwrite it only with as many bytes.
- Spare blocks belong to their bundle, and don't count as free. So do the blocks that a shrunken plane leaves, until the bundle is woven afresh or ended.
- On a crowded disk, a weave gets fewer spare blocks than were asked for. If no free stretch is long enough, it uses the fewest that are, and a stream seeks forward between them.
- A stream may begin with a seek, even a backward one. From band 0, the head starts at the bundle's first block, spare or not. From a later band, it starts at the first block that it has to read.
- A stream is refused, in this order, if there's no such bundle, or if it's to begin later than just past the last band.
- If a piece of a bundle has only spare blocks, using them could cost a seek. There, a plane that needs no more blocks stays in its old ones, even if buffers then grow as far as the headroom. One that grows takes the spare blocks before the last filled one first.
- In a replacement, a slot that several planes could take goes to the block that's due first.
- A bundle that outgrows its spare blocks in a replacement, with another file just after it, is moved whole, so that it needs no seek, if a free stretch holds both it and its room.
- In a stream, the head glides over spare blocks and those that only earlier bands need, however many, which counts as neither a read nor a seek. It glides only within the piece where it already is.
- Starting a bundle is refused, in this order, if the bundle exists, no file is named, a file is named twice or already exists, or too few blocks are free for the room. The room is chosen as a weave chooses its blocks.
- A band is refused, in this order, if there's no such bundle, the number of planes is wrong, or the free blocks and all the bundle's empty ones are too few.
- A band's bytes first fill each plane's last block. Its new blocks go after the bundle's last filled one, in the planes' order: into the bundle's own empty blocks, and then into the nearest free ones beyond those. A bundle with no blocks looks from the disk's start.
- If those are too few, free blocks between the pieces of the room count too. The band then takes the nearest blocks after the last filled one, and the rest of the room is freed.
- Bands leave spare blocks by the bundle's count of filled ones: at 5 percent, before the 21st, the 41st and so on. If there's too little space further along, a band leaves out its last spares, and only as many as it has to.
- A band that doesn't fit further along has its bundle woven afresh, with as many free blocks after it as it has filled, or all that the disk has. Those stay free, so other files may take them. It gets spare blocks only from what's left over.
- A replacement that needs no more blocks than the plane had takes no room and no free block. One that needs more treats the room as free blocks: it takes only those that run on from the bundle without a break, up to the bundle's share of spare ones. A bundle with no other blocks begins where its room does. If it has to weave the bundle afresh, the room that's left goes along.
- Reweaving or ending a bundle frees its room. Finishing it frees every empty block after its last filled one, spare or room.
