# Notes

## Open questions
- **Does the directory have to be on the disk too?** SPEC.md speaks only of the files' blocks, so names, sizes and bundles are kept in memory beside the simulated disk. A volume can't be saved and mounted again.
- **How local is "locally"?** Keeping the exact order of first need would shift most of a bundle after a small edit, and never moving another plane could make the buffers as large as the page. So a replacement leaves the other planes where they are for as long as each buffer stays within a headroom of the smallest possible, and the caller can choose that headroom. That isn't always local. Where a buffer is already at its limit, a small edit can move blocks far from it. And a bundle that outgrows its spare blocks by even one, with another file just after it, is moved whole. The alternatives are to let the buffers grow past the headroom, and to put the extra blocks elsewhere at the cost of a seek.
- **Should a long stretch of spare blocks count as a seek?** A plane that shrinks leaves its blocks in the bundle until `reweave`, and the meter shows no cost for passing over them, though a real press would wait. The alternative is to count a seek for a stretch over some length.

## Rules that always hold
1. Each file reads back exactly as it was written, alone or in its bundle, whatever is done to the other files.
2. The blocks of a fresh weave are in the order of the band that first needs them.
3. The reported buffers are enough to print the job in one forward pass, and the head never goes back during it.
4. No reported buffer could be one byte smaller for that order.
5. Replacing a plane never starves the press: no buffer ends up more than the headroom above what a fresh weave needs.
6. A call that's refused changes nothing, and no block is ever lost or given to two files.

## Other rules
- A buffer takes whole blocks, except that a file's last block counts only for the bytes that it has. A band's bytes are freed when it's printed, and the press reads nothing while it prints.
- Blocks that are first needed by the same band go in the order that their planes were listed.
- A bundle has at least one plane. Its planes all list the same number of bands, and each one's needs add up to its file's size. A need may be 0, and a file may be empty.
- A file is in at most one bundle. Files and bundles have separate names, and any text is a name.
- A file in a bundle can't be removed until the bundle is ended, since its job would print with an ink missing. `write` can overwrite it only with as many bytes.
- Spare blocks belong to their bundle, and don't count as free. So do the blocks that a shrunken plane leaves, until the bundle is woven afresh or ended.
- On a crowded disk, a weave gets fewer spare blocks than were asked for. If no free stretch is long enough, it uses the fewest that are, and a stream seeks forward between them.
- A stream may begin with a seek back to the bundle's first block.
- In a replacement, a slot that several planes could take goes to the block that's due first.
- The head glides over a spare block, which counts as neither a read nor a seek.
