# Notes

## Open questions
- **Does the directory have to be on the disk too?** SPEC.md speaks only of the files' blocks, so names, sizes and bundles are kept in memory beside the simulated disk. A volume can't be saved and mounted again.
- **How local is "locally"?** Keeping the exact order of first need would shift most of a bundle after a small edit, and never moving another plane could make the buffers as large as the page. So a replacement leaves the other planes where they are for as long as each buffer stays within a headroom of the smallest possible, and the caller can choose that headroom.

## Rules that always hold
1. Each file reads back exactly as it was written, alone or in its bundle, whatever is done to the other files.
2. The blocks of a fresh weave are in the order of the band that first needs them.
3. The reported buffers are enough to print the job in one forward pass, and the head never goes back during it.
4. No reported buffer could be one byte smaller for that order.
5. Replacing a plane never starves the press: no buffer ends up more than the headroom above what a fresh weave needs.
6. A call that's refused changes nothing, and no block is ever lost or given to two files.
