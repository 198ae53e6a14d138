# Reviews

## 2027-01-09, at 283c849: no bug found

### What was tried
- About 2,600 random models, against a separate C model of the grays, wall, holes, filling, specks,
  pockets and report. They had cavities, several files, shuffled and inside-out triangles, oblong
  pixels and screens 65535 long. So was one of the benchmark's figures, apart from its grays. They
  differed only in gaps 2 and 3 below, and in rounding that was at or next to a tie.
- Heavy models: fur, a lattice, foam, 60 nested shells, 144,000 touching cubes, 19,500 pins, walls up to
  50 mm and holes up to 100 mm. The slowest took 40 s, and wrote 1.8 GB. None needed over 840 MB.
- Odd numbers, names and line ends in text STL, a binary one that begins with `solid`, the same model
  twice, a pipe, files that are cut short or replaced while they're read, and each option's limits.
- Links in and to the output folder, six runs into one folder, kills, a file size limit and one core.
  `show`'s pictures were compared with the masks, and one of 65535x65535 was decoded.

### Gaps for the owner to decide
README.md or NOTES.md names each of these, so none is counted as a bug. But each could spoil a print,
and the run exits with 0. The worst is first. A box is given by two corners in mm, an *inward* one has
its triangles reversed, and each case is one file with the default screen.

1. **`--speck` can delete a long part, and with it the warning that it needed a support.** Take boxes
   (0,0,0)-(10,10,32) and (0,0,30)-(30,10,32), and a pin (20,4,10)-(20.5,4.5,31) that hangs from the
   second. The report has an island of 100 pixels on layer 201. With `--speck 100`, all 20 mm of the
   pin are gone, and it says only `islands: 0` and `specks: 400`. `--speck 4` does that to a 0.1 mm
   pin, and `--speck 1000` to a 1.5 mm one. The ticket says that the list "just loses the specks". This
   is the open question in NOTES.md. Should a speck that holds something up be kept and listed?
2. **The order of a file's triangles can change what prints.**
   - Box (0,0,0)-(20,20,20) and inward box (0,0,0)-(10,10,30) take 9 ml when they're listed in turn.
     With their triangles alternating they take 7 ml, as their overlap is empty.
   - A double-sided cube, with each triangle followed by its reverse, isn't printed at all. Beside
     another part, nothing shows that it's missing.
   - A cavity is filled if it shares its corners with a solid whose triangles are mixed with its own.
3. **A thin spot in a wall can fill a whole cavity.** Box (0,0,0)-(40,40,40) with inward box
   (2,2,2)-(38,38,39.96) takes 14.8 ml. With 39.99 for that top, it's solid and takes 64 ml. Should the
   report say when an inward shell is printed as a solid?
4. **A buried mirrored part becomes a void.** That box with inward box (10,10,10)-(30,30,30) has an
   8 ml pocket, which the report does list.
5. **A hollow counts as drained though resin couldn't get out.** Both of these have
   `--wall 2 --drain 3`, and report `drains: 1` and `pockets: 0`.
   - With boxes (0,0,0)-(20,20,20), (8,8,19)-(12.05,12.05,26) and (0,0,25)-(40,40,60), the top one's
     40 ml have to leave by a passage of one pixel.
   - With (0,0,0)-(40,40,1), (18,18,0.5)-(22,22,2) and (0,0,1.05)-(40,40,21), the hole for 21 ml ends
     in a slit one layer high.
6. **A faint gray hides an island.** Slab (10.045,0,10)-(30,10,12) floats beside box
   (0,0,0)-(10.001,10,20) without touching it. The report has `islands: 0`, since a line of pixels of
   gray 5 out of 255 is under the slab's edge.
7. **A model can be overwritten.** One that's in the output folder as report.txt is replaced by the
   report.
