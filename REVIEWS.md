# Reviews

## 2027-01-09, at 7c7c877: one bug found

This review looked where the one below didn't. It writes its cases in the same way, and numbers its gaps
on from that one's.

### The bug: long, leaning cavities take minutes to slice
- **Input.** One file of 72,012 triangles has box (0,0,0)-(110,110,120), and then 50 inward prisms that
  are sealed inside it. For i from 1 to 10 and j from 1 to 5, a prism goes from a level 360-gon of
  radius 2 around (10i, 8j, 5) to the same around (10i, 8j + 60, 115). Each end is a fan, and each side
  is two triangles of its whole length, as CAD programs write them. It's sliced with
  `--screen 11520x5120 --pixel 0.019x0.024 --layer 0.03`, and no wall.
- **The right answer** comes in a few seconds. With the prisms facing outward it takes 0.7 s, and
  README.md says that a file's own cavities about double the time. Its only exception is for walls
  under two pixels thick, and these are over 3 mm. The same model takes 2.1 s if it's given a quarter
  turn about z, so that the prisms lean along x.
- **The program took 168 s** on four cores, or 174 s from `stet build`. Its volume and its 50 pockets
  were right. With the default screen it took 53 s, against 0.4 s with the prisms facing outward.
- **Smaller cases.** With 64-gons it takes 31 s. One cavity is enough: box (-55,-55,0)-(55,55,120) with
  an inward cone of 10,000 sides, from radius 50 at z = 3 to a point at z = 117, takes 24 s against 0.3 s.

### What was tried
- About 1,400 random models of crumpled, self-crossing shells, against a separate C model of the grays
  and the wall. They had screens from one pixel up, very oblong pixels, and places far from the origin,
  and were also drained and sifted. None panicked and every wall was exact. One pixel was a gray off
  from rounding, in a model that was a hair wider than the screen.
- 392 voxel models with nested cavities and cubes that touch only at an edge or a corner. Each was in
  six orders, with and without its inner faces, and every volume was exact.
- Hollow tubes and cones with long triangles, fins, 2,640 beads, 10,000 layers, 5,000 files at once, and
  a relief of 3 million triangles that was flat, upright, shuffled and in 700 MB of text.
- Odd spellings of numbers, odd names for models and folders, a full or closed standard output, huge
  and tiny coordinates, and a new run after an interrupted one.

### More gaps for the owner to decide
Each of these exits with 0, and follows from README.md or NOTES.md, apart from the empty file. The worst
is first. *The hollow cube* is box (0,0,0)-(40,40,40) with inward box (4,4,4)-(36,36,36). It takes
31.232 ml. *The strut* is box (15,15,2)-(25,25,38), and brings that to 34.432 ml.

8. **A part inside a cavity can vanish, with no sign in the report.**
   - Inward box (15,15,4)-(25,25,20) stands on the hollow cube's floor, as a mirrored part would. It
     isn't printed. If the strut is mirrored, it's lost too, and leaves pits in the floor and the roof.
   - Nothing has to be mirrored. Make the cavity from two inward boxes that overlap, (4,4,4)-(26,36,36)
     and (14,4,4)-(36,36,36). The strut crosses their overlap, and all of it in the cavity is lost.
9. **A cavity can be filled though its walls are thick.** These differ in the hollow cube's outer box.
   - If it's in the file twice, the print is solid and takes 64 ml.
   - So it is if it's made of two halves that meet at x = 20, and one is mirrored.
   - If it's two boxes that overlap from x = 15 to 25, a slab of 10 ml divides the cavity.
10. **A drain hole can cut a part's only support.** Box (0,0,4)-(7.2,7.2,14) rests on a leaning prism, from
    the square (9.6,3.3,0)-(10.2,3.9,0) to (3.3,3.3,4.2)-(3.9,3.9,4.2). With `--wall 2` it has no island.
    With `--drain 3` too, the whole box floats. The report does list that island, of 17915 pixels.
11. **A file can add nothing to the print, without a word.** That goes for an STL with no triangles
    beside a good one, and for a model that was saved in meters. A 40 mm cube in meters gives one layer
    and `resin: 0.000000 ml`. Should such a file be refused, or named in the report?

## 2027-01-09, at 283c849: no bug found

### What was tried
- About 2,600 random models, against a separate C model of the grays, wall, holes, filling, specks,
  pockets and report. They had cavities, several files, shuffled and inside-out triangles, oblong
  pixels and screens 65535 long. So was one of the benchmark's figures, apart from its grays. They
  differed only in gaps 2 and 3 below, and in rounding that was at or next to a tie.
- Heavy models: fur, a lattice, foam, 60 nested shells, 144,000 touching cubes, 19,500 pins, walls up to
  50 mm and holes up to 100 mm. The slowest took 40 s, and wrote 1.8 GB. None needed over 840 MB.
- Odd numbers, names and line ends in text STL, a binary one that begins with `solid`, the same model
  twice, a pipe, files that are cut short or replaced while they're read, and each option's limits.
- Links in and to the output folder, six runs into one folder, kills, a file size limit and one core.
  `show`'s pictures were compared with the masks, and one of 65535x65535 was decoded.

### Gaps for the owner to decide
README.md or NOTES.md names each of these, so none is counted as a bug. But each could spoil a print,
and the run exits with 0. The worst is first. A box is given by two corners in mm, an *inward* one has
its triangles reversed, and each case is one file with the default screen.

1. **`--speck` can delete a long part, and with it the warning that it needed a support.** Take boxes
   (0,0,0)-(10,10,32) and (0,0,30)-(30,10,32), and a pin (20,4,10)-(20.5,4.5,31) that hangs from the
   second. The report has an island of 100 pixels on layer 201. With `--speck 100`, all 20 mm of the
   pin are gone, and it says only `islands: 0` and `specks: 400`. `--speck 4` does that to a 0.1 mm
   pin, and `--speck 1000` to a 1.5 mm one. The ticket says that the list "just loses the specks". This
   is the open question in NOTES.md. Should a speck that holds something up be kept and listed?
2. **The order of a file's triangles can change what prints.**
   - Box (0,0,0)-(20,20,20) and inward box (0,0,0)-(10,10,30) take 9 ml when they're listed in turn.
     With their triangles alternating they take 7 ml, as their overlap is empty.
   - A double-sided cube, with each triangle followed by its reverse, isn't printed at all. Beside
     another part, nothing shows that it's missing.
   - A cavity is filled if it shares its corners with a solid whose triangles are mixed with its own.
3. **A thin spot in a wall can fill a whole cavity.** Box (0,0,0)-(40,40,40) with inward box
   (2,2,2)-(38,38,39.96) takes 14.8 ml. With 39.99 for that top, it's solid and takes 64 ml. Should the
   report say when an inward shell is printed as a solid?
4. **A buried mirrored part becomes a void.** That box with inward box (10,10,10)-(30,30,30) has an
   8 ml pocket, which the report does list.
5. **A hollow counts as drained though resin couldn't get out.** Both of these have
   `--wall 2 --drain 3`, and report `drains: 1` and `pockets: 0`.
   - With boxes (0,0,0)-(20,20,20), (8,8,19)-(12.05,12.05,26) and (0,0,25)-(40,40,60), the top one's
     40 ml have to leave by a passage of one pixel.
   - With (0,0,0)-(40,40,1), (18,18,0.5)-(22,22,2) and (0,0,1.05)-(40,40,21), the hole for 21 ml ends
     in a slit one layer high.
6. **A faint gray hides an island.** Slab (10.045,0,10)-(30,10,12) floats beside box
   (0,0,0)-(10.001,10,20) without touching it. The report has `islands: 0`, since a line of pixels of
   gray 5 out of 255 is under the slab's edge.
7. **A model can be overwritten.** One that's in the output folder as report.txt is replaced by the
   report.
