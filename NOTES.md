# Notes

## Rules that must always hold
Drain holes and specks are the only exceptions to 1, 2 and 3.
1. A pixel is as bright as the share of it that my model covers.
2. Solids that overlap print as their union: the overlap is no hole, no seam and no brighter. Only a
   buried cavity ever takes anything away, and it changes nothing that lies outside it.
3. Outside the reported holes, hollowing never removes a pixel within the wall thickness of the
   undrilled model's outside, in any direction.
4. Every connected patch with nothing beneath it in the written masks is reported, except on the
   first layer.
5. The resin volume is the total of the masks that were written.
6. A model that isn't closed, or doesn't fit the screen, is refused and never printed in part.
7. A folder with a report holds one whole print, even after a crash or a power cut.
8. Every pocket in the written masks is counted in the report, and no open air is.
9. With `--drain`, hollowing traps no resin: each hollow reaches open air or is filled.
10. `--speck` leaves out only specks. Every other pixel is as it is without the option.
11. Every file in an accepted print lights a pixel by itself.
12. Every strand over 1 mm tall is reported.
13. Slicing never changes or removes its own models.

## Other rules
These are the ones that SPEC.md and README.md don't give.

### Models
- A mesh is closed if each edge is used equally often in both directions. Corners have to be exactly
  equal to be joined, and each file has to be closed by itself.
- Whether a file lights a pixel is judged where it lies among the others, before hollowing, drains and
  specks, and any gray counts. A file that's unreadable or open, or a model that doesn't fit, is
  refused first.
- Triangles that are joined by corners form a shell, which ends as soon as those so far in the file are
  closed. One that crosses itself counts once where it overlaps itself, and a part of it that's folded
  inside out counts as a solid, even if the shell is a cavity.
- A file whose total volume is negative is turned as a whole first. Then an inward shell is a cavity if
  it's buried in outward solids, and is otherwise a mirrored solid. An outward shell that's buried in
  mirrored solids is their cavity. Several solids may bury a shell together, if they face the same way.
  It isn't buried if it touches their surface even at a point, or the wall of a void between them.
- Burial is judged at the pixels' middles. So a gap in the solids that's narrower than a pixel or a
  layer may go unseen, and a hairline crack between solids may count. On a slope, a wall of up to 1.8
  pixels or layers may count as none, if its cavity is too small to hold a pixel's middle.
- A spot prints just when it's in more of some file's solids than of that file's cavities. So cavities
  that overlap merge, and one never takes anything from another file.

### Layers and walls
- A layer is the model's cross-section halfway up it. A feature that lies between two cuts isn't
  printed, and a corner that's exactly at a cut counts as below it.
- Coverage is measured along 16 lines in each row of pixels, so an edge that runs exactly along a row
  gets one of 17 grays.
- Hollowing removes a pixel if, and only if, all of it is at least the wall thickness from the outside.
  That's every pixel that isn't white, even in a cavity, and the plate, the air above the top layer and
  all that's beyond the screen. So a wall is rounded up to whole pixels, its inner face has no grays,
  and one that's too thick gives a solid print. It's measured from the printed surface, which can be
  half a layer above or below the mesh's.

### Islands, pockets and strands
- Pixels join side to side, and in a pocket or a strand also up and down, but never at an edge or a
  corner. Any gray seals a pocket.
- A patch is held if a lit pixel, however faint, is directly below one of its own. An island is reported
  on the layer where it starts, and then counts as holding what's above it.
- A strand's height is its number of layers times their height, so one of exactly 1 mm gets no line.

### Drain holes
- A hole's circle is the pixels whose middles are at most half the diameter from its center pixel's
  middle. On the layer just above the hole, all of the circle is in the hollow, and on the layer just
  below it's all open air. It may end at the plate instead, if it's no deeper than the wall rounded up
  to whole layers.
- Of the holes that fit, the one whose top layer is lowest is taken, then the shallowest, then that
  with the smallest y, and then the smallest x.
- Holes are chosen before any cutting or filling, and are cut last, so one may go through a filled
  hollow. The model's own pockets get no hole, and are never filled.

### The report, the options and the folder
- A gray pixel counts toward the resin by its share of white, and what's trapped in a pocket doesn't
  count. The volumes in `drains` and `filled` are those of the hollows before any cutting.
- The first pixel of a pocket or a strand is on its lowest layer, then has the smallest y, and then the
  smallest x. Each list of them is in that order, and `drains` goes by its hollows' first pixels.
- No number in the report has commas in it.
- Lengths in options have at most six decimal places, and are at most 1000 mm.
- Once its model is accepted, a run removes every file that has the name of a report, masks or an island
  picture, whatever it holds, and the hidden one that an interrupted save leaves. It removes no other,
  and a second run waits its turn. A model that's such a file is refused before anything is read. A hard
  link counts as the same file. A symbolic link under one of those names is just removed, unless a model
  was given as that link, or as another link to the same file.
