# Notes

## Open questions
None.

## Rules that must always hold
Drain holes and specks are the only exceptions to 1, 2 and 3.
1. A pixel is as bright as the share of it that my model covers.
2. Solids that overlap print as their union: the overlap is no hole, no seam and no brighter. Only a
   buried cavity ever takes anything away, and it changes nothing that lies outside it.
3. Outside the reported holes, hollowing never removes a pixel within the wall thickness of the
   undrilled model's outside, in any direction.
4. Every connected patch with nothing beneath it in the written masks is reported, except on the
   first layer.
5. The resin volume is the total of the masks that were written.
6. A model that isn't closed, or doesn't fit the screen, is refused and never printed in part.
7. A folder with a report holds one whole print, even after a crash or a power cut.
8. Every pocket in the written masks is counted in the report, and no open air is.
9. With `--drain`, hollowing traps no resin: each hollow reaches open air or is filled.
10. `--speck` leaves out only specks. Every other pixel is as it is without the option.
11. Every file in an accepted print lights a pixel by itself.
12. Every strand over 1 mm tall is reported.
13. Slicing never changes or removes its own models.

## Other rules
- A layer is the model's cross-section halfway up it. A feature that lies between two cuts isn't
  printed, and a corner that's exactly at a cut counts as below it.
- Coverage is measured along 16 lines in each row of pixels, so an edge that runs exactly along a row
  gets one of 17 grays.
- For hollowing, the outside is every pixel that isn't white, including a cavity that the model
  already has, and also the plate, the air above the top layer and all that's beyond the screen.
- A pixel is removed if, and only if, all of it is at least the wall thickness from all of that. So a
  wall is rounded up to whole pixels, and its inner face has no grays. Holes and filling come after.
- The wall is measured from the print. Each layer is cut halfway up, so the printed surface can be
  half a layer above or below the mesh's, and the wall moves too.
- A wall that's too thick for the model leaves it solid, and isn't an error.
- Black pixels join side to side and up and down, never at an edge or a corner, and any gray seals.
  Those joined to the plate, the air above the top layer or beyond the screen are open air. Every
  other group is a pocket, and one that hollowing made is a hollow.
- `--drain` gives each hollow one vertical hole. Its circle is the pixels whose middles are at most
  half the diameter from its center pixel's middle.
- On the layer just above a hole, its whole circle is in the hollow, and on the layer just below it's
  all open air. It may end at the plate instead, if it's no deeper than the wall rounded up to whole
  layers. Either way it's no deeper than twice the wall plus the diameter.
- Of the holes that fit, the one whose top layer is lowest is taken, then the shallowest, then that
  with the smallest y, and then the smallest x. If none fits, the hollow is filled.
- Holes are chosen before any cutting or filling. They're cut last, through whatever is in their way,
  and that may be a filled hollow. The model's own pockets get no hole, and are never filled.
- The resin, islands, pictures and pockets describe the masks as they're written. The volumes in
  `drains` and `filled` are those of the hollows before any cutting.
- Each of those lists is in the order of its pockets' first pixels: lowest layer, then smallest y, then
  smallest x. In `filled` and `pockets`, one under a cubic millimeter is counted but gets no line.
- Any gray above black holds up what's on it.
- Pixels form a patch only side to side, and only a lit pixel directly below holds one. A touch at a
  corner does neither.
- An island is reported on the layer where it starts, and then counts as holding what's above it.
- With `--speck N`, a speck is an island of at most N pixels, gray or white. It's made black, and so
  holds nothing. Each layer is judged against the one beneath as that's written, and the first has none.
- Specks are left out after hollowing, filling and cutting. So they change no wall, no hole, neither
  `drains` nor `filled`, and not the number of layers, even if the top ones end up black.
- `specks` counts each patch that's left out, so a floating pin counts once for each of its layers.
- A strand's pixels never join at an edge or a corner. Its height is its number of layers times their
  height, so one of exactly 1 mm gets no line. Its first pixel and its place in the list are as a pocket's.
- No number in the report has commas in it.
- A gray pixel counts toward the volume by its share of white. Resin trapped in a pocket isn't counted.
- A mesh is closed if each edge is used equally often in both directions. Corners have to be exactly
  equal to be joined, and each file has to be closed by itself.
- Whether a file lights a pixel is judged where it lies among the others, before hollowing, drains and
  specks, and any gray counts. It's asked once all the files have been read and found to fit the screen,
  so those refusals come first.
- Triangles that are joined by corners form a shell, which ends as soon as those so far in the file are
  closed. So solids that touch are separate shells, but stay one if their triangles are mixed together.
- A file with a mirrored solid isn't refused. A buried shell that faces the other way is a cavity,
  whatever was meant.
- A shell is a cavity only if it's buried: it lies inside its file's solids, and nowhere reaches their
  outer surface. Several solids may bury it together. One that reaches the surface is a solid, even
  if it's only flush or touches at a point. The walls of a void between solids are surface too.
- A file whose total volume is negative is turned as a whole first. Then a buried inward shell is a
  cavity if it lies within outward solids, and any other inward shell is a mirrored solid. A buried
  outward shell that lies within mirrored solids is their cavity. A shell that's buried half in a
  right-way solid and half in a mirrored one stays a solid.
- A wall thinner than one pixel or one layer may count as none. So may one up to 1.8 times that, on a
  slope, around a cavity that's too small to hold a pixel's middle.
- The outside is looked for at the pixels' middles. So a gap in the solids that's narrower than a
  pixel or a layer may go unseen, and a hairline crack between solids may count.
- A spot prints just when it's in more of some file's solids than of that file's cavities. So cavities
  that overlap merge, a cavity leaves the overlap of two solids filled, and it never takes anything
  from another file.
- A shell that crosses itself isn't repaired, and counts once where it overlaps itself. A part of it
  that's folded inside out counts as a solid, even if the shell is a cavity.
- The mask format is our own, and no printer's.
- Lengths in options have at most six decimal places, and are at most 1000 mm.
- Slicing into a folder removes the report, masks and island pictures of the last print there, once
  the new model has been accepted. Files with those names are replaced, whatever they held. Other
  files are left alone, and a second run waits its turn.
- A run is refused, before anything is read, if one of its models is such a file, or the hidden one that
  an interrupted save leaves. A hard link counts as the same file. A symbolic link under one of those
  names is just removed, unless a model was given as that link, or as another link to the same file.
