# resin

Turns closed STL meshes into exposure masks for a resin printer. It gives the edges gray coverage,
hollows the solid to a wall thickness, drains the hollows, and totals the resin. It finds the patches
that would be printed with nothing beneath them, and the pockets that would trap liquid resin.

`stet release` builds it as out/main. Below, that's called `resin`.

    $ resin slice examples/lamp.stl --wall 2 -o tmp/lamp
    layers: 600
    resin: 3.297883 ml
    islands: 1
    layer 241: 4 pixels in a 2x2 box at (2079, 1199)
    pockets: 1 (1.611343 ml)
    layers 41-560: 1.611343 ml at (1680, 1140)
    $ resin show tmp/lamp/masks.rle 500 -o tmp/layer.png

`slice` takes any number of binary or text STL files, in millimeters, and prints their union. They're
moved together to the middle of the screen and down onto the plate. `show` draws one layer as a PNG.
Layers count from 1, and pixels from (0, 0) at the top left, as seen from above.

A text file may begin with a UTF-8 byte order mark. What follows a binary file's last counted triangle
is ignored if it's under 50 bytes or all zeros. Anything else there may be more triangles, and is refused.

A file that would light no pixel by itself, such as an empty or a double-sided one, is refused, and the
first is named. One that's hidden inside another, or given twice, is fine.

A shell is a cavity if it's buried in its file's solids and faces the other way from them. If it
reaches their surface, even only flush, it prints as a solid. That's a guess, and it can go wrong in
three ways. A mirrored part that's buried in another is taken for a cavity. Touching parts whose
triangles are mixed together in the file are one shell, so a mirrored one cancels the other where
they overlap. And a cavity with a wall thinner than a pixel or a layer may be filled. A mirrored part
is safe in a file of its own.

These can also spoil a print, and the run still exits with 0:
- A double-sided part goes missing if its file has another part that prints.
- A model saved in meters may print as a dot.
- A part inside a cavity can vanish if it's mirrored, or where cavities overlap.
- A cavity can be filled where solids overlap, or if a mirrored solid helps to bury it.

| Option | Default | |
|-|-|-|
| `--wall MM` | solid | Hollow the model, and leave a wall this thick. **It's sealed without `--drain`** |
| `--drain MM` | no holes | Give each hollow a hole of this diameter, or fill it if none fits. It needs `--wall` |
| `--speck N` | all are kept | Leave out islands of at most N pixels, where N is from 1 to 1000 |
| `--layer MM` | 0.05 | The height of a layer |
| `--screen WxH` | 3840x2400 | The screen's size in pixels, up to 65535 each way |
| `--pixel MM` | 0.05 | A pixel's size, or its width and height, as in `0.019x0.024` |

| In the output folder | |
|-|-|
| masks.rle | Every layer's run-length mask. The format is at the top of src/mask_file.stet |
| islands-00241.png | One for each layer with islands. They're red in yellow frames, the rest of the layer is gray, and the layer beneath is blue. It's cropped to what's lit in those two |
| report.txt | What was printed above. It's written last, so a folder that has it is complete |

Those files are replaced by the next print. If one of them is a model of that very run, by whatever path
or link, the model is refused and nothing changes.

It exits with 0 even if there are islands or pockets, with 1 if it refuses a model, a mask file or a
layer's number, with 2 for a wrong option or a file that can't be read, and with 3 if it can't write.

## Pockets and drains
A pocket is a group of black pixels with no way to the plate, the air above the print or beyond the
screen. The resin in it stays liquid, so the print may leak or split. A pocket that hollowing made is
a hollow, and the lamp above has one. `--drain` opens it:

    $ resin slice examples/lamp.stl --wall 2 --drain 3 -o tmp/lamp
    layers: 600
    resin: 3.283778 ml
    islands: 1
    layer 241: 4 pixels in a 2x2 box at (2079, 1199)
    drains: 1 (1.611343 ml)
    layers 1-40: 1.611343 ml at (1710, 1170)
    filled: 0 (0.000000 ml)
    pockets: 0 (0.000000 ml)

| List | Each line gives |
|-|-|
| `drains` | A hole's layers, the volume of its hollow, and its center |
| `filled` | The layers, volume and first pixel of a hollow that no hole fits, and so is left solid |
| `pockets` | The same for a pocket that's in the masks. With `--drain`, those are the model's own |

In the last two, one under a cubic millimeter is counted in the heading but gets no line.

Each hollow gets one vertical hole, as low as will fit. It goes down to the plate, or to where its
whole circle is open air, so it misses upright supports. It's no deeper than twice the wall plus the
diameter. NOTES.md has the exact rules. There are limits:
- A hollow counts as drained however narrow its passages are. One pixel is enough, though resin
  wouldn't flow through it. The same goes for the way out from beneath the hole.
- A steep or crowded underside may need a smaller hole. If a large hollow is in `filled`, try one.
- A hole is cut through whatever is in its way, and can leave new islands at its rim. They're reported
  like any others, and `--speck` leaves out the small ones.
- A hole can cut a leaning support.

## Specks
An island of a pixel or two is too small for a support, and cures as a loose flake. `--speck N` makes
every island of at most N pixels black, where a gray pixel counts as one. It works with or without
`--wall` and `--drain`:

    $ resin slice examples/lamp.stl --wall 2 --drain 3 --speck 4 -o tmp/lamp
    layers: 600
    resin: 3.283777 ml
    islands: 1
    layer 244: 16 pixels in a 4x4 box at (2078, 1198)
    specks: 3
    drains: 1 (1.611343 ml)
    layers 1-40: 1.611343 ml at (1710, 1170)
    filled: 0 (0.000000 ml)
    pockets: 0 (0.000000 ml)

Specks are left out last, so the walls, the holes, `drains`, `filled` and the number of layers don't
change. The resin, islands, pictures and pockets are those of the masks without the specks.

**A speck that's left out holds nothing up.** A patch that rested only on specks is an island, and is
a speck too if it's small enough. The lamp's hanging tip starts on layer 241, so here it loses three
layers, and is reported where it first has more than 4 pixels. A part that starts in the air and never
grows past N pixels is left out altogether, and counts as a speck on each of its layers.

Left-out pixels that join side to side or up and down form a *strand*. Each strand over 1 mm tall gets a
line with its layers, all its pixels and its first pixel. **It's a part that's missing, and needed a
support.** This is a hanging pin, 20 mm long:

    specks: 400
    layers 201-600: 40000 pixels at (2020, 1210)

## Speed
Layers are kept as runs, so the work follows the length of their outlines and not the screen's area.
On four cores, with an 11520x5120 screen:

| Model | Triangles | Layers | Solid | Hollow | Wall |
|-|-|-|-|-|-|
| 12 figures, 40 mm tall, on 720 supports | 3 million | 1,333 | 1.0 s, 160 MB | 1.4 s, 290 MB | 2 mm |
| A 130 mm bust, on 400 supports | 2 million | 4,333 | 0.6 s, 110 MB | 1.4 s, 210 MB | 3 mm |
| A 120 mm globe | 1 million | 2,400 | 0.3 s, 60 MB | 0.7 s, 110 MB | 2 mm |

bench/plates.py makes the first two, and times any builds on them. These times are with AVX-512, and
with only AVX2 they're up to a quarter longer. They leave out the search for pockets, which adds up to
a quarter on these models, and two thirds on a foam of a million cells.

`--drain` goes through the print three times, and takes about three times as long as hollowing: under
6 s and 350 MB for the bust with a 3 mm hole, and under 7 s and 440 MB for the figures with 2 mm. A
hole that never fits is looked for all the way up, which takes about 12 s for 25 mm on the bust. The
window also holds as many layers as a hole may be deep. Beyond that and the report, all that's kept
is a note of each low point in a drained hollow, or in a pocket of the model's own that has as many
pixels as the circle.

`--speck` adds under a tenth on the figures and the bust, and up to two thirds if nearly every layer has
a speck. One core at a time leaves them out, so ten million specks take two to four times as long as
slicing without it. It keeps just one more layer's outline, the strands that reach that layer, and the
lines for the report.

Each file is first cut alone until it lights a pixel, which is usually on its lowest layer. One core
does that, so a file that's black nearly all the way up takes three or four times as long.

A thicker wall takes longer: 1.7 s for the globe with `--wall 10`. Memory holds the meshes and a
window of layers, so it grows with the wall, the number of cores and the length of a layer's
outlines. Outlines that are hidden inside other solids count too. A file with cavities of its own is
cut an extra time to find them, so it takes two or three times as long to slice solid, however they
lean. Long, finely divided ones behind a third of a millimeter take about five times as long. It's ten
times or more if a cavity's wall slopes and is under two pixels thick.

## How it's checked
The numbers are those of the rules in NOTES.md. A proof covers one step of the work, in a run that
finishes. The longer arguments are in src/proofs.

**What's proved of each rule**
1. *Grays.* Each row of pixels is measured along 16 lines. Given where those cross one edge or two,
   it's proved that a pixel's covered share is exact, and is rounded to the nearest gray. The rest is
   only tested: cutting the triangles, choosing which crossings count, places where more edges meet,
   and putting the grays in their pixels.
2. *The union.* Given the shells around a spot, it's proved that the spot prints just when it's in more
   of some file's solids than of that file's cavities. So an overlap is no hole, and a cavity takes
   nothing from another file or from outside itself. It's only tested which triangles form a shell,
   which file it belongs to, whether it's a solid or a cavity, and which spots it surrounds.
3. *The wall.* It's proved that hollowing changes no pixel within the wall thickness of the outside.
   That's any pixel that isn't white, the plate, the air above the print and the screen's border. It's
   also proved that draining darkens only pixels within half a diameter of a hole's center, on that
   hole's layers. It's only tested that those holes are the ones in the report, that only hollows are
   filled, and that hollowing removes *all* that it may.
4. *Islands.* On each layer but the first, it's proved that the search finds every patch with nothing
   beneath it, and no other pixel. It never joins two patches, splits one or makes one out to be
   smaller. It's only tested that each is in the report just once, with its true size and box, and in
   a picture.
5. *The volume.* It's proved that the total is the sum of the grays in the finished masks, with each
   layer counted once. Turning that into milliliters is only tested.
6. *Closed meshes.* It's proved that a mesh is accepted only if each edge is paired with one that goes
   the other way. It's only tested that the mesh has the file's triangles and stays closed when a
   shell is turned, that every closed mesh is accepted, and that a model that doesn't fit is refused.
7. *A whole print.* This is only tested.
8. *Pockets.* Finding them, and their volumes, is only tested.
9. *No trapped resin.* This is only tested, as is the choice of each hole.
10. *Specks.* It's proved that a pixel is changed only to black, and only if its whole patch has at most
    N pixels and nothing beneath it. It's only tested that each layer is compared with the right one,
    that the first is left alone, that *every* speck is left out, and that they're counted right.
11. *No missing file.* It's proved that nothing is written unless the search for a file that lights no
    pixel has found none. The search itself is only tested.
12. *Strands.* It's proved that each area that's painted out as specks is first passed on to be joined
    into strands. Joining, measuring and listing them is only tested.
13. *Your models.* It's proved that a print is written only after its models have been checked against
    the folder, and that clearing the folder removes only the program's own names. The check itself,
    and which names are saved, are only tested.

The layers are shared among the cores in batches. For 3, 4, 5 and 10, it's proved that they keep their
places, in whatever order the batches finish. The code around these steps is only tested:
- Passing on your options, so that the wall, the diameter, N and the pixels' and layers' sizes are
  those that you asked for.
- Setting up the batches and handing them to the cores. That includes telling them how many layers
  the wall reaches, which the proof of 3 relies on, and `--drain`'s three passes through the print.
- Writing the report's words, and getting every layer onto the disk with its size and checksum.

It's also proved that no bytes can crash the parsing of an STL file, or the decoding of a mask file's
header and layers. That doesn't cover slicing or drawing what was read.

**Checked at run time,** with a panic and no report if it fails
- The edges that are drawn are in order and on the screen, and so are the spans of every region. A
  cavity lies within white runs, and what's filled or cut is on the screen. The proofs of 3, 4
  and 10 rest on these checks, and so don't depend on the cutting being right.
- A tangle's cover is from none to full, and a segment's ends fit in 48 bits.
- Any other index or sum that the compiler can't prove safe, unless it's written to wrap. Those that
  wrap with no proof or check are hashes, the checksum that finds where a shell closes, the turning
  of floats into whole numbers, the packing of a ramp's place and grays, and widening a span by a
  circle's reach.

**Tested**
- Coverage, union, hollowing, islands and volume are compared with slow pixel-by-pixel models on
  generated inputs. That's done for whole runs of the command too, on overlapping boxes.
- Specks are compared with a flood fill of each layer in turn, and none may be left in the result.
  Strands are compared with a flood of the pixels that were lost. test/specks.py checks that a large
  print with a floating pin comes out as if it had none, and that the pin is listed.
- Turned shells and cavities are compared with a model of half-spaces, on generated convex shells.
  Blocks that are mirrored, flush, folded or hollow are compared with a count of the solids and
  cavities around each pixel. On generated slopes, a shell whose face, edge or tip touches the
  surface has to be a solid, and one behind a pixel of wall a cavity.
- Pockets are compared with a flood of the whole print, and holes with a search that tries every one,
  on generated prints full of tunnels and chambers. On those, each pixel that's changed also has to be
  in open air, and either in a hollow or in a reported hole.
- Binary files are read with generated tails, whole and in pieces, and text with and without a mark.
- The check for a closed mesh is compared with a count of its edges.
- The masks, the report and the pictures are compared byte for byte with those of the plain slicer
  in src/plain, on generated models, and with the cores' jobs finishing in any order.
- Which prints are accepted is compared with that slicer's cuts of each file alone, on generated
  scraps that are empty, double-sided, thin or faint.
- test/vectors.py compares the default build with one for AVX2 and one with no vectors. A machine
  without AVX-512 can't run that version, so there it goes untested.
- Python scripts read the masks and the pictures with code of their own, and check the globe's wall
  and volume against its geometry. test/drains.py checks the hole in a large globe on supports.
- test/cavities.py checks that large models with cavities take at most about ten times as long as
  filled ones, at tilts from upright to level and toward any side. Their walls are several pixels thick.
- Whether a cavity's triangle comes near the outside is compared with a test of every outside pixel.
- On a simulated disk, a run is killed, loses power or meets an error as it writes, and a folder with
  a report still holds one whole print.
- test/overwrite.py gives a model each of the program's names, and reaches it by many paths and links.
- Open, inside-out and oversized models, damaged files, and two runs into one folder.
