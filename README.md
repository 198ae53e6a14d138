# resin

A resin printer hardens one thin layer at a time, by shining a picture called a *mask* through a screen.
This command turns closed STL models into those masks, with gray pixels to smooth their edges. It can
hollow a model to save resin, and drill holes to drain it. It totals the resin, and warns of two things
that spoil a print. An *island* is a patch of a layer with nothing beneath it, and needs a support. A
*pocket* is a sealed space that traps liquid resin.

The masks are saved in a format of our own, which no printer reads directly.

## Slicing a model
You need the Stet toolchain. From the top of this repository, build the program, hollow the example
lamp to a 2 mm wall, and draw one of its layers:

    $ stet build -o tmp/resin
    $ tmp/resin slice examples/lamp.stl --wall 2 -o tmp/lamp
    layers: 600
    resin: 3.297883 ml
    islands: 1
    layer 241: 4 pixels in a 2x2 box at (2079, 1199)
    pockets: 1 (1.611343 ml)
    layers 41-560: 1.611343 ml at (1680, 1140)
    $ tmp/resin show tmp/lamp/masks.rle 500 -o tmp/layer.png

The report says that the lamp needs a support on layer 241, and that its inside is sealed. Layers count
from 1, and pixels from (0, 0) at the top left, as seen from above.

`slice` takes any number of binary or text STL files, in millimeters, and prints their union. They're
moved together to the middle of the screen and down onto the plate. `show` draws one layer as a PNG.
To make a build for others to use, run `stet release`.

| Option | Default | |
|-|-|-|
| `--wall MM` | solid | Hollow the model, and leave a wall this thick. **It's sealed without `--drain`** |
| `--drain MM` | no holes | Give each hollow a hole of this diameter, or fill it if none fits. It needs `--wall` |
| `--speck N` | all are kept | Leave out islands of at most N pixels, where N is from 1 to 1000 |
| `--layer MM` | 0.05 | The height of a layer |
| `--screen WxH` | 3840x2400 | The screen's size in pixels, up to 65535 each way |
| `--pixel MM` | 0.05 | A pixel's size, or its width and height, as in `0.019x0.024` |

| In the output folder | |
|-|-|
| masks.rle | It has every layer's mask. The format is at the top of src/mask_file.stet |
| islands-00241.png | There's one for each layer with islands. They're red in yellow frames, the rest of the layer is gray, and the layer beneath is blue. It's cropped to what's lit in those two |
| report.txt | It's the report that was printed. It's written last, so a folder that has it is complete |

Those files are replaced by the next print. If one of them is a model of that very run, by whatever path
or link, the model is refused and nothing changes.

It exits with 0 even if there are islands or pockets, with 1 if it refuses a model, a mask file or a
layer's number, with 2 for a wrong option or a file that can't be read, and with 3 if it can't write.

## What's refused, and what can go wrong
A model is refused if it isn't closed or doesn't fit the screen. So is a file that would light no pixel
by itself, such as an empty or a double-sided one, and the first such file is named. One that's hidden
inside another, or given twice, is fine.

A text file may begin with a UTF-8 byte order mark. What follows a binary file's last counted triangle
is ignored if it's under 50 bytes or all zeros. Anything else there may be more triangles, and is refused.

A file may have several closed surfaces, called *shells*. A shell is a *cavity*, and is left empty, if
it's buried in its file's solids and faces the other way from them. If it reaches their surface, even
only flush, it prints as a solid. That's a guess, since mirroring a part often turns it inside out too.
A mirrored part is safe in a file of its own.

These can spoil a print, and the run still exits with 0:
- A mirrored part that's buried in another is taken for a cavity.
- Touching parts whose triangles are mixed together in the file are one shell, so a mirrored one cancels
  the other where they overlap.
- A cavity may be filled if its wall is anywhere thinner than a pixel or a layer. It can also be filled
  where solids overlap, or if a mirrored solid helps to bury it.
- A part inside a cavity can vanish if it's mirrored, or where cavities overlap.
- A double-sided part goes missing if its file has another part that prints.
- A model saved in meters may print as a dot.
- Even the faintest gray pixel beneath a patch keeps it from being reported as an island.

## Pockets and drains
A pocket is a group of black pixels with no way to the plate, the air above the print or beyond the
screen. The resin in it stays liquid, so the print may leak or split. A pocket that hollowing made is
a *hollow*, and the lamp above has one. `--drain` opens it:

    $ tmp/resin slice examples/lamp.stl --wall 2 --drain 3 -o tmp/lamp
    layers: 600
    resin: 3.283778 ml
    islands: 1
    layer 241: 4 pixels in a 2x2 box at (2079, 1199)
    drains: 1 (1.611343 ml)
    layers 1-40: 1.611343 ml at (1710, 1170)
    filled: 0 (0.000000 ml)
    pockets: 0 (0.000000 ml)

| List | Each line gives |
|-|-|
| `drains` | A hole's layers, the volume of its hollow, and its center |
| `filled` | The layers, volume and first pixel of a hollow that no hole fits, and so is left solid |
| `pockets` | The same for a pocket that's in the masks. With `--drain`, those are the model's own |

In the last two, one under a cubic millimeter is counted in the heading but gets no line.

Each hollow gets one vertical hole, as low as will fit. It goes down to the plate, or to where its
whole circle is open air, so it misses upright supports. It's no deeper than twice the wall plus the
diameter. NOTES.md has the exact rules. There are limits:
- A hollow counts as drained however narrow its passages are. One pixel is enough, though resin
  wouldn't flow through it. The same goes for the way out from beneath the hole.
- A steep or crowded underside may need a smaller hole. If a large hollow is in `filled`, try one.
- A hole is cut through whatever is in its way, and can leave new islands at its rim. They're reported
  like any others, and `--speck` leaves out the small ones.
- A hole can cut a leaning support.

## Specks
An island of a pixel or two is too small for a support, and cures as a loose flake. With `--speck N`, an
island of at most N pixels is a *speck*, and is made black. A gray pixel counts as one. It works with or
without `--wall` and `--drain`:

    $ tmp/resin slice examples/lamp.stl --wall 2 --drain 3 --speck 4 -o tmp/lamp
    layers: 600
    resin: 3.283777 ml
    islands: 1
    layer 244: 16 pixels in a 4x4 box at (2078, 1198)
    specks: 3
    drains: 1 (1.611343 ml)
    layers 1-40: 1.611343 ml at (1710, 1170)
    filled: 0 (0.000000 ml)
    pockets: 0 (0.000000 ml)

Specks are left out last, so the walls, the holes, `drains`, `filled` and the number of layers don't
change. The resin, islands, pictures and pockets are those of the masks without the specks.

**A speck that's left out holds nothing up.** A patch that rested only on specks is an island, and is
a speck too if it's small enough. The lamp's hanging tip starts on layer 241, so here it loses three
layers, and is reported where it first has more than 4 pixels. A part that starts in the air and never
grows past N pixels is left out altogether, and counts as a speck on each of its layers.

Left-out pixels that join side to side or up and down form a *strand*. Each strand over 1 mm tall gets a
line with its layers, all its pixels and its first pixel. **It's a part that's missing, and needed a
support.** This is a hanging pin, 20 mm long:

    specks: 400
    layers 201-600: 40000 pixels at (2020, 1210)

## Speed
The work follows the length of the layers' outlines, and not the screen's area. These are the times and
the memory of whole runs, on four cores and with an 11520x5120 screen:

| Model | Triangles | Layers | Solid | Hollow | Wall |
|-|-|-|-|-|-|
| 12 figures, 40 mm tall, on 720 supports | 3 million | 1,333 | 0.9 s, 160 MB | 1.5 s, 300 MB | 2 mm |
| A 130 mm bust, on 400 supports | 2 million | 4,333 | 0.7 s, 110 MB | 1.6 s, 210 MB | 3 mm |
| A 120 mm globe | 1 million | 2,400 | 0.3 s, 60 MB | 0.9 s, 110 MB | 2 mm |

bench/plates.py makes the first two, and times any builds on them. These times are with AVX-512, and
with only AVX2 they're up to a quarter longer.

- `--drain` goes through the print three times, and takes about three times as long as hollowing. That's
  about 4.5 s and 340 MB for the bust with a 3 mm hole, and 5 s and 430 MB for the figures with 2 mm. A hole
  that never fits is looked for all the way up, which takes about 12 s for 25 mm on the bust.
- `--speck` adds under a tenth on the figures and the bust, and up to two thirds if nearly every layer has
  a speck. Ten million specks take two to four times as long as slicing without it.
- A thicker wall takes longer, and the globe takes 1.9 s with `--wall 10`.
- A file with cavities of its own takes two or three times as long to slice solid, however they lean. Long,
  finely divided ones behind a third of a millimeter take about five times as long. It's ten times or more
  if a cavity's wall slopes and is under two pixels thick.
- A file that's black nearly all the way up takes three or four times as long, since one core looks for
  its first lit pixel.

Memory holds the meshes, the report and only the nearby layers. It grows with the wall, a hole's greatest
depth, the number of cores and the length of a layer's outlines, even those hidden inside other solids.
`--drain` also keeps a note of each low point in a hollow or a large pocket.

## What's proved, and what's only tested
`stet prove` checks the proofs, and `stet test --scripts` runs the tests. A proof covers one step of the
work, for every input, in a run that finishes. The numbers are those of the rules in NOTES.md.

| Rule | It's proved that | These are only tested |
|-|-|-|
| 1. Grays | Given where one edge or two cross a pixel, its covered share is added up exactly and rounded to the nearest gray. | Cutting the triangles, choosing which edges count, places where more edges meet, and placing the grays |
| 2. Union | Given the shells around a spot, it prints just when it's in more of some file's solids than of that file's cavities. | Finding the shells, their files and what they surround, and telling solids from cavities |
| 3. Wall | Hollowing changes no pixel within the wall thickness of the outside. Draining darkens only pixels in its holes. | That all that may go is removed, that the holes are the reported ones, and that only hollows are filled |
| 4. Islands | The search finds every patch with nothing beneath it, above the first layer, and no other pixel. It never joins, splits or shrinks one. | That each is reported once, with its true size and box, and is in a picture |
| 5. Volume | The total is the sum of the grays in the finished masks, with each layer counted once. | Turning that into milliliters |
| 6. Closed models | A mesh is accepted only if each edge is paired with one that goes the other way. | That it has the file's triangles and stays closed when a shell is turned, that every closed one is accepted, and that it fits the screen |
| 10. Specks | A pixel is changed only to black, and only if its patch has at most N pixels and nothing beneath it. | That the right layers are compared, that the first is left alone, and that every speck is left out and counted |
| 11. No missing file | Nothing is written unless the search for a file that lights no pixel has found none. | The search itself |
| 12. Strands | All that's left out is passed on to be joined into strands. | Joining, measuring and listing them |
| 13. Your models | Nothing is written until the models are checked against the folder, and clearing it removes only names that the check covers. | The check itself, and which names are removed and saved |

It's also proved that the layers stay in order when the cores share them, and that no bytes can crash the
parsing of an STL file, or the decoding of a mask file's header and layers. That doesn't cover slicing or
drawing what was read.

**The rest is only tested.** That includes surviving a crash (7), finding pockets (8), and choosing holes
so that no resin is trapped (9). It also includes passing on your options, telling the cores how many
layers the wall reaches, which 3 relies on, wording the report, and getting the masks onto the disk.

**Some things are checked as it runs,** and it stops with no report if one fails. The proofs of 3, 4 and 10
rely on checks that what's drawn or removed is in order and in bounds. Any other index or sum that isn't
proved safe is checked too, apart from hashes and a few fast steps that are written to wrap around.

The tests compare the masks, the report and the pictures with slow, plain versions of the same work, on
generated models. They also kill runs, cut the power and fail a simulated disk. The scripts in test/ read
large prints with code of their own, time models with cavities, and compare the builds for different
processors. The build for AVX-512 is tested only on a machine that has it.
