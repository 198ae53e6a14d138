# resin

Turns closed STL meshes into exposure masks for a resin printer. It gives the edges gray coverage,
hollows the solid to a wall thickness, totals the resin, and finds the patches that would be printed
with nothing beneath them.

`stet release` builds it as out/main. Below, that's called `resin`.

    $ resin slice examples/lamp.stl --wall 2 -o tmp/lamp
    layers: 600
    resin: 3.297883 ml
    islands: 1
    layer 241: 4 pixels in a 2x2 box at (2079, 1199)
    $ resin show tmp/lamp/masks.rle 500 -o tmp/layer.png

`slice` takes any number of binary or text STL files, in millimeters, and prints their union. They're
moved together to the middle of the screen and down onto the plate. `show` draws one layer as a PNG.
Layers count from 1, and pixels from (0, 0) at the top left, as seen from above.

| Option | Default | |
|-|-|-|
| `--wall MM` | solid | Hollow the model, and leave a wall this thick. **No drain holes are made.** |
| `--layer MM` | 0.05 | The height of a layer |
| `--screen WxH` | 3840x2400 | The screen's size in pixels, up to 65535 each way |
| `--pixel MM` | 0.05 | A pixel's size, or its width and height, as in `0.019x0.024` |

| In the output folder | |
|-|-|
| masks.rle | Every layer's run-length mask. The format is at the top of src/mask_file.stet |
| islands-00241.png | One for each layer with islands. They're red in yellow frames, the rest of the layer is gray, and the layer beneath is blue |
| report.txt | What was printed above. It's written last, so a folder that has it is complete |

It exits with 0 even if there are islands, with 1 if it refuses a model, a mask file or a layer's
number, with 2 for a wrong option or a file that can't be read, and with 3 if it can't write.

## Speed
Layers are kept as runs, so the work follows the length of their outlines and not the screen's area.
On four cores, with an 11520x5120 screen:

| Model | Triangles | Layers | Solid | Hollow | Wall |
|-|-|-|-|-|-|
| 12 figures, 40 mm tall, on 720 supports | 3 million | 1,333 | 1.0 s, 150 MB | 1.4 s, 290 MB | 2 mm |
| A 130 mm bust, on 400 supports | 2 million | 4,333 | 0.6 s, 110 MB | 1.4 s, 210 MB | 3 mm |
| A 120 mm globe | 1 million | 2,400 | 0.3 s, 60 MB | 0.7 s, 110 MB | 2 mm |

bench/plates.py makes the first two, and times any builds on them. These times are with AVX-512, and
with only AVX2 they're up to a quarter longer.

A thicker wall takes longer: 1.7 s for the globe with `--wall 10`. Memory holds the meshes and a
window of layers, so it grows with the wall, the number of cores and the length of a layer's
outlines. Outlines that are hidden inside other solids count too.

## How it's checked
**Proved**
- The table of neighbors that hollowing starts from holds exactly those within the wall thickness.
  Rearranging it as discs and applying those to the layers is only tested, as is skipping a print
  that's too small to hollow.
- Rounding a coverage, from none to full, gives the nearest gray. Measuring it is only tested, as is
  inverting the grays where a row leaves the model.
- No bytes can make the STL parser, or the decoders of a mask file's header and layers, panic.

**Tested**
- Coverage, union, hollowing, islands and volume are compared with slow pixel-by-pixel models on
  generated inputs. That's done for whole runs of the command too, on overlapping boxes.
- The masks, the report and the pictures are compared byte for byte with those of the plain slicer
  in src/plain, on generated models, and with the cores' jobs finishing in any order.
- Python scripts read the masks and the pictures with code of their own, and check the globe's wall
  and volume against its geometry.
- Open, inside-out and oversized models, damaged files, a failing disk, and two runs into one folder.

Any other index or sum that the compiler can't prove safe is checked at run time.
