# resin

Turns closed STL meshes into exposure masks for a resin printer. It gives the edges gray coverage,
hollows the solid to a wall thickness, totals the resin, and finds the patches that would be printed
with nothing beneath them.

`stet release` builds it as out/main. Below, that's called `resin`.

    $ resin slice examples/lamp.stl --wall 2 -o tmp/lamp
    layers: 600
    resin: 3.297883 ml
    islands: 1
    layer 241: 4 pixels in a 2x2 box at (2079, 1199)
    $ resin show tmp/lamp/masks.rle 500 -o tmp/layer.png

`slice` takes any number of binary or text STL files, in millimeters, and prints their union. They're
moved together to the middle of the screen and down onto the plate. `show` draws one layer as a PNG.
Layers count from 1, and pixels from (0, 0) at the top left, as seen from above.

| Option | Default | |
|-|-|-|
| `--wall MM` | solid | Hollow the model, and leave a wall this thick. **No drain holes are made.** |
| `--layer MM` | 0.05 | The height of a layer |
| `--screen WxH` | 3840x2400 | The screen's size in pixels, up to 65535 each way |
| `--pixel MM` | 0.05 | A pixel's size, or its width and height, as in `0.019x0.024` |

| In the output folder | |
|-|-|
| masks.rle | Every layer's run-length mask. The format is at the top of src/mask_file.stet |
| islands-00241.png | One for each layer with islands. They're red in yellow frames, the rest of the layer is gray, and the layer beneath is blue |
| report.txt | What was printed above. It's written last, so a folder that has it is complete |

It exits with 0 even if there are islands, with 1 if it refuses a model, a mask file or a layer's
number, with 2 for a wrong option or a file that can't be read, and with 3 if it can't write.

## Speed
Layers are kept as runs, so the work follows the length of their outlines and not the screen's area.
On four cores, with an 11520x5120 screen:

| Model | Layers | Solid | `--wall 2` | Memory |
|-|-|-|-|-|
| A 120 mm globe, of a million triangles | 2,400 | 1 s | 4.6 s | 140 MB |
| A full plate with 800 supports, of two million | 2,644 | 5 s | 17 s | 300 MB |

A thicker wall takes longer: 33 s for the globe with `--wall 10`. Drawing a picture takes a byte of
memory for each of its pixels.

## How it's checked
**Proved**
- The table of neighbors that hollowing consults holds exactly those within the wall thickness.
  Applying it to the layers is only tested, as is skipping a print that's too small to hollow.
- A measured coverage becomes the nearest gray. Measuring it is only tested.
- A layer's exposure is the sum of its runs' lengths times their grays. Adding up the layers and
  converting to milliliters is only tested.
- No bytes can make the STL parser, or the decoders of a mask file's header and layers, panic.

**Tested**
- Coverage, union, hollowing, islands and volume are compared with slow pixel-by-pixel models on
  generated inputs. That's done for whole runs of the command too, on overlapping boxes.
- Python scripts read the masks and the pictures with code of their own, and check the globe's wall
  and volume against its geometry.
- Open, inside-out and oversized models, damaged files, a failing disk, and two runs into one folder.

Any other index or sum that the compiler can't prove safe is checked at run time.
