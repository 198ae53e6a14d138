# Notes

## Open questions
- **Should a hollow print get drain holes?** SPEC.md doesn't ask for them, and a hole would remove
  pixels from the wall, which it forbids. So cavities are sealed, and they trap liquid resin.
- **Does a very faint pixel hold anything up?** SPEC.md says "nothing beneath it", so any gray above
  black counts. A real resin may not harden below some gray, which depends on the printer.
- **Which printer reads the masks?** SPEC.md names none, so the run-length format is our own.

## Rules that must always hold
1. A pixel is as bright as the share of it that my model covers.
2. Solids that overlap print as their union: the overlap is no hole, no seam and no brighter.
3. Hollowing never removes a pixel within the wall thickness of the outside, in any direction.
4. Every connected patch with nothing beneath it is reported, except on the first layer.
5. The resin volume is the total of the masks that were written.
6. A model that isn't closed, or doesn't fit the screen, is refused and never printed in part.
