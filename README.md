# resin

Turns closed STL meshes into exposure masks for a resin printer. SPEC.md describes it.
