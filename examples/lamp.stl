solid post
facet normal 0 0 0
  outer loop
    vertex 0 0 0
    vertex 0 10 0
    vertex 10 10 0
  endloop
endfacet
facet normal 0 0 0
  outer loop
    vertex 0 0 0
    vertex 10 10 0
    vertex 10 0 0
  endloop
endfacet
facet normal 0 0 0
  outer loop
    vertex 0 0 30
    vertex 10 0 30
    vertex 10 10 30
  endloop
endfacet
facet normal 0 0 0
  outer loop
    vertex 0 0 30
    vertex 10 10 30
    vertex 0 10 30
  endloop
endfacet
facet normal 0 0 0
  outer loop
    vertex 0 0 0
    vertex 10 0 0
    vertex 10 0 30
  endloop
endfacet
facet normal 0 0 0
  outer loop
    vertex 0 0 0
    vertex 10 0 30
    vertex 0 0 30
  endloop
endfacet
facet normal 0 0 0
  outer loop
    vertex 0 10 0
    vertex 0 10 30
    vertex 10 10 30
  endloop
endfacet
facet normal 0 0 0
  outer loop
    vertex 0 10 0
    vertex 10 10 30
    vertex 10 10 0
  endloop
endfacet
facet normal 0 0 0
  outer loop
    vertex 0 0 0
    vertex 0 0 30
    vertex 0 10 30
  endloop
endfacet
facet normal 0 0 0
  outer loop
    vertex 0 0 0
    vertex 0 10 30
    vertex 0 10 0
  endloop
endfacet
facet normal 0 0 0
  outer loop
    vertex 10 0 0
    vertex 10 10 0
    vertex 10 10 30
  endloop
endfacet
facet normal 0 0 0
  outer loop
    vertex 10 0 0
    vertex 10 10 30
    vertex 10 0 30
  endloop
endfacet
endsolid post
solid arm
facet normal 0 0 0
  outer loop
    vertex 0 0 20
    vertex 0 10 20
    vertex 28 10 20
  endloop
endfacet
facet normal 0 0 0
  outer loop
    vertex 0 0 20
    vertex 28 10 20
    vertex 28 0 20
  endloop
endfacet
facet normal 0 0 0
  outer loop
    vertex 0 0 30
    vertex 28 0 30
    vertex 28 10 30
  endloop
endfacet
facet normal 0 0 0
  outer loop
    vertex 0 0 30
    vertex 28 10 30
    vertex 0 10 30
  endloop
endfacet
facet normal 0 0 0
  outer loop
    vertex 0 0 20
    vertex 28 0 20
    vertex 28 0 30
  endloop
endfacet
facet normal 0 0 0
  outer loop
    vertex 0 0 20
    vertex 28 0 30
    vertex 0 0 30
  endloop
endfacet
facet normal 0 0 0
  outer loop
    vertex 0 10 20
    vertex 0 10 30
    vertex 28 10 30
  endloop
endfacet
facet normal 0 0 0
  outer loop
    vertex 0 10 20
    vertex 28 10 30
    vertex 28 10 20
  endloop
endfacet
facet normal 0 0 0
  outer loop
    vertex 0 0 20
    vertex 0 0 30
    vertex 0 10 30
  endloop
endfacet
facet normal 0 0 0
  outer loop
    vertex 0 0 20
    vertex 0 10 30
    vertex 0 10 20
  endloop
endfacet
facet normal 0 0 0
  outer loop
    vertex 28 0 20
    vertex 28 10 20
    vertex 28 10 30
  endloop
endfacet
facet normal 0 0 0
  outer loop
    vertex 28 0 20
    vertex 28 10 30
    vertex 28 0 30
  endloop
endfacet
endsolid arm
solid shade
facet normal 0 0 0
  outer loop
    vertex 22 5 12
    vertex 26 1 22
    vertex 18 1 22
  endloop
endfacet
facet normal 0 0 0
  outer loop
    vertex 22 5 12
    vertex 26 9 22
    vertex 26 1 22
  endloop
endfacet
facet normal 0 0 0
  outer loop
    vertex 22 5 12
    vertex 18 9 22
    vertex 26 9 22
  endloop
endfacet
facet normal 0 0 0
  outer loop
    vertex 22 5 12
    vertex 18 1 22
    vertex 18 9 22
  endloop
endfacet
facet normal 0 0 0
  outer loop
    vertex 18 1 22
    vertex 26 1 22
    vertex 26 9 22
  endloop
endfacet
facet normal 0 0 0
  outer loop
    vertex 18 1 22
    vertex 26 9 22
    vertex 18 9 22
  endloop
endfacet
endsolid shade
