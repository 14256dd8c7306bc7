%!PS-Adobe-3.0 EPSF-3.0
%%BoundingBox: 0 0 20 20
newpath 10 10 9 0 360 arc stroke
