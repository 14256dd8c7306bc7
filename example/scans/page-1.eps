%!PS-Adobe-3.0 EPSF-3.0
%%BoundingBox: 0 0 100 30
5 5 25 { 0 exch moveto 100 0 rlineto } for stroke
