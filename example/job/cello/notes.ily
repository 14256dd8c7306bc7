c2 g, c1
