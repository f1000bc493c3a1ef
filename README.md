# From Letters to Glyphs

Steps a headline through a font's reordering and joining rules.
