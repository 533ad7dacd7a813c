# emptyrect
A Stet package that lists the maximal upright rectangles that avoid given points, boxes and
segments, and picks the best by area, proportions or nearness.
