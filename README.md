# pileup

A Stet package that packs aligned DNA reads into rows and draws their mismatches, gaps and insertions at any zoom.
