.fitting-cars > .list { max-width: 46rem }

/* A car's link may stretch over its row, as it does under Club cars, but no further. */
.fitting-cars li { position: relative }
.fitting-cars li > div { overflow-wrap: anywhere }
