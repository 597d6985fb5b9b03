# deepthreads

A Stet package that lays out deeply nested discussions on narrow screens.
