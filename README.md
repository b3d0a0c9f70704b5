# passes

Plans the passes that take a hot steel slab down to plate on a reversing mill.
