.............####.............
.............####.............
........##############........
.....####################.....
...########################...
..##########################..
.############################.
##############################
##############################
##############################
.############################.
....######################....
....######################....
....######################....
....######################....
....######################....
....######################....
....######################....
....######################....
.....####################.....
.....####################.....
.....####################.....
......##################......
......##################......
.......################.......
........##############........
.........############.........
...........########...........
.............####.............
..............##..............
