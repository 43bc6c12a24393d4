// Breaks and sieves stone through a quarry's plant, for an office program in C.

import ./src/plant
