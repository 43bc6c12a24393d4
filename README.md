# Rock Through the Crushers
A library, for a program in C, that breaks and sieves stone through a quarry's looping plant.
