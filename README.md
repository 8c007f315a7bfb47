# The Witness Was Upside Down
Solve a garden fête theft by questioning a truthful tortoise, who saw it all in glimpses while rocking himself off his back.
