import ./sketch { stretch, toy_town }

expect cut_off_junctions(toy_town()) == 1
expect cut_off_junctions(toy_town().changed([stretch("B1 C1")])) == 4
