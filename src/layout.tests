import ./sketch { hamlet, stretch }

expect cut_off_junctions(hamlet()) == 1
expect cut_off_junctions(hamlet().changed([stretch("B1 C1")])) == 4
