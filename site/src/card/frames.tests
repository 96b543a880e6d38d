expect snug == "-350 -210 700 420"
expect stage == "-370 -240 740 480"
expect preview == "-370 -250 740 500"
expect turning_height == 490.0
