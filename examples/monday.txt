height: 70      # the most steel in one stack
overhang: 500   # how much longer or wider a plate may be than any plate beneath it

plate deck: 6000 x 2000 x 12
plate hull: 6000 x 2000 x 20
plate keel: 6000 x 2000 x 25
plate rib:  5500 x 1800 x 9.5

stack west:   deck rib rib   # from the ground up
stack middle: keel hull
stack spare:

cut: deck hull
truck mill: hull rib         # from the bed up
cut: hull keel rib
