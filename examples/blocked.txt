# M E
W A X
E N #
