S T A R
T # # O
A # # B
M # # I
P A I N
