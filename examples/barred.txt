C A T|H
A R E A
B E A T
