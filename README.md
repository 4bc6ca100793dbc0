# One Ball, Two Knitters

A duel over a single strand of striped yarn, served over TCP to any line-by-line client.
