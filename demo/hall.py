#!/usr/bin/env python3
"""A toy simulator to try things on: hall.py SEED prints echo times in seconds."""
import random, sys, time

rng = random.Random(int(sys.argv[1]))
time.sleep(0.1)
if rng.random() < 0.03:
    sys.exit("a ray escaped through the mesh")

# Fewer rays reach the far seats, and the low bands ring longest, so those vary most.
for seat, noise in [("stalls", 0.03), ("balcony", 0.06)]:
    for band, seconds in [("125Hz", 2.4), ("1kHz", 1.9), ("4kHz", 1.4)]:
        print(seat, band, rng.gauss(seconds, seconds * noise))
