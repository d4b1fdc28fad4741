#!/bin/sh
# Looks for the ball on every turn of the voyage. Run it from the project's top.
CROSSINGS=$(seq 15) exec test/pixels.py -k every_turn
