"""The scripts generate the same lessons each time, unless SEED is set."""
import os
import random


def seeded_rng():
    return random.Random(int(os.environ.get("SEED", 1)))
