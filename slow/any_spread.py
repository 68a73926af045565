#!/usr/bin/env python3
"""Spreads a full form's versions over its files and changes in drawn ways. It takes some minutes.

    stet build && PROGRAM=$PWD/tmp/main PORT=8099 slow/any_spread.py [SEED]
"""
import os
import random
import sys
import tempfile

sys.path.insert(0, os.path.join(os.path.dirname(os.path.abspath(__file__)), "..", "test"))
from helpers.full_form import check_full_form
from helpers.steps import MAX_PENDING, MAX_VERSIONS


def draw_changes(rng, file_count, version_count, sizes):
    """Changes of `sizes` files each, which have `version_count` versions between them."""
    changes = []
    while version_count > 0:
        size = min(rng.randint(*sizes), version_count)
        changes.append(rng.sample(range(file_count), size))
        version_count -= size
    return changes


def draw_spread(rng):
    file_count = round(MAX_VERSIONS ** rng.random())
    pending_size = rng.randint(1, min(file_count, 19))
    pending_count = pending_size * rng.choice([0, rng.randint(1, MAX_PENDING), MAX_PENDING])
    return {
        "published": draw_changes(rng, file_count, MAX_VERSIONS - pending_count, (1, file_count)),
        "pending": draw_changes(rng, file_count, pending_count, (pending_size, pending_size)),
        "names_files": rng.choice([False, True]),
        "downloads_first": rng.choice([False, True]),
    }


# This takes the most CPU time, since each pending change looks at all of the file's old versions.
one_file = {
    "published": [[0]] * (MAX_VERSIONS - MAX_PENDING),
    "pending": [[0]] * MAX_PENDING,
    "downloads_first": False,
}

seed = int(sys.argv[1]) if len(sys.argv) > 1 else random.randrange(1 << 32)
rng = random.Random(seed)
for spread in [one_file] + [draw_spread(rng) for _ in range(4)]:
    counts = f"{len(spread['published'])} changes and {len(spread['pending'])} pending"
    print(f"seed {seed}: {counts}", flush=True)
    with tempfile.TemporaryDirectory() as folder:
        os.chdir(folder)
        check_full_form(**spread)
