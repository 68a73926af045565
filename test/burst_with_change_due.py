#!/usr/bin/env python3
"""Sends bursts of downloads once a change of 1,000 files that 100 caches hold is due."""
from helpers.bursts import check_bursts

check_bursts(memory="1G", file_count=1000, name_of=str)
