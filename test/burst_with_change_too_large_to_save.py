#!/usr/bin/env python3
"""Sends bursts of downloads once a change is due that no request to a full store has room to apply."""
from helpers.bursts import check_bursts
from helpers.service import longest_name

check_bursts(memory="512M", file_count=1000, name_of=longest_name)
