#!/usr/bin/env python3
"""Sends bursts of downloads once a change is due that a full store has no room to apply.

Run it with --thorough, as the gate does. In a development build each download takes about 90 KB,
and not 60, so 400 don't fit.
"""
from helpers.bursts import check_bursts
from helpers.steps import longest_name

check_bursts(memory="512M", file_count=1000, name_of=longest_name)
