#!/usr/bin/env python3
"""Replaces a small file again and again under a busy cache, on schedule and then at once."""
from helpers.replacing import check_replacements
from helpers.service import running

with running():
    check_replacements("w4", connections=8, is_scheduled=True)
    check_replacements("w9", connections=32, is_scheduled=False)
