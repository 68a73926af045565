#!/usr/bin/env python3
"""Replaces a small file again and again under a busy cache, once the store is full."""
import os

from helpers.filling import add_fillers, overfill_store
from helpers.replacing import check_replacements
from helpers.service import running

os.environ["STET_MEMORY"] = "320M"
with running():
    add_fillers()
    check_replacements("w4", connections=8, is_scheduled=True, once_scheduled=overfill_store)
