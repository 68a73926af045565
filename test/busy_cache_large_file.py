#!/usr/bin/env python3
"""Replaces a file of several pieces again and again under a busy cache, which is never told 410."""
from helpers.replacing import check_replacements
from helpers.service import running

with running():
    check_replacements("w4", connections=8, is_scheduled=True, size=200_000)
