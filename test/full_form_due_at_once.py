#!/usr/bin/env python3
"""A full form of 1,000 files, whose replacements are all due at one moment."""
from helpers.full_form import check_full_form

check_full_form(published=[range(1000)], pending=[range(1000)])
