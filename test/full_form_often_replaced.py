#!/usr/bin/env python3
"""A full form of 100 files, with 20 versions each."""
from helpers.full_form import check_full_form

check_full_form(published=[range(100)] * 20)
