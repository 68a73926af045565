#!/usr/bin/env python3
"""A full form of 2,000 files, with one version each."""
from helpers.full_form import check_full_form

check_full_form(published=[range(2000)])
