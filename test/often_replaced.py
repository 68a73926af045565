#!/usr/bin/env python3
"""Replaces a form's 100 files until it takes no more uploads, as 100 caches fetch every version."""
from service import (
    check_withdrawal, edit, fetch_everywhere, in_parallel, longest_name, register_caches, running,
    upload,
)

form, files = longest_name("form"), [longest_name(n) for n in range(100)]

with running():
    edit("PUT", f"/forms/{form}", 200, {"reuse_seconds": 86_400})
    keys = register_caches(100)
    while True:
        try:
            drafts = in_parallel(lambda file: upload(form, file)["id"], files)
        except AssertionError as refusal:
            assert "too_many_versions" in str(refusal)
            break

        edit("POST", f"/forms/{form}/changes", 201, {"versions": drafts, "immediately": True})
        fetch_everywhere(form, files, keys)

    check_withdrawal(form, files, keys)
