"""Fills the server's store."""
import itertools
import json

from .service import EDITOR, call
from .steps import LONGEST_REMARK, WHEN_COPIES_EXPIRE, add_forms, schedule_release, upload_parts

FILLERS = [f"filler-{n}" for n in range(20)]
extra_forms = (f"extra-{n}" for n in itertools.count())


def add_fillers():
    add_forms(FILLERS)
    schedule_release(upload_parts(FILLERS, ["form.pdf", "sheet.pdf"]), WHEN_COPIES_EXPIRE)


def withdrawal(forms):
    return {"reason": LONGEST_REMARK, "forms": [{"form": form} for form in forms]}


def repeat_until_full(method, next_path, body):
    encoded = json.dumps(body).encode()
    while (status := call(method, next_path(), None, encoded, EDITOR)[0].status) < 300:
        pass
    assert status == 507


def fill_store():
    """Each part of a withdrawal keeps the reason, so that's a quick way to use memory."""
    repeat_until_full("POST", lambda: "/withdrawals", withdrawal(FILLERS))
    repeat_until_full("PUT", lambda: f"/forms/{next(extra_forms)}", {"reuse_seconds": 60})


def overfill_store():
    """Also uses up the reserve that lets small withdrawals through, so that nothing can be added."""
    fill_store()
    for size in [1000, 1]:
        repeat_until_full("POST", lambda: f"/forms/{FILLERS[0]}/withdrawals", {"reason": "x" * size})
