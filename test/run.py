#!/usr/bin/env python3
# Runs scenes on two copies of the built server that share a database, by the real clock. They cover
# races between the copies, expiry under load, and the largest inputs.
#
#     run.py [SCENE ...]
#
# It runs the scenes that are named, or else all of them. Each starts afresh, and needs no other.
# It's given the program in PROGRAM, a free port in PORT, and a database in DATABASE_URL.
import sys

import expiry
import limits
import races
from campus import new_campus

SCENES = [
    races.race_two_copies,
    races.disable_each_other,
    races.move_jobs_on_two_copies,
    races.repeat_taps_on_two_copies,
    races.change_copies_on_two_copies,
    races.delete_a_busy_printer,
    expiry.expire_on_two_copies,
    expiry.expire_among_a_backlog,
    expiry.expire_under_repeated_changes,
    expiry.expire_under_repeated_reports,
    expiry.expire_a_busy_full_term,
    limits.crowd_one_copy,
    limits.refuse_bad_rows,
    limits.fill_a_term,
]

by_name = {scene.__name__: scene for scene in SCENES}
for name in sys.argv[1:] or by_name:
    scene = by_name.get(name) or sys.exit(f"the scenes are {', '.join(by_name)}")
    print(name, flush=True)
    with new_campus(name) as campus:
        scene(campus)
