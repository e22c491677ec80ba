#!/usr/bin/env python3
# Times a report and each view of a trial on the built server, over the year that's in seed/.
import os, shutil, subprocess, tempfile, time
from built_server import call, serving, settings

here = os.path.dirname(os.path.abspath(__file__))


def timed(name, **arguments):
    began = time.monotonic()
    answer = call(name, **arguments)
    seconds = time.monotonic() - began
    print(f"{name} {arguments.get('scope', '')}: {seconds:.2f} s")
    assert seconds < 2
    return answer


# The seed is built outside the project, so that `stet accept` never records its State.
def seed(data):
    with tempfile.TemporaryDirectory() as folder:
        for part in ["share", "src"]:
            shutil.copytree(f"{here}/../{part}", f"{folder}/{part}", ignore=shutil.ignore_patterns("*.tests"))
        shutil.copy(f"{here}/seed/busy_year.stet.in", f"{folder}/seed.stet")
        subprocess.run(["stet", "run", "seed.stet"], cwd=folder, env=settings(data), check=True)


with tempfile.TemporaryDirectory() as data:
    seed(data)
    with serving(data):
        report = timed("report/over", first="2025-01-01", last="2026-01-01")
        lost = report["lost"]
        assert report["nights"] == 366 and len(lost["holds"]) == 40
        assert report["open"] + report["closed"] == 366 * 12 * 60
        alone = sum(hold["alone"] for hold in lost["holds"])
        assert alone + lost["several"] + lost["missing"] == report["closed"]

        tried = {"close_at": 20, "reopen_below": 12, "wait_minutes": 20}
        for scope in ["as_ticked", "always_in_use", "alone"]:
            trial = timed("trial/run", equipment_id="1", measure="wind", tried=tried, count=365, scope=scope)
            assert len(trial["nights"]) == 365
