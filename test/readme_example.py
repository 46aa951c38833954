#!/usr/bin/env python3
"""Runs README.md's example on the built server, and expects just what README.md says it prints."""
import os
import re
import subprocess

from harness import ADMIN, TODAY, readme_blocks, servers

[EXAMPLE] = readme_blocks("Trying it", "sh")
[SHOWN] = readme_blocks("Trying it", "json")
YEAR_SHOWN = 2027

if __name__ == "__main__":
    with servers():
        settings = {**os.environ, "ADMIN_TOKEN": ADMIN}
        done = subprocess.run(["sh", "-ec", EXAMPLE], env=settings, capture_output=True, text=True)

    this_year = re.sub(r"\d{4}(?=-)", lambda year: str(int(year[0]) - YEAR_SHOWN + TODAY.year), SHOWN)
    assert (done.returncode, done.stdout) == (0, "approved\n" + this_year), done
