#!/usr/bin/env python3
"""README.md's first swap prints just what it shows."""
import os
import pathlib
import re
import subprocess

readme = (pathlib.Path(__file__).parent.parent / "README.md").read_text()
[commands] = re.findall(r"```bash\n(.*?)```", readme, re.DOTALL)
[shown] = re.findall(r"```text\n(.*?)```", readme, re.DOTALL)

# If the time runs out, `timeout` stops the server along with the shell.
script = commands.replace("7000", os.environ["PORT"]) + "wait\n"
printed = subprocess.check_output(
    ["timeout", "60", "bash", "-c", script],
    env=os.environ | {"swapfloor": os.environ["PROGRAM"]},
    text=True,
)
assert printed == shown, printed
