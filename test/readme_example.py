#!/usr/bin/env python3
# Runs the commands under "Try it" in README.md, and compares what they print with what it shows.
import os
import pathlib
import re
import subprocess

project = pathlib.Path(__file__).resolve().parent.parent
example = (project / "README.md").read_text().split("## Try it\n")[1].split("\n## ")[0]
blocks = re.findall(r"```(sh|text)\n(.*?)```", example, re.DOTALL)
commands = "".join(body for kind, body in blocks if kind == "sh")
shown = "".join(body for kind, body in blocks if kind == "text")

# The program has been built already.
os.mkdir("tmp")
os.symlink(project / "test", "test")
commands = commands.replace("stet build\n", "").replace("tmp/main", '"$PROGRAM"')

clean_up = "trap 'python3 test/practice.py stop 2>/dev/null || true' EXIT\n"
settings = os.environ | {"TMPDIR": os.path.abspath("tmp")}
done = subprocess.run(["sh", "-ec", clean_up + commands], env=settings, capture_output=True, text=True, timeout=120)
assert (done.returncode, done.stderr) == (0, ""), done
assert shown and done.stdout == shown, done.stdout
