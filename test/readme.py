#!/usr/bin/env python3
"""Runs each command that README.md shows, and checks any output that's shown after it."""
import os, pathlib, re, subprocess, textwrap

project = pathlib.Path(__file__).resolve().parent.parent
os.symlink(project / "demo", "demo")
os.mkdir("out")
os.symlink(os.environ["PROGRAM"], "out/precise")


def output_of(command):
    result = subprocess.run(command, shell=True, capture_output=True, text=True)
    assert result.returncode in (0, 1), result
    _, _, file = command.strip().partition(" > ")
    return open(file).read() if file else result.stdout


def pattern_for(shown):
    """A line of three dots stands for the lines that were left out."""
    return "".join(r"(.*\n)+" if line.strip() == "..." else re.escape(line + "\n")
                   for line in shown.splitlines())


checked = 0
for indented in re.findall(r"^    .*\n(?:\n?    .*\n)*", (project / "README.md").read_text(), re.M):
    block = textwrap.dedent(indented)
    if block.startswith("out/precise "):
        output = output_of(block)
    else:
        assert re.fullmatch(pattern_for(block), output), f"shown:\n{block}\nprinted:\n{output}"
        checked += 1

assert checked > 0, "no example was found"
