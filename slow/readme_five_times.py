#!/usr/bin/env python3
"""Pastes each of README.md's examples five times in a row. Run it in the project's folder."""
import sys

sys.dont_write_bytecode = True
sys.path.insert(0, "test")
from readme_examples import check, examples, paste

for command, answer in examples():
    for count in range(1, 6):
        check(f"try {count} of 5", paste(command, "."), answer)
