#!/usr/bin/env python3
"""Pastes README.md's example five times in a row. Run it in the project's folder, and allow three minutes."""
import sys

sys.dont_write_bytecode = True
sys.path.insert(0, "test")
from readme_examples import REPORT, check, example, paste

for count in range(1, 6):
    check(f"try {count} of 5", paste(example(), "."), REPORT)
