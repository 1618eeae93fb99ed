#!/usr/bin/env python3
"""Pastes each of README.md's examples into a shell, and checks its answer and that it has time to spare.

An example is a ```sh block, and its answer is the next indented line, before any heading or other block.
"""
import concurrent.futures
import os
import pathlib
import re
import shutil
import subprocess
import tempfile

EXAMPLE = re.compile(r"^```sh\n([^`]*)^```\n(?:(?!#|```).*\n)*?    (.+)$", re.M)

# What `stet eval` gives a case when there's no --for (stet help eval).
DEFAULT_SECONDS = 15
TIME_LIMIT = re.compile(r" --for (\d+)([sm])\b")


def examples():
    """Returns each command, with the answer that README.md promises."""
    readme = pathlib.Path("README.md").read_text("utf-8")
    found = EXAMPLE.findall(readme)
    unchecked = re.findall(r"^ *(?:stet eval|```sh).*", EXAMPLE.sub("", readme), re.M)
    assert found and not unchecked, f"README.md needs examples that each have an answer: {unchecked}"
    return found


def with_a_fifth_of_its_time(command):
    """Stands in for a computer that's five times as slow as this one."""
    limit = TIME_LIMIT.search(command)
    seconds = int(limit[1]) * {"s": 1, "m": 60}[limit[2]] if limit else DEFAULT_SECONDS
    return TIME_LIMIT.sub("", command).replace("stet eval", f"stet eval --for {seconds // 5}s")


def paste(command, folder):
    return subprocess.run(["sh"], input=command, cwd=folder, encoding="utf-8",
                          stdout=subprocess.PIPE, stderr=subprocess.STDOUT)


def paste_in_fresh_checkout(command):
    not_source = shutil.ignore_patterns(".git", "tmp", "out", "dist*", "node_modules")
    with tempfile.TemporaryDirectory(ignore_cleanup_errors=True) as folder:
        return paste(command, shutil.copytree(".", f"{folder}/roti", ignore=not_source))


def check(title, run, answer):
    is_right = run.returncode == 0 and f" => {answer}\n" in run.stdout and "TOO LONG" not in run.stdout
    assert is_right, f"{title}: it should print {answer}, but exits with {run.returncode} after\n{run.stdout}"
    print(f"ok: {title}")


def main():
    named = os.environ.get("CHROME") or os.environ.get("CHROME_PATH")
    if not (named or shutil.which("chromium") or shutil.which("google-chrome")):
        with open(os.environ["SKIP_FILE"], "w") as reason:
            return reason.write("there's no Chromium")

    for command, answer in examples():
        tries = {
            "as it's shown, in a fresh checkout": command,
            "at the same time, in another checkout": command,
            "with a fifth of its time": with_a_fifth_of_its_time(command),
        }
        with concurrent.futures.ThreadPoolExecutor(len(tries)) as pool:
            for title, run in zip(tries, pool.map(paste_in_fresh_checkout, tries.values())):
                check(title, run, answer)


if __name__ == "__main__":
    main()
