#!/usr/bin/env python3
"""Pastes README.md's example into a shell, and checks what it prints and that it has time to spare."""
import concurrent.futures
import os
import pathlib
import re
import shutil
import subprocess
import tempfile

REPORT = '["Round 1 averaged 89, beside 79 freehand", "Triangle: Still there", "Strength 100% to 150%"]'

# What `stet eval` gives a case when there's no --for (stet help eval).
DEFAULT_SECONDS = 15
TIME_LIMIT = re.compile(r" --for (\d+)([sm])\b")


def example():
    return re.search(r"^```sh\n(.*?)^```$", pathlib.Path("README.md").read_text("utf-8"), re.M | re.S)[1]


def with_a_fifth_of_its_time(command):
    """Stands in for a computer that's five times as slow as this one."""
    limit = TIME_LIMIT.search(command)
    seconds = int(limit[1]) * {"s": 1, "m": 60}[limit[2]] if limit else DEFAULT_SECONDS
    return TIME_LIMIT.sub("", command).replace("stet eval", f"stet eval --for {seconds // 5}s")


def paste(command, folder):
    return subprocess.run(["sh"], input=command, cwd=folder, encoding="utf-8",
                          stdout=subprocess.PIPE, stderr=subprocess.STDOUT)


def paste_in_fresh_checkout(command):
    not_source = shutil.ignore_patterns(".git", "tmp", "out", "dist*", "node_modules")
    with tempfile.TemporaryDirectory(ignore_cleanup_errors=True) as folder:
        return paste(command, shutil.copytree(".", f"{folder}/roti", ignore=not_source))


def check(title, run, answer):
    is_right = run.returncode == 0 and f" => {answer}\n" in run.stdout and "TOO LONG" not in run.stdout
    assert is_right, f"{title}: it should print {answer}, but exits with {run.returncode} after\n{run.stdout}"
    print(f"ok: {title}")


def main():
    named = os.environ.get("CHROME") or os.environ.get("CHROME_PATH")
    if not (named or shutil.which("chromium") or shutil.which("google-chrome")):
        with open(os.environ["SKIP_FILE"], "w") as reason:
            return reason.write("there's no Chromium")

    command = example()
    tries = {
        "as it's shown, in a fresh checkout": command,
        "at the same time, in another checkout": command,
        "with a fifth of its time": with_a_fifth_of_its_time(command),
    }
    with concurrent.futures.ThreadPoolExecutor(len(tries)) as pool:
        for title, run in zip(tries, pool.map(paste_in_fresh_checkout, tries.values())):
            check(title, run, REPORT)


if __name__ == "__main__":
    main()
