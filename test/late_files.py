#!/usr/bin/env python3
"""Writes in a duplicate branch just after the built program, $PROGRAM, has committed its repair."""
import os
import shutil
import signal
import subprocess

LOGS = [f"build-{n:03}.log" for n in range(300)]


def repair_with_late_logs():
    """Returns the exit code and the errors, or None if the branch was gone too soon."""
    shutil.rmtree("tree", ignore_errors=True)
    for folder in ["tree/lapack", "tree/lapack-3.12"]:
        os.makedirs(folder)
        for n in range(2000):
            with open(f"{folder}/{n}.f", "w") as file:
                file.write(f"! source\n{n}\n")

    inside = os.open("tree/lapack", os.O_DIRECTORY)
    run = subprocess.Popen([os.environ["PROGRAM"], "tree"], stderr=subprocess.PIPE, text=True)
    while run.poll() is None and not os.path.exists("tree/.relink-work/committed"):
        pass
    run.send_signal(signal.SIGSTOP)
    try:
        for name in LOGS:
            os.close(os.open(name, os.O_CREAT | os.O_WRONLY, dir_fd=inside))
        is_in_time = True
    except FileNotFoundError:
        is_in_time = False
    run.send_signal(signal.SIGCONT)
    errors = run.communicate()[1]
    return (run.returncode, errors) if is_in_time else None


code, errors = next(filter(None, (repair_with_late_logs() for _ in range(10))))
assert code == 2 and os.readlink("tree/lapack") == "lapack-3.12"
assert sorted(os.listdir("tree/.relink-work/0/lapack")) == LOGS
assert [line.split()[1] for line in errors.splitlines()] == [
    f".relink-work/0/lapack/{name}" for name in LOGS
]

os.rename("tree/.relink-work/0/lapack", "logs")
subprocess.run([os.environ["PROGRAM"], "tree"], check=True)
assert sorted(os.listdir("tree")) == ["lapack", "lapack-3.12"]
