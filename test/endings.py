#!/usr/bin/env python3
"""Ends the built program during an export, on a terminal that can really be closed."""
import fcntl
import os
import pathlib
import signal
import subprocess
import time

from driver import launched, load, wait_for_exit


def notices(child):
    """A development build also logs on standard error, about work that takes over 100 ms."""
    return [line for line in child.stderr if b"xported" in line]


# A failure goes to standard error, even if the last key is behind more than the terminal holds.
pathlib.Path("plain").touch()
for keys, code in [(b"eyq", 1), (b"a\x03", 130), (b"a" + b"\x1b[A\x1b[B" * 750 + b"q", 1)]:
    with launched("plain", stderr=subprocess.PIPE) as (child, terminal):
        assert terminal.write(keys) == len(keys)
        wait_for_exit(child, terminal)
        notice = b"Not exported: \"plain\": it isn't a folder\n"
        assert (child.returncode, notices(child)) == (code, [notice]), keys[:5]

# An export that's waiting for its turn is finished after a signal, or with None a closed terminal.
for stop in (signal.SIGTERM, signal.SIGHUP, None):
    for keys, folder, file_count in [(b"ey", "job-1", 7), (b"a", "strip-1", 2)]:
        name = f"{folder}-{stop}"
        os.mkdir(name)
        lock = os.open(name, os.O_RDONLY)
        fcntl.flock(lock, fcntl.LOCK_EX)
        with launched(name, stderr=subprocess.PIPE) as (child, terminal):
            terminal.write(b"\ts" + keys)
            time.sleep(2)
            if stop:
                child.send_signal(stop)
            else:
                terminal.close()
            time.sleep(1)
            os.close(lock)
            if stop:
                wait_for_exit(child, terminal)
            assert (child.wait(100), notices(child)) == (-(stop or signal.SIGHUP), []), name
        assert os.listdir(name) == [folder] and len(os.listdir(f"{name}/{folder}")) == file_count
        assert load(name)["shapes"][0]["strength"] == 105, name
