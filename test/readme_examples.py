#!/usr/bin/env python3
# README.md's first example prints just what's shown, and its backup and restore work as written.
import subprocess

from harness import PORT, Server, entry, new_editor, readme_blocks


def as_tested(script):
    """The runner has built the server already, and has chosen its port."""
    script = script.replace("stet build\n", "").replace("tmp/main", 'exec "$PROGRAM"')
    return ["bash", "-c", script.replace("7070", str(PORT))]


def check_trying_it():
    start, example, output = readme_blocks("Trying it")
    with subprocess.Popen(as_tested(start), stdout=subprocess.PIPE) as process:
        try:
            assert process.stdout.readline().startswith(b"listening on ")
            assert subprocess.check_output(as_tested(example), timeout=60).decode() == output
        finally:
            process.kill()


def check_backup_and_restore():
    [take], [restore] = readme_blocks("Taking a backup"), readme_blocks("Restoring a backup")
    with Server() as server:
        assert new_editor().put(entry(1, "wai")) == "OK 1"
        server.shut_down()
        subprocess.run(as_tested(take), check=True)
        server.start()
        assert new_editor().ask("WITHDRAW 1 school") == "OK 2"

        server.shut_down()
        subprocess.run(as_tested(restore), check=True)
        server.start()
        assert new_editor().ask("WITHDRAW 1 school") == "OK 2"


check_trying_it()
check_backup_and_restore()
