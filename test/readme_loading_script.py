#!/usr/bin/env python3
# README.md's script for loading a file reports success only if the batch was saved.
import json
import socket
import subprocess
import threading
from pathlib import Path

from harness import PORT, Server, entry, new_editor, readme_blocks

[SCRIPT] = readme_blocks("Loading a file of entries")
ENDED = (1, "The connection ended, so the batch may not be saved.\n")


def write_file(entries):
    Path("entries.jsonl").write_text("".join(json.dumps(each) + "\n\n" for each in entries))


def run(port=PORT, ending="COMMIT", token="secret-token-of-hine"):
    """Returns the script's exit code, and what it printed."""
    script = SCRIPT.replace("7070", str(port)).replace("example-editor-token", token)
    script = script.replace("COMMIT\\n", f"{ending}\\n")
    result = subprocess.run(["bash", "-c", script], capture_output=True, text=True, timeout=60)
    return result.returncode, result.stdout


def run_with_replies(replies):
    """Runs the script against a server that reads the whole batch, sends just this, and closes."""
    with socket.create_server(("127.0.0.1", 0)) as listener:
        def serve():
            connection, _ = listener.accept()
            with connection, connection.makefile("rb") as lines:
                while lines.readline() not in [b"COMMIT\n", b"ABORT\n", b""]:
                    pass
                connection.sendall(replies.encode())

        threading.Thread(target=serve, daemon=True).start()
        return run(listener.getsockname()[1])


def check_loading():
    write_file(entry(id, "kupu") for id in range(1, 20_001))
    with Server():
        assert run(ending="ABORT") == (0, "OK\n") and new_editor().ask("LIST") == "OK []"
        assert '"added":[1,2,' in Path("replies.txt").read_text()
        assert run() == (0, "OK 20000\n")
        assert run() == run(ending="ABORT") == (1, "ERR entry 1 conflict 1\n")


def check_end_after_preview():
    write_file([entry(1, "wai")])
    assert run_with_replies('OK\nOK\nHELD 1\nOK {"added":[1]}\n') == ENDED


def check_every_ending():
    """Only the whole of COMMIT's OK is a success, wherever the connection ends."""
    write_file(entry(id, "kupu") for id in range(1, 11))
    held = "OK\nOK\n" + "".join(f"HELD {n}\n" for n in range(1, 11))
    saved = held + 'OK {"added":[1]}\nOK 10\n'
    for size in range(len(saved)):
        assert run_with_replies(saved[:size]) == ENDED, saved[:size]

    assert run_with_replies(held + 'OK {"added":[1]}\nERR down\n') == (1, "ERR down\n")
    assert run_with_replies(held + "ERR too_big\n") == (1, "ERR too_big\n")
    assert run_with_replies(held + "ERR down\nOK 10\n") == run_with_replies(saved) == (0, "OK 10\n")

    # No server is running, and replies.txt is still there from that success.
    assert run() == ENDED


def check_mistakes():
    with Server():
        write_file([entry(1, "wai"), entry(1, "awa")])
        assert run() == (1, "ERR invalid the batch already edits 1\n")
        assert run(token="secret-token-of-site") == (1, "ERR denied\n")
        Path("entries.jsonl").unlink()
        assert run() == (1, "")


check_end_after_preview()
check_loading()
check_every_ending()
check_mistakes()
