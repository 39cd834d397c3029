#!/usr/bin/env python3
# A server that mustn't start says why by its exit code, and does no harm to the data.
import os
import subprocess

from harness import PORT, TOKENS, Server, entry, new_editor


def exit_code(settings):
    command = [os.environ["PROGRAM"], "--listen", f"127.0.0.1:{PORT + 1}"]
    return subprocess.run(command, env={**os.environ, **settings}, timeout=60).returncode


def check_bad_settings():
    app_tokens = {name: value for name, value in TOKENS.items() if name != "EDITOR_TOKENS"}
    for settings in [{**TOKENS, "DATA_THERE": "1"}, app_tokens]:
        assert exit_code(settings) == 2 and not os.path.exists("data")


def check_data_in_use():
    with Server():
        editor = new_editor()
        assert editor.put(entry(1, "wai", senses=[])) == "OK 1"
        assert exit_code(TOKENS) == 3
        assert editor.ask("WITHDRAW 1 school") == "OK 2"


check_bad_settings()
check_data_in_use()
