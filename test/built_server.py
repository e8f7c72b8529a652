"""Runs the built server for a script, on the port and in the empty folder that `stet test --scripts` gives it."""
import contextlib
import os
import subprocess

HEAD = {"email": "head@example.com", "password": "a-long-password"}


@contextlib.contextmanager
def running_server(**settings):
    """Starts a new lab, in which HEAD can sign in, and stops it afterward."""
    environment = os.environ | {"ADMIN_EMAIL": HEAD["email"], "ADMIN_PASSWORD": HEAD["password"]} | settings
    with open("server.log", "w") as log, subprocess.Popen(
        [os.environ["PROGRAM"]], env=environment, stdout=subprocess.PIPE, stderr=log
    ) as server:
        try:
            assert server.stdout.readline().startswith(b"ready")
            yield
        finally:
            server.terminate()
