#!/usr/bin/env python3
"""An issue has to be allotted while each of the database's answers takes 4 seconds. A scene can't
show all of that, since Postgres's own timeouts don't follow its clock. This needs what
largest_register.py does."""
import os
import pathlib
import queue
import socket
import socketserver
import subprocess
import sys
import threading
import time
import urllib.parse

sys.path.insert(0, str(pathlib.Path(__file__).resolve().parent.parent / "test"))
from portal import PORT, add_accounts, add_issue, enter_accounts, log_in, mail_about, running, wait_for

HOLDERS = 5000
DATABASE_URL = os.environ["DATABASE_URL"]
database = urllib.parse.urlsplit(DATABASE_URL)
delay = 0


def relay(source, sink, is_delayed):
    """Passes on each piece, and the end of the stream, in order."""
    pieces = queue.Queue()

    def receive():
        piece = True
        while piece:
            try:
                piece = source.recv(65536)
            except OSError:
                piece = b""
            pieces.put((time.monotonic() + delay * is_delayed, piece))

    threading.Thread(target=receive, daemon=True).start()
    try:
        for due, piece in iter(pieces.get, None):
            time.sleep(max(due - time.monotonic(), 0))
            if not piece:
                return sink.shutdown(socket.SHUT_RDWR)
            sink.sendall(piece)
    except OSError:
        pass


class SlowLink(socketserver.BaseRequestHandler):
    def handle(self):
        with socket.create_connection((database.hostname, database.port)) as postgres:
            threading.Thread(target=relay, args=(self.request, postgres, False), daemon=True).start()
            relay(postgres, self.request, True)


class Proxy(socketserver.ThreadingTCPServer):
    allow_reuse_address = daemon_threads = True


def is_allotted():
    return subprocess.check_output(["psql", "-Atc", "select is_allotted from issue", DATABASE_URL]) == b"t\n"


threading.Thread(target=Proxy(("127.0.0.1", PORT + 2), SlowLink).serve_forever, daemon=True).start()
os.environ["DATABASE_URL"] = DATABASE_URL.replace(f":{database.port}/", f":{PORT + 2}/")

with running(replicas=1):
    registrar = log_in("registrar@example.com")
    add_accounts(HOLDERS)
    deadline = time.time() + 30
    enter_accounts(add_issue(registrar, HOLDERS * 200, 5, deadline), HOLDERS)

    delay = 4
    wait_for(is_allotted, 300)
    print(f"allotted {time.time() - deadline:.0f} s after the deadline")

    delay = 0
    mail_about("Final allocation", "registrar@example.com")
