"""A link to the database that holds each of its answers back for `delay` seconds."""
import os
import queue
import socket
import socketserver
import threading
import time
import urllib.parse

from portal import PORT

DIRECT_URL = os.environ["DATABASE_URL"]
database = urllib.parse.urlsplit(DIRECT_URL)
delay = 0


def relay(source, sink, is_delayed):
    """Passes on each piece, and the end of the stream, in order."""
    pieces = queue.Queue()

    def receive():
        piece = True
        while piece:
            try:
                piece = source.recv(65536)
            except OSError:
                piece = b""
            pieces.put((time.monotonic() + delay * is_delayed, piece))

    threading.Thread(target=receive, daemon=True).start()
    try:
        for due, piece in iter(pieces.get, None):
            time.sleep(max(due - time.monotonic(), 0))
            if not piece:
                return sink.shutdown(socket.SHUT_RDWR)
            sink.sendall(piece)
    except OSError:
        pass


class SlowLink(socketserver.BaseRequestHandler):
    def handle(self):
        with socket.create_connection((database.hostname, database.port)) as postgres:
            for end in (self.request, postgres):
                end.setsockopt(socket.IPPROTO_TCP, socket.TCP_NODELAY, 1)
            threading.Thread(target=relay, args=(self.request, postgres, False), daemon=True).start()
            relay(postgres, self.request, True)


class Proxy(socketserver.ThreadingTCPServer):
    allow_reuse_address = daemon_threads = True


def start():
    """Whatever is started after this reaches the database by the link."""
    threading.Thread(target=Proxy(("127.0.0.1", PORT + 2), SlowLink).serve_forever, daemon=True).start()
    os.environ["DATABASE_URL"] = DIRECT_URL.replace(f":{database.port}/", f":{PORT + 2}/")
