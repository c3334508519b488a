"""Runs the built server beside a mail relay, for the scripts here and in slow/."""
import collections
import contextlib
import csv
import datetime
import email
import email.policy
import fractions
import http.client
import io
import json
import os
import socketserver
import subprocess
import sys
import threading
import time

PORT = int(os.environ["PORT"])
PASSWORD = "a password for the test"
CELL_TYPES = {"name": str, "email": str, "rights_cost": fractions.Fraction, "sale_proceeds": fractions.Fraction,
              "amount_due": fractions.Fraction}
mailboxes = collections.defaultdict(list)


class Relay(socketserver.StreamRequestHandler):
    disable_nagle_algorithm = True
    seconds_per_mail = 0

    def handle(self):
        self.wfile.write(b"220 ready\r\n")
        for line in self.rfile:
            if line.startswith(b"RCPT"):
                recipient = line.decode().split("<")[1].split(">")[0]
            elif line.startswith(b"DATA"):
                self.wfile.write(b"354 go on\r\n")
                lines = []
                while (line := self.rfile.readline()) != b".\r\n":
                    if not line:
                        return
                    lines.append(line.removeprefix(b"."))
                time.sleep(self.seconds_per_mail)
                mailboxes[recipient].append(b"".join(lines))
            elif line.startswith(b"QUIT"):
                return
            self.wfile.write(b"250 ok\r\n")


class RelayServer(socketserver.ThreadingTCPServer):
    allow_reuse_address = daemon_threads = True
    request_queue_size = 128

    def handle_error(self, request, client_address):
        # A server that's killed may be in the middle of a mail.
        if not isinstance(sys.exc_info()[1], ConnectionError):
            super().handle_error(request, client_address)


def wait_for(condition, seconds=60):
    end = time.monotonic() + seconds
    while not (result := condition()):
        assert time.monotonic() < end, "timed out"
        time.sleep(0.05)
    return result


def call(method, path, body=None, token=None, replica=0):
    with contextlib.closing(http.client.HTTPConnection("127.0.0.1", PORT + 1 + replica, timeout=60)) as link:
        headers = {"content-type": "application/json"}
        if token:
            headers["authorization"] = f"Bearer {token}"
        link.request(method, path, body and json.dumps(body, ensure_ascii=False).encode(), headers)
        reply = link.getresponse()
        text = reply.read()
        return reply.status, json.loads(text) if text.startswith(b"{") else None


def succeed(*request):
    status, body = call(*request)
    assert status < 300, (request[:2], status, body)
    return body


def is_up(replica):
    try:
        return call("GET", "/healthz", replica=replica)[0] == 200
    except ConnectionError:
        return False


def start_copy(replica, **settings):
    usual = dict(os.environ, SMTP=f"127.0.0.1:{PORT}", MAIL_FROM="portal@example.com", PORT=str(PORT + 1 + replica),
                 REGISTRAR_EMAIL="registrar@example.com", REGISTRAR_PASSWORD=PASSWORD)
    with open(f"server-{replica}.log", "a") as log:
        return subprocess.Popen([os.environ["PROGRAM"]], stdout=log, stderr=log, env=usual | settings)


@contextlib.contextmanager
def running(replicas):
    relay = RelayServer(("127.0.0.1", PORT), Relay)
    threading.Thread(target=relay.serve_forever, daemon=True).start()
    servers = []
    try:
        for replica in range(replicas):
            servers.append(start_copy(replica))
            wait_for(lambda: is_up(replica))
        yield servers
    finally:
        for server in servers:
            server.kill()
            server.wait()


def log_in(address):
    return succeed("POST", "/login", {"email": address, "password": PASSWORD})["token"]


def mail(address, index):
    wait_for(lambda: len(mailboxes[address]) > index)
    return email.message_from_bytes(mailboxes[address][index], policy=email.policy.default)


def mail_about(subject, address):
    """Returns the first whose subject starts this way, since mail of different kinds may come in any order."""
    return wait_for(lambda: mails_about(subject, address))[0]


def mails_about(subject, address):
    received = (mail(address, index) for index in range(len(mailboxes[address])))
    return [message for message in received if message["subject"].startswith(subject)]


def holders(*names, shares_held=1):
    return {"holders": [{"name": name, "email": f"{name}@example.com", "shares_held": shares_held} for name in names]}


def use_code(message):
    return call("POST", "/password", {"code": message.get_content().split()[-1], "password": PASSWORD})[0]


def time_text(seconds):
    return datetime.datetime.fromtimestamp(seconds, datetime.timezone.utc).isoformat()


def add_issue(registrar, shares_offered, ratio, deadline, **other_terms):
    terms = {"company": "Acme plc", "shares_offered": shares_offered, "rights_per_new_share": ratio,
             "price": 2.5, "currency": "GBP", "deadline": time_text(deadline), **other_terms}
    return f"/issues/{succeed('POST', '/issues', terms, registrar)['id']}"


def extend(registrar, issue, deadline):
    succeed("POST", f"{issue}/extend", {"deadline": time_text(deadline)}, registrar)


def run_sql(statements):
    subprocess.run(["psql", "-q", "-v", "ON_ERROR_STOP=1", os.environ["DATABASE_URL"]], check=True, text=True,
                   input=statements)


def add_accounts(count):
    """Inviting them all would take minutes, so this writes their accounts by psql."""
    run_sql(f"""
        insert into st_member (id, name, login_name, stamp)
          select md5(n::text), n || '@example.com', n || '@example.com', '' from generate_series(1, {count}) n;
        insert into shareholder select id, name from st_member where role = 0;
        analyze shareholder;
        """)


def enter_accounts(issue, count, rights=1000):
    """Puts that many of them on the register, and sends no notice."""
    run_sql(f"""
        alter table holding disable trigger user;
        insert into holding (member_id, issue_id, name, shares_held, rights)
          select member_id, {issue.split("/")[-1]}, 'Zoë', {rights}, {rights} from shareholder limit {count};
        alter table holding enable trigger user;
        """)


def choose_for_all_and_close(issue, exercise, sell, extra_shares, bid="null", before_closing=""):
    """Signing thousands in would take hours, so this writes their choices by psql, and brings the
    deadline forward. Each part of the choice is SQL about the holder's row."""
    issue_id = issue.split("/")[-1]
    run_sql(f"""
        begin;
        alter table election disable trigger user;
        alter table issue disable trigger user;
        insert into election select member_id, issue_id, {exercise}, {sell}, {extra_shares}, now(), {bid}
          from holding where issue_id = {issue_id};
        {before_closing};
        update issue set deadline = now(), allot_at = now() where id = {issue_id};
        set constraints all immediate;
        alter table election enable trigger user;
        alter table issue enable trigger user;
        commit;
        """)


def reported_rows(parts):
    """Returns the rows that were mailed to the registrar, in the register's order."""
    rows = []
    for part in range(parts):
        [file] = mail("registrar@example.com", part).iter_attachments()
        for row in csv.DictReader(io.StringIO(file.get_content())):
            rows.append({key: CELL_TYPES.get(key, int)(cell) for key, cell in row.items()})
    return sorted(rows, key=lambda row: row["holder_id"])


def check_rules(rows, shares_offered, ratio):
    """Checks an oversubscribed allocation against the spec, with none of the server's code."""
    pool = sum(row["rights_lapsed"] + row["rights_left_over"] for row in rows) // ratio
    applied = sum(row["extra_shares_applied_for"] for row in rows)
    assert 0 < pool < applied
    assert sum(row["extra_shares_allotted"] for row in rows) == pool
    assert sum(row["shares_allotted"] for row in rows) <= shares_offered
    for row in rows:
        extra, wanted = row["extra_shares_allotted"], row["extra_shares_applied_for"]
        assert extra <= wanted and abs(extra * applied - pool * wanted) < applied, row
        assert (row["shares_from_rights"], row["rights_left_over"]) == divmod(row["rights_exercised"], ratio), row
        assert row["rights_exercised"] + row["rights_for_sale"] + row["rights_lapsed"] == row["rights"], row
        assert row["shares_allotted"] == row["shares_from_rights"] + extra, row
