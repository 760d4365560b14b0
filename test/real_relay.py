#!/usr/bin/env python3
"""Has the built program mail a real server on the loopback address, and reads what arrives."""
import base64
import email
import email.policy
import os
import signal
import socket
import ssl
import subprocess
import tempfile
import threading
import time
from dataclasses import dataclass
from pathlib import Path

SCHEDULE = "slot,length,tolerance\nhour,1:00:00,1\n"

# The relay always refuses gone@tv.example.
LOG = (
    "program,producer,slot,in,out\n"
    "Café <Live>,ann@tv.example,hour,10:00:00;00,11:00:00;00\n"
    "Lost,gone@tv.example,hour,10:00:00;00,11:00:00;00\n"
    ".hack,bob@tv.example,hour,10:00:00;00,11:00:02;00\n"
)

ENCRYPTED = ["starttls", "tls"]
EVERY_SECURITY = ["plain", *ENCRYPTED]
RETRY_AT_ONCE = ["--retries", "5", "--wait", "0"]
ONLY_ANN = ["--only", "ann@tv.example"]
ONLY_ANN_AND_BOB = [*ONLY_ANN, "--only", "bob@tv.example"]

GONE = "runtimes: gone@tv.example: not sent: the relay answered 550 no such user\n"
ANN_SENT = "runtimes: ann@tv.example: sent, 0 of 1 program flagged\n"
BOB_SENT = "runtimes: bob@tv.example: sent, 1 of 1 program flagged\n"


@dataclass(frozen=True)
class Fault:
    """What goes wrong with one connection. By default, nothing does."""

    hangs_up: bool = False  # It does so at once, even before a TLS handshake.
    shuts_down: bool = False  # A 421 comes in one write with the answer to STARTTLS or the sign-in.
    greylists: bool = False  # The producer gets a 450.
    cuts_off: bool = False  # It reads the start of the message, writes last_words and hangs up.
    last_words: bytes = b""


def make_certificate():
    subprocess.run(
        "openssl req -x509 -newkey ec -pkeyopt ec_paramgen_curve:P-256 -nodes -days 2 -subj /CN=relay"
        " -addext subjectAltName=IP:127.0.0.1 -addext basicConstraints=CA:FALSE"
        " -keyout key.pem -out cert.pem".split(),
        check=True,
        capture_output=True,
    )
    context = ssl.SSLContext(ssl.PROTOCOL_TLS_SERVER)
    context.load_cert_chain("cert.pem", "key.pem")
    return context, {"SSL_CERT_FILE": os.path.abspath("cert.pem")}


# The relay's side of TLS, and the environment in which the program trusts it.
TLS_CONTEXT, TRUST = make_certificate()


def converse(connection, security, inbox, fault):
    if fault.hangs_up:
        return connection.close()
    if security == "tls":
        connection = TLS_CONTEXT.wrap_socket(connection, server_side=True)
    lines = connection.makefile("rb")
    may_send = security == "plain"
    connection.sendall(b"220 relay\r\n")
    while command := lines.readline().decode().strip():
        answer = "250 ok"
        if command.startswith("EHLO"):
            answer = "250-relay\r\n250-PIPELINING\r\n250-AUTH PLAIN\r\n250 STARTTLS"
        elif command == "STARTTLS" and fault.shuts_down:
            return connection.sendall(b"220 ready\r\n421 shutting down\r\n")
        elif command == "STARTTLS":
            connection.sendall(b"220 ready\r\n")
            connection = TLS_CONTEXT.wrap_socket(connection, server_side=True)
            lines = connection.makefile("rb")
            continue
        elif command.startswith("AUTH PLAIN"):
            may_send = base64.b64decode(command.split()[2]) == b"\0desk\0sesame"
            answer = "235 welcome" if may_send else "535 wrong"
            if fault.shuts_down:
                return connection.sendall(f"{answer}\r\n421 shutting down\r\n".encode())
        elif command.startswith("MAIL") and not may_send:
            answer = "530 sign in first"
        elif command.startswith("RCPT"):
            recipient = command[len("RCPT TO:<") : -1]
            if recipient == "gone@tv.example":
                recipient, answer = None, "550 no such user"
            elif fault.greylists:
                recipient, answer = None, "450 greylisted"
        elif command == "DATA" and recipient is None:
            answer = "554 no recipients"
        elif command == "DATA":
            connection.sendall(b"354 go ahead\r\n")
            if fault.cuts_off:
                lines.read(500)
                connection.sendall(fault.last_words)
                return time.sleep(0.2)
            data = b"".join(line.removeprefix(b".") for line in iter(lines.readline, b".\r\n"))
            mail = email.message_from_bytes(data, policy=email.policy.default)
            inbox.append((recipient, isinstance(connection, ssl.SSLSocket), mail))
        elif command == "QUIT":
            answer = "221 bye"
        connection.sendall(f"{answer}\r\n".encode())


def serve(listener, security, inbox, faults):
    while True:
        connection, _ = listener.accept()
        try:
            converse(connection, security, inbox, next(faults, Fault()))
        except OSError:
            pass  # The program hangs up on a certificate that it doesn't trust.
        connection.close()


def start(security, environment, options=(), faults=(), log=LOG, stdout=subprocess.PIPE):
    """Starts `send` with files and a relay of its own. `faults` are for the first connections."""
    folder = Path(tempfile.mkdtemp(dir="."))
    (folder / "log.csv").write_text(log, encoding="utf-8")
    (folder / "schedule.csv").write_text(SCHEDULE)

    listener, inbox = socket.create_server(("127.0.0.1", 0)), []
    threading.Thread(target=serve, args=(listener, security, inbox, iter(faults)), daemon=True).start()
    command = [os.environ["PROGRAM"], "send", folder / "log.csv", folder / "schedule.csv"]
    command += ["--from", "desk@tv.example", "--relay", f"127.0.0.1:{listener.getsockname()[1]}"]
    command += ["--security", security, *options]
    if security != "plain":
        command += ["--user", "desk"]
        environment = environment | {"SMTP_PASSWORD": "sesame"}
    pipes = {"stdout": stdout, "stderr": subprocess.PIPE}
    return subprocess.Popen(command, env=os.environ | environment, text=True, **pipes), inbox


def send(*arguments, **more):
    process, inbox = start(*arguments, **more)
    output = process.communicate(timeout=60)
    return subprocess.CompletedProcess(process.args, process.returncode, *output), inbox


def complaints(run):
    """The program's own lines on standard error, without those of the runtime or the TLS helper."""
    return [line for line in run.stderr.splitlines(True) if line.startswith("runtimes: ")]


SCENARIOS = []


def scenario(function):
    SCENARIOS.append(function)
    return function


@scenario
def each_producer_gets_their_own_report():
    for security in EVERY_SECURITY:
        run, inbox = send(security, TRUST)
        assert run.returncode == 3, run
        assert run.stderr == GONE, run
        assert [(to, is_encrypted) for to, is_encrypted, _ in inbox] == [
            ("ann@tv.example", security != "plain"),
            ("bob@tv.example", security != "plain"),
        ], inbox
        ann, bob = [mail.get_body(["plain"]).get_content() for _, _, mail in inbox]
        assert "\nCafé <Live>  ok " in ann and "0:59:59.996" in ann and "hack" not in ann, ann
        assert "\n.hack    OVER " in bob and "1:00:01.998" in bob and "Café" not in bob, bob
        html = inbox[0][2].get_body(["html"]).get_content()
        assert ">Café &lt;Live&gt;<" in html and ">0:59:59.996<" in html and "hack" not in html, html


@scenario
def an_untrusted_relay_gets_no_mail():
    for security in ENCRYPTED:
        run, inbox = send(security, {})
        assert run.returncode == 3 and "certificate" in run.stderr and not inbox, run


@scenario
def an_untrusted_relay_is_not_tried_again():
    for security in ENCRYPTED:
        run, inbox = send(security, {}, RETRY_AT_ONCE)
        assert run.returncode == 3 and "trying" not in run.stderr and not inbox, run


@scenario
def a_hang_up_and_then_greylisting_are_tried_again():
    for security in EVERY_SECURITY:
        run, inbox = send(security, TRUST, RETRY_AT_ONCE, [Fault(hangs_up=True), Fault(greylists=True)])
        assert run.returncode == 3 and [to for to, _, _ in inbox] == ["bob@tv.example", "ann@tv.example"], run
        assert complaints(run) == [
            "runtimes: trying 3 reports again in 0 s (retry 1 of 5)\n",
            GONE,
            "runtimes: trying 1 report again in 0 s (retry 2 of 5)\n",
        ], run


@scenario
def an_early_421_is_reported_and_tried_again():
    for security in ENCRYPTED:
        run, inbox = send(security, TRUST, ONLY_ANN, [Fault(shuts_down=True)])
        assert run.stderr == "runtimes: ann@tv.example: not sent: the relay answered 421 shutting down\n", run
        run, inbox = send(security, TRUST, RETRY_AT_ONCE, [Fault(shuts_down=True)])
        assert sorted(to for to, _, _ in inbox) == ["ann@tv.example", "bob@tv.example"], run


@scenario
def final_outcomes_come_before_the_wait_and_ctrl_c_ends_it():
    process, inbox = start("plain", {}, ["--retries", "1", "--wait", "60"], [Fault(greylists=True)])
    assert process.stdout.readline() == "bob@tv.example: sent, 1 of 1 program flagged\n"
    assert process.stderr.readline() == GONE
    assert process.stderr.readline() == "runtimes: trying 1 report again in 60 s (retry 1 of 1)\n"
    process.send_signal(signal.SIGINT)
    assert process.wait(timeout=10) == -signal.SIGINT
    assert process.stderr.read() == "runtimes: ann@tv.example: not sent: the relay answered 450 greylisted\n"
    assert process.stdout.read() == "" and len(inbox) == 1


@scenario
def a_full_disk_moves_sent_lines_to_standard_error_and_stops_no_mail():
    for options, exit_code, lines in [
        ([], 3, [ANN_SENT, GONE, BOB_SENT]),
        (ONLY_ANN_AND_BOB, 101, [ANN_SENT, BOB_SENT]),
    ]:
        with open("/dev/full", "w") as full_disk:
            run, inbox = send("plain", {}, options, stdout=full_disk)
        assert run.returncode == exit_code and len(inbox) == 2, run
        assert complaints(run) == lines, run


@scenario
def a_closed_pipe_ends_the_run_by_its_signal_even_after_the_last_report():
    for options, rest in [
        (ONLY_ANN_AND_BOB, ["runtimes: bob@tv.example: not sent: the run was interrupted\n"]),
        (ONLY_ANN, []),
    ]:
        reader, writer = os.pipe()
        os.close(reader)
        run, inbox = send("plain", {}, options, stdout=writer)
        assert run.returncode == -signal.SIGPIPE and len(inbox) == 1, run
        assert run.stderr.splitlines(True) == [ANN_SENT, *rest], run


def send_long_report(security, last_words):
    """The report is far more than the connection holds, so the relay cuts it off before its end."""
    log = "program,producer,slot,in,out\n" + "Show,ann@tv.example,hour,10:00:00;00,11:00:00;00\n" * 20_000
    return send(security, TRUST, RETRY_AT_ONCE, [Fault(cuts_off=True, last_words=last_words)], log)


@scenario
def a_report_cut_off_by_a_421_or_in_silence_is_tried_again():
    for security in EVERY_SECURITY:
        for last_words in [b"421 shutting down\r\n", b""]:
            run, inbox = send_long_report(security, last_words)
            assert run.returncode == 0 and len(inbox) == 1, run
            assert run.stderr == "runtimes: trying 1 report again in 0 s (retry 1 of 5)\n", run


@scenario
def a_report_cut_off_by_a_552_is_not_sent():
    for security in EVERY_SECURITY:
        run, inbox = send_long_report(security, b"552 too big\r\n")
        assert run.returncode == 3 and not inbox, run
        assert run.stderr == "runtimes: ann@tv.example: not sent: the relay answered 552 too big\n", run


# The program would inherit an ignored Ctrl-C, as when the tests run in the background.
signal.signal(signal.SIGINT, signal.default_int_handler)

for run_scenario in SCENARIOS:
    run_scenario()
