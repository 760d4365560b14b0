#!/usr/bin/env python3
"""Has the built program mail a real server on the loopback address, and reads what arrives."""
import base64
import email
import email.policy
import os
import signal
import socket
import ssl
import subprocess
import threading
import time

# The program would inherit an ignored Ctrl-C, as when the tests run in the background.
signal.signal(signal.SIGINT, signal.default_int_handler)

with open("schedule.csv", "w") as file:
    file.write("slot,length,tolerance\nhour,1:00:00,1\n")
with open("log.csv", "w", encoding="utf-8") as file:
    file.write(
        "program,producer,slot,in,out\n"
        "Café <Live>,ann@tv.example,hour,10:00:00;00,11:00:00;00\n"
        "Lost,gone@tv.example,hour,10:00:00;00,11:00:00;00\n"
        ".hack,bob@tv.example,hour,10:00:00;00,11:00:02;00\n"
    )

subprocess.run(
    "openssl req -x509 -newkey ec -pkeyopt ec_paramgen_curve:P-256 -nodes -days 2 -subj /CN=relay"
    " -addext subjectAltName=IP:127.0.0.1 -addext basicConstraints=CA:FALSE"
    " -keyout key.pem -out cert.pem".split(),
    check=True,
    capture_output=True,
)
context = ssl.SSLContext(ssl.PROTOCOL_TLS_SERVER)
context.load_cert_chain("cert.pem", "key.pem")


def converse(connection, security, inbox, fault):
    if fault == "hang up":
        return connection.close()
    if security == "tls":
        connection = context.wrap_socket(connection, server_side=True)
    lines = connection.makefile("rb")
    may_send = security == "plain"
    connection.sendall(b"220 relay\r\n")
    while command := lines.readline().decode().strip():
        answer = "250 ok"
        if command.startswith("EHLO"):
            answer = "250-relay\r\n250-PIPELINING\r\n250-AUTH PLAIN\r\n250 STARTTLS"
        elif command == "STARTTLS" and fault == "shut down":
            return connection.sendall(b"220 ready\r\n421 shutting down\r\n")
        elif command == "STARTTLS":
            connection.sendall(b"220 ready\r\n")
            connection = context.wrap_socket(connection, server_side=True)
            lines = connection.makefile("rb")
            continue
        elif command.startswith("AUTH PLAIN"):
            may_send = base64.b64decode(command.split()[2]) == b"\0desk\0sesame"
            answer = "235 welcome" if may_send else "535 wrong"
            if fault == "shut down":
                return connection.sendall(f"{answer}\r\n421 shutting down\r\n".encode())
        elif command.startswith("MAIL") and not may_send:
            answer = "530 sign in first"
        elif command.startswith("RCPT"):
            recipient = command[len("RCPT TO:<") : -1]
            if recipient == "gone@tv.example":
                recipient, answer = None, "550 no such user"
            elif fault == "greylist":
                recipient, answer = None, "450 greylisted"
        elif command == "DATA" and recipient is None:
            answer = "554 no recipients"
        elif command == "DATA":
            connection.sendall(b"354 go ahead\r\n")
            if isinstance(fault, bytes):
                lines.read(500)
                connection.sendall(fault)
                return time.sleep(0.2)
            data = b"".join(line.removeprefix(b".") for line in iter(lines.readline, b".\r\n"))
            mail = email.message_from_bytes(data, policy=email.policy.default)
            inbox.append((recipient, isinstance(connection, ssl.SSLSocket), mail))
        elif command == "QUIT":
            answer = "221 bye"
        connection.sendall(f"{answer}\r\n".encode())


def serve(listener, security, inbox, faults):
    while True:
        connection, _ = listener.accept()
        try:
            converse(connection, security, inbox, next(faults, None))
        except OSError:
            pass  # The program hangs up on a certificate that it doesn't trust.
        connection.close()


# `faults` says what goes wrong with each of the first connections. Bytes are the relay's last words
# before it hangs up partway through the message.
def start(security, environment, options=(), faults=(), stdout=subprocess.PIPE):
    listener, inbox = socket.create_server(("127.0.0.1", 0)), []
    threading.Thread(target=serve, args=(listener, security, inbox, iter(faults)), daemon=True).start()
    command = [os.environ["PROGRAM"], "send", "log.csv", "schedule.csv", "--from", "desk@tv.example"]
    command += ["--relay", f"127.0.0.1:{listener.getsockname()[1]}", "--security", security, *options]
    if security != "plain":
        command += ["--user", "desk"]
        environment = environment | {"SMTP_PASSWORD": "sesame"}
    pipes = {"stdout": stdout, "stderr": subprocess.PIPE}
    return subprocess.Popen(command, env=os.environ | environment, text=True, **pipes), inbox


def send(*arguments, **more):
    process, inbox = start(*arguments, **more)
    output = process.communicate(timeout=60)
    return subprocess.CompletedProcess(process.args, process.returncode, *output), inbox


TRUST = {"SSL_CERT_FILE": os.path.abspath("cert.pem")}
GONE = "runtimes: gone@tv.example: not sent: the relay answered 550 no such user\n"

for security in ["plain", "starttls", "tls"]:
    run, inbox = send(security, TRUST)
    assert run.returncode == 3, run
    assert run.stderr == GONE, run
    assert [(to, is_encrypted) for to, is_encrypted, _ in inbox] == [
        ("ann@tv.example", security != "plain"),
        ("bob@tv.example", security != "plain"),
    ], inbox
    ann, bob = [mail.get_body(["plain"]).get_content() for _, _, mail in inbox]
    assert "\nCafé <Live>  ok " in ann and "0:59:59.996" in ann and "hack" not in ann, ann
    assert "\n.hack    OVER " in bob and "1:00:01.998" in bob and "Café" not in bob, bob
    html = inbox[0][2].get_body(["html"]).get_content()
    assert ">Café &lt;Live&gt;<" in html and ">0:59:59.996<" in html and "hack" not in html, html

for security in ["starttls", "tls"]:
    run, inbox = send(security, {})
    assert run.returncode == 3 and "certificate" in run.stderr and not inbox, run

# The relay hangs up on the first round, even in the TLS handshake, and greylists ann in the second.
RETRY_AT_ONCE = ["--retries", "5", "--wait", "0"]
for security in ["plain", "starttls", "tls"]:
    run, inbox = send(security, TRUST, RETRY_AT_ONCE, ["hang up", "greylist"])
    assert run.returncode == 3 and [to for to, _, _ in inbox] == ["bob@tv.example", "ann@tv.example"], run
    assert [line for line in run.stderr.splitlines(True) if line.startswith("runtimes: ")] == [
        "runtimes: trying 3 reports again in 0 s (retry 1 of 5)\n",
        GONE,
        "runtimes: trying 1 report again in 0 s (retry 2 of 5)\n",
    ], run

# A 421 comes in one write with the answer to STARTTLS, or else to the sign-in.
for security in ["starttls", "tls"]:
    run, inbox = send(security, TRUST, ["--only", "ann@tv.example"], ["shut down"])
    assert run.stderr == "runtimes: ann@tv.example: not sent: the relay answered 421 shutting down\n", run
    run, inbox = send(security, TRUST, RETRY_AT_ONCE, ["shut down"])
    assert sorted(to for to, _, _ in inbox) == ["ann@tv.example", "bob@tv.example"], run

# Those whose outcome is final are named before the wait, and Ctrl-C ends it.
process, inbox = start("plain", {}, ["--retries", "1", "--wait", "60"], ["greylist"])
assert process.stdout.readline() == "bob@tv.example: sent, 1 of 1 program flagged\n"
assert process.stderr.readline() == GONE
assert process.stderr.readline() == "runtimes: trying 1 report again in 60 s (retry 1 of 1)\n"
process.send_signal(signal.SIGINT)
assert process.wait(timeout=10) == -signal.SIGINT
assert process.stderr.read() == "runtimes: ann@tv.example: not sent: the relay answered 450 greylisted\n"
assert process.stdout.read() == "" and len(inbox) == 1

# A certificate that isn't trusted is final.
for security in ["starttls", "tls"]:
    run, inbox = send(security, {}, RETRY_AT_ONCE)
    assert run.returncode == 3 and "trying" not in run.stderr and not inbox, run

# A "sent" line that can't be written goes to standard error. That changes no mail and no exit code.
ANN_SENT = "runtimes: ann@tv.example: sent, 0 of 1 program flagged\n"
BOB_SENT = "runtimes: bob@tv.example: sent, 1 of 1 program flagged\n"
NOT_GONE = ["--only", "ann@tv.example", "--only", "bob@tv.example"]
for options, exit_code, lines in [([], 3, [ANN_SENT, GONE, BOB_SENT]), (NOT_GONE, 101, [ANN_SENT, BOB_SENT])]:
    with open("/dev/full", "w") as full_disk:
        run, inbox = send("plain", {}, options, stdout=full_disk)
    assert run.returncode == exit_code and len(inbox) == 2, run
    assert [line for line in run.stderr.splitlines(True) if line.startswith("runtimes: ")] == lines, run

# A closed pipe still stops the sending, and ends the run by its signal even after the last report.
for options, rest in [(NOT_GONE, ["runtimes: bob@tv.example: not sent: the run was interrupted\n"]), (NOT_GONE[:2], [])]:
    reader, writer = os.pipe()
    os.close(reader)
    run, inbox = send("plain", {}, options, stdout=writer)
    assert run.returncode == -signal.SIGPIPE and len(inbox) == 1, run
    assert run.stderr.splitlines(True) == [ANN_SENT, *rest], run

# This report is far more than the connection holds, so the relay cuts it off before its end.
with open("log.csv", "w") as file:
    file.write("program,producer,slot,in,out\n" + "Show,ann@tv.example,hour,10:00:00;00,11:00:00;00\n" * 20_000)
RETRYING = "runtimes: trying 1 report again in 0 s (retry 1 of 5)\n"
for security in ["plain", "starttls", "tls"]:
    for last_words in [b"421 shutting down\r\n", b""]:
        run, inbox = send(security, TRUST, RETRY_AT_ONCE, [last_words])
        assert run.returncode == 0 and run.stderr == RETRYING and len(inbox) == 1, run
    run, inbox = send(security, TRUST, RETRY_AT_ONCE, [b"552 too big\r\n"])
    assert run.returncode == 3 and not inbox, run
    assert run.stderr == "runtimes: ann@tv.example: not sent: the relay answered 552 too big\n", run
