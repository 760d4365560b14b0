#!/usr/bin/env python3
"""Has the built program mail a real server on the loopback address, and reads what arrives."""
import base64
import email
import email.policy
import os
import socket
import ssl
import subprocess
import threading

with open("schedule.csv", "w") as file:
    file.write("slot,length,tolerance\nhour,1:00:00,1\n")
with open("log.csv", "w", encoding="utf-8") as file:
    file.write(
        "program,producer,slot,in,out\n"
        "Café <Live>,ann@tv.example,hour,10:00:00;00,11:00:00;00\n"
        "Lost,gone@tv.example,hour,10:00:00;00,11:00:00;00\n"
        ".hack,bob@tv.example,hour,10:00:00;00,11:00:02;00\n"
    )

subprocess.run(
    "openssl req -x509 -newkey ec -pkeyopt ec_paramgen_curve:P-256 -nodes -days 2 -subj /CN=relay"
    " -addext subjectAltName=IP:127.0.0.1 -addext basicConstraints=CA:FALSE"
    " -keyout key.pem -out cert.pem".split(),
    check=True,
    capture_output=True,
)
context = ssl.SSLContext(ssl.PROTOCOL_TLS_SERVER)
context.load_cert_chain("cert.pem", "key.pem")


def converse(connection, security, inbox):
    if security == "tls":
        connection = context.wrap_socket(connection, server_side=True)
    lines = connection.makefile("rb")
    may_send = security == "plain"
    connection.sendall(b"220 relay\r\n")
    while command := lines.readline().decode().strip():
        answer = "250 ok"
        if command.startswith("EHLO"):
            answer = "250-relay\r\n250-PIPELINING\r\n250-AUTH PLAIN\r\n250 STARTTLS"
        elif command == "STARTTLS":
            connection.sendall(b"220 ready\r\n")
            connection = context.wrap_socket(connection, server_side=True)
            lines = connection.makefile("rb")
            continue
        elif command.startswith("AUTH PLAIN"):
            may_send = base64.b64decode(command.split()[2]) == b"\0desk\0sesame"
            answer = "235 welcome" if may_send else "535 wrong"
        elif command.startswith("MAIL") and not may_send:
            answer = "530 sign in first"
        elif command.startswith("RCPT"):
            recipient = command[len("RCPT TO:<") : -1]
            if recipient == "gone@tv.example":
                recipient, answer = None, "550 no such user"
        elif command == "DATA" and recipient is None:
            answer = "554 no recipients"
        elif command == "DATA":
            connection.sendall(b"354 go ahead\r\n")
            data = b"".join(line.removeprefix(b".") for line in iter(lines.readline, b".\r\n"))
            mail = email.message_from_bytes(data, policy=email.policy.default)
            inbox.append((recipient, isinstance(connection, ssl.SSLSocket), mail))
        elif command == "QUIT":
            answer = "221 bye"
        connection.sendall(f"{answer}\r\n".encode())


def serve(listener, security, inbox):
    while True:
        connection, _ = listener.accept()
        try:
            converse(connection, security, inbox)
        except OSError:
            pass  # The program hangs up on a certificate that it doesn't trust.


def send(security, environment):
    listener, inbox = socket.create_server(("127.0.0.1", 0)), []
    threading.Thread(target=serve, args=(listener, security, inbox), daemon=True).start()
    command = [os.environ["PROGRAM"], "send", "log.csv", "schedule.csv", "--from", "desk@tv.example"]
    command += ["--relay", f"127.0.0.1:{listener.getsockname()[1]}", "--security", security]
    if security != "plain":
        command += ["--user", "desk"]
        environment = environment | {"SMTP_PASSWORD": "sesame"}
    run = subprocess.run(command, env=os.environ | environment, capture_output=True, text=True, timeout=60)
    return run, inbox


for security in ["plain", "starttls", "tls"]:
    run, inbox = send(security, {"SSL_CERT_FILE": os.path.abspath("cert.pem")})
    assert run.returncode == 3, run
    assert run.stderr == "runtimes: gone@tv.example: not sent: the relay answered 550 no such user\n", run
    assert [(to, is_encrypted) for to, is_encrypted, _ in inbox] == [
        ("ann@tv.example", security != "plain"),
        ("bob@tv.example", security != "plain"),
    ], inbox
    ann, bob = [mail.get_body(["plain"]).get_content() for _, _, mail in inbox]
    assert "\nCafé <Live>  ok " in ann and "0:59:59.996" in ann and "hack" not in ann, ann
    assert "\n.hack    OVER " in bob and "1:00:01.998" in bob and "Café" not in bob, bob
    html = inbox[0][2].get_body(["html"]).get_content()
    assert ">Café &lt;Live&gt;<" in html and ">0:59:59.996<" in html and "hack" not in html, html

for security in ["starttls", "tls"]:
    run, inbox = send(security, {})
    assert run.returncode == 3 and "certificate" in run.stderr and not inbox, run
