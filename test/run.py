#!/usr/bin/env python3
# Runs the built program, $PROGRAM, against a small relay on the port $PORT.
import http.server
import json
import os
import signal
import subprocess
import threading

received = []


class Relay(http.server.BaseHTTPRequestHandler):
    def do_POST(self):
        fields = json.loads(self.rfile.read(int(self.headers["Content-Length"])))
        received.append((self.path, fields["vessel"]))
        body = json.dumps({"receipt": f"R-{len(received)}"}).encode()
        self.send_response(201)
        self.send_header("Content-Length", str(len(body)))
        self.end_headers()
        self.wfile.write(body)

    def log_message(self, *_):
        pass


server = http.server.HTTPServer(("127.0.0.1", int(os.environ["PORT"])), Relay)
threading.Thread(target=server.serve_forever, daemon=True).start()
os.environ["RELAY_URL"] = f"http://127.0.0.1:{server.server_port}"


def record(vessel, category):
    number = f"{vessel:09}"
    doubled = "".join(str(2 * int(digit)) for digit in number[::2])
    check_digit = -sum(map(int, doubled + number[1::2])) % 10
    return f"{number} 50.1,-1.5 {category} 2027-01-07T07:30:00Z {check_digit}\n"


def command(limit, log, *more):
    return [os.environ["PROGRAM"], "--limit", str(limit), "--log", log, *more]


def start(limit, log, *more):
    pipe = subprocess.PIPE
    process = subprocess.Popen(command(limit, log, *more), stdin=pipe, stdout=pipe, stderr=pipe, text=True)
    watchdog = threading.Timer(50, process.kill)
    watchdog.daemon = True
    watchdog.start()
    return process


def wait_for(process, text):
    assert any(text in line for line in process.stdout), f"it never printed {text!r}"


def test_a_batch_is_ordered_whole():
    categories = ["SAFETY", "URGENCY", "DISTRESS"]
    with open("batch", "w") as batch:
        batch.writelines(record(n, categories[n // 100]) for n in range(300))
    for way in ["named", "redirected"]:
        received.clear()
        with open("batch") as batch:
            operands = ["batch"] if way == "named" else []
            subprocess.run(command(300, f"{way}.log", *operands), stdin=batch, stdout=subprocess.DEVNULL, check=True, timeout=50)
        order = [*range(200, 300), *range(100, 200), *range(100)]
        assert received == [("/alerts", f"{n:09}") for n in order], way
        with open(f"{way}.log") as log:
            assert sum(" acknowledged " in line for line in log) == 300


def test_lines_are_submitted_as_they_come():
    received.clear()
    process = start(10, "live.log")
    for line, receipt in [(record(7, "DISTRESS"), "R-1"), ("CANCEL " + record(7, "DISTRESS"), "R-2")]:
        process.stdin.write(line)
        process.stdin.flush()
        wait_for(process, f"{line.strip()} | {receipt}")
    process.stdin.close()
    assert process.wait() == 0
    assert received == [("/alerts", "000000007"), ("/cancellations", "000000007")]


def test_the_last_line_of_a_large_backlog_can_go_first():
    received.clear()
    size = 100_000
    with open("backlog", "w") as backlog:
        backlog.writelines(record(n, "SAFETY") for n in range(size))
        backlog.write(record(size, "DISTRESS"))
    process = start(2, "backlog.log", "backlog")
    wait_for(process, "| R-2")
    process.send_signal(signal.SIGINT)
    _, errors = process.communicate()
    assert process.returncode == -signal.SIGINT
    assert received == [("/alerts", f"{size:09}"), ("/alerts", "000000000")]
    assert errors.count("unfinished: ") == size - 1


test_a_batch_is_ordered_whole()
test_lines_are_submitted_as_they_come()
test_the_last_line_of_a_large_backlog_can_go_first()
