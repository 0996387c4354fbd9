#!/usr/bin/env python3
"""Drives the built server over real sockets, at its largest sizes and under load.

The program's path is in PROGRAM, and a free port in PORT.
"""
import contextlib
import itertools
import json
import os
import pathlib
import socket
import subprocess
import time
from concurrent.futures import ThreadPoolExecutor

PORT = int(os.environ["PORT"])


@contextlib.contextmanager
def running_server():
    command = [os.environ["PROGRAM"], "--listen", f"127.0.0.1:{PORT}"]
    server = subprocess.Popen(command, stdout=subprocess.PIPE)
    try:
        assert server.stdout.readline().startswith(b"listening")
        yield server
    finally:
        server.kill()


class Client:
    def __init__(self, source):
        self.socket = socket.create_connection(("127.0.0.1", PORT), timeout=30)
        self.socket.setsockopt(socket.IPPROTO_TCP, socket.TCP_NODELAY, 1)
        self.lines = self.socket.makefile("rb")
        self.last_id = 0
        self.replies = {}
        self.output_count = 0
        self.loaded = self.call("load", source=source)

    def send(self, call, **fields):
        self.last_id += 1
        self.socket.sendall(json.dumps({"id": self.last_id, "call": call, **fields}).encode() + b"\n")
        return self.last_id

    def answer(self, call_id):
        while call_id not in self.replies:
            message = json.loads(self.lines.readline())
            if "event" in message:
                self.output_count += 1
            else:
                self.replies[message["id"]] = message
        return self.replies.pop(call_id)

    def reply(self, call_id):
        message = self.answer(call_id)
        assert "result" in message, message
        return message["result"]

    def call(self, call, **fields):
        return self.reply(self.send(call, **fields))

    def refusal(self, call, **fields):
        return self.answer(self.send(call, **fields))["error"]["code"]

    def start(self, function, *args):
        return self.call("start", function=function, args=[str(arg) for arg in args])["thread"]

    def close(self):
        self.lines.close()
        self.socket.close()


def session_in_the_readme():
    readme = (pathlib.Path(__file__).parent.parent / "README.md").read_bytes()
    shown = [line.lstrip() for line in readme.splitlines(keepends=True) if line.startswith((b"    > ", b"    < "))]
    assert shown
    with socket.create_connection(("127.0.0.1", PORT), timeout=30) as connection, connection.makefile("rb") as lines:
        for line in shown:
            if line.startswith(b">"):
                connection.sendall(line[2:])
            else:
                assert lines.readline() == line[2:], line


COUNTER = """let total = 0
fn count(times) {
  while times > 0 {
    total = total + 1
    times = times - 1
  }
}
fn spin() {
  while true {
  }
}
fn chatter() {
  while true {
    print "and another thing"
  }
}
"""


def every_thread_at_once():
    client = Client(COUNTER)
    spinner = client.start("spin")
    spinning = client.send("run", thread=spinner)
    client.call("set_breakpoint", line=4, condition="times == 1")
    threads = [client.start("count", 5000) for _ in range(31)]
    for run in [client.send("run", thread=thread) for thread in threads]:
        assert client.reply(run)["reason"] == "breakpoint"
    assert client.call("evaluate", expression="total")["value"] == str(31 * 4999)
    assert client.call("pause", thread=spinner) == client.reply(spinning)
    client.close()


def many_sessions():
    with ThreadPoolExecutor(8) as pool:
        for session in [pool.submit(every_thread_at_once) for _ in range(8)]:
            session.result()


def newcomers_beside_busy_sessions():
    clients = []
    for _ in range(60):
        began = time.monotonic()
        client = Client(COUNTER)
        waited = time.monotonic() - began
        assert waited < 2, f"session {len(clients) + 1} waited {waited:.1f} s for its first reply"
        client.send("run", thread=client.start("spin"))
        clients.append(client)
    for client in clients:
        client.close()


RACE = """let total = 0
let is_open = false
fn add(times) {
  while not is_open {
  }
  while times > 0 {
    let seen = total
    total = seen + 1
    times = times - 1
  }
}
fn open_gate() {
  is_open = true
}
"""


def race_total(look_count):
    """Inspecting delays the later run calls, so the threads wait in the script for each other."""
    client = Client(RACE)
    threads = [client.start("add", 100_000), client.start("add", 100_000), client.start("open_gate")]
    bystander = client.start("add", 1)
    globals_handle = client.call("stack", thread=bystander)["globals"]
    runs = []
    for thread in threads:
        runs.append(client.send("run", thread=thread))
        for _ in range(look_count):
            looks = [client.send("threads"), client.send("stack", thread=bystander),
                     client.send("variables", handle=globals_handle), client.send("evaluate", expression="total")]
            for look in looks:
                client.reply(look)
    assert [client.reply(run)["state"] for run in runs] == ["finished"] * 3
    total = client.call("evaluate", expression="total")["value"]
    client.close()
    return total


def inspected_race():
    # In lockstep, each thread overwrites every addition of the other.
    assert [race_total(look_count) for look_count in (0, 25, 500)] == ["100000"] * 3


def total_of_race_run_together(is_disturbed):
    client = Client(RACE.replace("is_open = false", "is_open = true"))
    threads = [client.start("add", 100_000 + 1000 * index) for index in range(3)]
    if is_disturbed:
        client.call("set_breakpoint", line=8, condition="times % 9000 == 0")
    for round_number in itertools.count():
        step = {"thread": threads[-1], "step": "over"} if is_disturbed and round_number % 3 == 0 else {}
        run = client.send("run_all", **step)
        if is_disturbed and round_number % 2 == 0:
            client.call("evaluate", expression="total")
            client.call("pause_all")
        threads = [status["thread"] for status in client.reply(run)["threads"] if status["state"] == "stopped"]
        if not threads:
            break
    total = client.call("evaluate", expression="total")["value"]
    client.close()
    return total


def race_run_together():
    with ThreadPoolExecutor(4) as pool:
        assert list(pool.map(total_of_race_run_together, [False, True, True, True])) == ["102000"] * 4


def fill_handles(client, threads):
    """Shares all of a session's handles among these threads, and returns the last, which is for [49999]."""
    for first in range(0, 50_000, 25):
        looks = [client.send("evaluate", thread=threads[number % len(threads)], expression=f"[{number}]".ljust(1000))
                 for number in range(first, first + 25)]
        handles = [client.reply(look)["handle"] for look in looks]
    return handles[-1]


def largest_group():
    client = Client(COUNTER)
    threads = [client.start("spin") for _ in range(32)]
    handle = fill_handles(client, threads)

    # These lists nearly fill a line.
    longest = list(range(1, 75_000))
    assert client.refusal("run_all", threads=longest) == "unknown_thread"
    assert client.refusal("run_all", threads=longest + [74_999]) == "bad_request"
    assert client.call("variables", handle=handle)["total"] == 1

    run = client.send("run_all")
    assert client.refusal("variables", handle=handle) == "stale_handle"
    client.call("pause", thread=32)
    assert [status["reason"] for status in client.reply(run)["threads"]] == ["held"] * 31 + ["pause"]

    runs = [client.send("run_all", threads=[thread]) for thread in threads]
    assert client.call("pause_all")["threads"] == [client.reply(run)["threads"][0] for run in runs]
    client.close()


def largest_script():
    # JSON takes six bytes for each of these characters.
    Client("#" + "\x01" * 65535).close()

    client = Client("fn main() {\n" + "print 1\n" * 8190 + "}")
    assert len(client.loaded["lines"]) == 8191
    for call in [client.send("set_breakpoint", line=line, condition="false" + " or false" * 110)
                 for line in range(2, 1002)]:
        client.reply(call)
    assert client.call("run", thread=client.start("main"))["state"] == "finished"
    assert client.output_count == 8190
    assert client.call("evaluate", expression="(" * 499 + "1" + ")" * 499)["value"] == "1"
    client.close()


def deepest_stack():
    client = Client("fn down(n) {\n  down(n + 1)\n}")
    thread = client.start("down", 1)
    assert client.call("run", thread=thread)["message"] == "calls are nested more than 1000 deep"
    frames = client.call("stack", thread=thread)["frames"]
    depths = [client.call("variables", handle=frame["locals"])["variables"][0]["value"] for frame in frames]
    assert depths == [str(n) for n in range(1000, 0, -1)]
    client.close()


def largest_value_and_slowest_statement():
    client = Client("""let wide = []
fn grow() {
  let hundred = [%s]
  while len(wide) < 19900 {
    wide = wide + hundred
  }
  while true {
    wide = wide + [[]]
  }
}
fn grind() {
  while true {
    let sum = 0%s
  }
}""" % ("[], " * 100, " + len(wide + [])" * 120))
    grower = client.start("grow")
    assert client.call("run", thread=grower)["message"] == "a value's size is over 20000"

    grinder = client.start("grind")
    grinding = client.send("run", thread=grinder)
    wide = client.call("evaluate", thread=grower, expression="wide")
    names = []
    for start in range(0, wide["count"], 1000):
        page = client.call("variables", handle=wide["handle"], start=start, count=1000)
        names += [variable["name"] for variable in page["variables"]]
    assert names == [str(index) for index in range(19999)]
    assert client.call("pause", thread=grinder) == client.reply(grinding)
    client.close()


def longest_results():
    client = Client("""fn numbers() {
  let m = -9223372036854775807 - 1
  let w = [%s]
  while len(w) < 19999 {
    w = w + [%s]
  }
  return w
}
fn quotes() {
  let t = ""
  while len(t) < 19999 {
    t = t + "\\""
  }
  return t
}""" % ("m, " * 99, "m, " * 100))
    for _ in range(32):
        client.start("numbers")
    assert [status["value"] for status in client.call("run_all")["threads"]] == [str([-2**63] * 19999)] * 32
    text = client.call("run", thread=client.start("quotes"))["value"]
    assert text == json.dumps('"' * 19999)
    client.close()

    client = Client("let t = " + text)
    assert client.call("evaluate", expression="t")["value"] == text
    client.close()


def lets(count):
    return "".join(f"let v{index}=1\n" for index in range(count))


def locals_that_have_left_scope():
    client = Client("fn down() {\nif true {\n" + lets(65) + "let row = [" + "1, " * 257 + "]\n}\ndown()\n}")
    for _ in range(32):
        assert client.call("run", thread=client.start("down"))["reason"] == "error"
    client.close()


def every_limit_at_once(body):
    """Whatever the frames hold, there's room for all the threads, breakpoints and handles."""
    client = Client("fn idle() {\n" + "print 1\n" * 1000 + "}\nfn down(n) {\n" + body + "\n}")
    threads = [client.start("down", 1) for _ in range(32)]
    for run in [client.send("run", thread=thread) for thread in threads]:
        assert client.reply(run)["reason"] == "error"
    for line in range(2, 1002):
        client.call("set_breakpoint", line=line, condition="-" * 999 + "1")
    handle = fill_handles(client, threads[:1])
    assert len(client.call("threads")["threads"]) == 32
    assert client.call("variables", handle=handle)["variables"][0]["value"] == "49999"
    client.close()


def fullest_sessions():
    # A list has the most spare room just after it doubles, as it does for its 257th item.
    every_limit_at_once(lets(257) + "down(n + 1)")
    every_limit_at_once("print [" + "1, " * 257 + "down(n + 1)]")

    # These threads are nearly full, and fail with a message of 360 KB.
    long_failure = "let w = [-9223372036854775807]\n" + "w = w + w\n" * 14 + "fail w"
    every_limit_at_once("if n == 999 {\n" + long_failure + "\n}\nprint [" + "1, " * 182 + "down(n + 1)]")


def calls_that_never_return():
    """Whatever a loop spends its time on, evaluate soon gives up, and the other threads go on."""
    wide = "let w = [[]]\n" + "w = w + w\n" * 14
    text = 'let w = "é"\n' + "w = w + w\n" * 13
    record = "{" + ", ".join(f"{'f' * 60}{index}: 1" for index in range(240)) + "}"
    for setup, body in [
        ("", ""),
        (wide, "let x = 0" + " + len(w + [])" * 120),
        (wide, "w[0] = 1"),
        (wide + "let v = w + []", "let x = [" + "w == v, " * 240 + "]"),
        (wide.replace("[[]]", "[-9223372036854775807]"), "print w"),
        (text, "let x = [" + "len(w), " * 190 + "]"),
        (text, "let x = [" + "len(str([w])), " * 90 + "]"),
        ("", "let x = " + record),
        ("let r = " + record, f"r.{'f' * 60}0 = 2"),
        ("", "let x = " + "[" * 32 + "]" * 32),
        (lets(5000), "count(0)"),
    ]:
        client = Client(COUNTER + f"fn endless() {{\n{setup}\nwhile true {{\n{body}\n}}\n}}")
        counter = client.start("count", 10**15)
        counting = client.send("run", thread=counter)
        began = time.monotonic()
        assert client.refusal("evaluate", expression="endless()") == "over_limit"
        waited = time.monotonic() - began
        assert waited < 5, f"a loop of {body[:40]!r} took {waited:.1f} s"
        totals = [int(client.call("evaluate", expression="total")["value"]) for _ in range(5)]
        assert totals[0] < totals[-1]
        assert client.call("pause", thread=counter) == client.reply(counting)
        client.close()


def largest_calls():
    # There's enough work allowed to add up as many items as the globals can hold.
    client = Client("".join(f"let g{index} = []\n" for index in range(10)) + """fn fill() {
  let row = [%s]
  while len(row) < 19999 {
    row = row + [%s]
  }
%s}
fn sum(items) {
  let s = 0
  let i = 0
  while i < len(items) {
    s = s + items[i]
    i = i + 1
  }
  return s
}""" % ("1, " * 99, "1, " * 100, "".join(f"g{index} = row\n" for index in range(10))))
    assert client.call("run", thread=client.start("fill"))["state"] == "finished"
    assert client.call("evaluate", expression="+".join(f"sum(g{index})" for index in range(10)))["value"] == "199990"
    client.close()

    # Each of these calls copies all the globals.
    client = Client(lets(5500) + "fn f() {\nv0 = v0 + 1\nreturn v0\n}")
    assert client.call("evaluate", expression="+".join(["f()"] * 250))["value"] == "500"
    client.close()


ROWS = RACE.replace("is_open = false", "is_open = true") + """fn rows(k) {
  let l = []
  while len(l) < k {
    l = l + [{id: total + len(l)}]
  }
  return l
}
fn keep(k) {
  let kept = rows(k)
  fail "kept"
}
"""


def seconds_to_open_rows(client, handle, allowed):
    began = time.monotonic()
    rows = [row for start in (0, 1000, 2000)
            for row in client.call("variables", handle=handle, start=start, count=1000)["variables"]]
    assert len(rows) == 3000
    for first in range(0, 3000, 10):
        looks = [client.send("variables", handle=row["handle"]) for row in rows[first:first + 10]]
        assert [client.reply(look)["variables"][0]["value"] for look in looks] == [str(first + n) for n in range(10)]
        assert time.monotonic() - began < allowed, f"only {first + 10} rows were opened in {allowed:.1f} s"
    return time.monotonic() - began


def rows_of_a_call_beside_a_running_thread():
    client = Client(ROWS)
    keeper = client.start("keep", 3000)
    assert client.call("run", thread=keeper)["message"] == "kept"
    local = client.call("evaluate", thread=keeper, expression="kept")["handle"]
    called = client.call("evaluate", thread=client.start("add", 1), expression="rows(3000)")["handle"]
    client.send("run", thread=client.start("add", 10**9))
    seconds_to_open_rows(client, called, allowed=5 + 3 * seconds_to_open_rows(client, local, allowed=120))
    assert client.call("evaluate", expression="total > 0")["value"] == "true"
    client.close()


def calls_that_fill_a_threads_handles():
    client = Client(ROWS)
    first, second = client.start("add", 1), client.start("add", 1)
    handles = [client.call("evaluate", thread=first, expression=f"rows({k})")["handle"] for k in range(3000, 3016)]
    assert client.refusal("evaluate", thread=first, expression="rows(3016)") == "over_limit"
    assert client.call("evaluate", thread=first, expression="rows(3000)")["handle"] == handles[0]
    assert client.call("evaluate", thread=second, expression="rows(3016)")["handle"] == handles[-1] + 1
    assert client.call("evaluate", expression="rows(3016)")["count"] == 3016
    client.call("run", thread=first, step="into")
    assert client.call("evaluate", thread=first, expression="rows(3016)")["count"] == 3016
    client.close()


def client_that_stops_reading():
    deaf = Client(COUNTER)
    chatterer = deaf.start("chatter")
    chattering = deaf.send("run", thread=chatterer)
    every_thread_at_once()
    assert deaf.call("pause", thread=chatterer) == deaf.reply(chattering)
    assert deaf.output_count > 0
    deaf.close()


def main():
    with running_server() as server:
        session_in_the_readme()
        newcomers_beside_busy_sessions()
        many_sessions()
        inspected_race()
        race_run_together()
        largest_group()
        largest_script()
        deepest_stack()
        largest_value_and_slowest_statement()
        longest_results()
        locals_that_have_left_scope()
        fullest_sessions()
        calls_that_never_return()
        largest_calls()
        rows_of_a_call_beside_a_running_thread()
        calls_that_fill_a_threads_handles()
        client_that_stops_reading()

        busy = Client(COUNTER)
        busy.send("run", thread=busy.start("spin"))
        busy.call("hello")
        server.terminate()
        assert server.wait(10) == 0


if __name__ == "__main__":
    main()
