#!/usr/bin/env python3
"""Checks over real sockets that slow readers keep their sessions. It takes about three minutes.

The program's path is in PROGRAM, and a free port in PORT.
"""
import json
import os
import sys
import time
from concurrent.futures import ThreadPoolExecutor

sys.path.insert(0, os.path.join(os.path.dirname(__file__), "..", "test"))
from run import Client, running_server

CHATTER = """fn chatter() {
  let i = 0
  while true {
    print "working on item " + str(i)
    i = i + 1
  }
}"""


def read_slowly(line_count, delay):
    client = Client(CHATTER)
    thread = client.start("chatter")
    run = client.send("run", thread=thread)
    messages = []
    for _ in range(line_count):
        time.sleep(delay)
        messages.append(json.loads(client.lines.readline()))

    assert Client("").call("hello") == {"protocol": 1}
    pause = client.send("pause", thread=thread)
    while messages[-1].get("id") != pause:
        messages.append(json.loads(client.lines.readline()))
    items = [message["text"] for message in messages[:-2]]
    assert items == [f"working on item {number}" for number in range(len(items))]
    assert messages[-2]["id"] == run

    # Only what the connection holds was waiting, and the output of a slice or two.
    assert len(items) - line_count < 50_000
    client.close()


def main():
    with running_server(), ThreadPoolExecutor() as pool:
        for reader in [pool.submit(read_slowly, 1, 90), pool.submit(read_slowly, 3600, 1 / 20)]:
            reader.result()


if __name__ == "__main__":
    main()
