#!/usr/bin/env python3
"""Runs README.md's Python client against the built server, on four feeders of 400 sections."""
import json
import os
import re
import socket
import subprocess
import textwrap
from pathlib import Path
from unittest import mock

PORT = os.environ["PORT"]


def snapshot():
    """The feeders are as in run.stet, with five customers at each section and no others."""
    sections, sources, switches, customers = [], [], [], []

    def add_switch(name, start, end, position):
        switches.append({"id": name, "from": start, "to": end, "position": position})

    for feeder in range(4):
        sources.append({"id": f"g{feeder}", "section": f"n{feeder}-0"})
        for i in range(400):
            section = f"n{feeder}-{i}"
            sections.append({"id": section})
            for k in range(5):
                customers.append({"id": f"{section}-{k}", "section": section, "phases": "ABC"})
            if i > 0:
                position = "unknown" if i == 1 and feeder % 2 == 1 else "closed"
                add_switch(f"s{feeder}-{i}", f"n{feeder}-{i - 1}", section, position)
        add_switch(f"t{feeder}", f"n{feeder}-399", f"n{(feeder + 1) % 4}-399", "open")

    return dict(
        name="large", sections=sections, sources=sources, switches=switches, customers=customers
    )


def run_client(changes):
    """Returns the ids that the client fetched, and the sizes of its requests and their replies."""
    readme = (Path(__file__).parent.parent / "README.md").read_text()
    code = textwrap.dedent(re.search(r"^    import json, socket\n(    .*\n|\n)+", readme, re.M)[0])
    question = {"section": "n0-300", "changes": [{"action": a, "switch": s} for a, s in changes]}
    code = re.sub(r"^question = .*", f"question = {question}", code, flags=re.M)
    requests, replies = [], []

    class MeasuredSocket(socket.socket):
        def send(self, request):
            requests.append(len(request))
            return super().send(request)

        def recv(self, size):
            reply = super().recv(size)
            replies.append(len(reply))
            return reply

    printed = []
    with mock.patch("socket.socket", MeasuredSocket):
        exec(code.replace("7400", PORT), {"print": printed.extend})
    return printed, requests, replies


def check(changes, most_requests):
    ids, requests, replies = run_client(changes)
    assert ids == sorted(f"n2-{i}-{k}" for i in range(1, 400) for k in range(5))
    assert len(requests) <= most_requests, f"{len(requests)} requests"

    # These came over loopback. Another machine would get shorter pages in place of any larger ones.
    for request, reply in zip(requests, replies, strict=True):
        assert reply <= 3 * request, f"a request of {request} bytes had a reply of {reply}"

    # With this much, full_padding_is_enough in protocol.stet proves that for any plan and network.
    assert min(requests) >= 21_836


Path("feeders.json").write_text(json.dumps(snapshot()))
command = [os.environ["PROGRAM"], "--listen", f"127.0.0.1:{PORT}", "--snapshot", "feeders.json"]
with subprocess.Popen(command, stdout=subprocess.PIPE) as server:
    try:
        assert server.stdout.readline(), "the server didn't start"
        check([("open", "s2-1"), ("close", "t0")], most_requests=5)
        check([("open", "s2-1")], most_requests=4)
    finally:
        server.terminate()
