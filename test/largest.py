#!/usr/bin/env python3
"""Runs the built server on the longest history that it allows, unwinds all of it, and kills it."""
import http.client, json, os, socket, subprocess, time

MAX_CHANGES, MAX_ACTIVE, EARLIER_THEFTS = 100_000, 5_000, 2_000
SYSTEM, STAFF = "token-of-the-web-bank", "token-of-iryna-on-staff"
ENV = dict(os.environ, SYSTEM_TOKENS=f"web:{SYSTEM}", STAFF_TOKENS=f"iryna:{STAFF}")
ADDRESS = ("127.0.0.1", int(ENV["PORT"]))


def start():
    with open("server.log", "a") as log:
        server = subprocess.Popen([ENV["PROGRAM"]], env=ENV, stdout=subprocess.PIPE, stderr=log)
    assert server.stdout.readline(), "the server didn't start"
    return server


def call(token, path, body, status, customer="olena"):
    connection = http.client.HTTPConnection(*ADDRESS, timeout=60)
    headers = {"authorization": f"Bearer {token}", "content-type": "application/json"}
    method, data = ("GET", None) if body is None else ("POST", json.dumps(body))
    connection.request(method, f"/customers/{customer}/{path}", data, headers)
    response = connection.getresponse()
    text = response.read()
    assert response.status == status, (path, response.status, text[:300])
    return json.loads(text)


def add_all(bodies):
    """Makes these additions 64 at a time. With http.client and threads, it took over a minute."""
    sockets = [socket.create_connection(ADDRESS, timeout=60) for _ in range(64)]
    replies = [each.makefile("rb") for each in sockets]
    head = (
        "POST /customers/olena/credentials HTTP/1.1\r\nhost: localhost\r\n"
        f"authorization: Bearer {SYSTEM}\r\ncontent-type: application/json\r\n"
    )
    for first in range(0, len(bodies), len(sockets)):
        batch = [json.dumps(body) for body in bodies[first : first + len(sockets)]]
        for each, body in zip(sockets, batch):
            each.sendall(f"{head}content-length: {len(body)}\r\n\r\n{body}".encode())
        for reply in replies[: len(batch)]:
            status = reply.readline()
            assert status.startswith(b"HTTP/1.1 201"), status
            headers = dict(line.lower().split(b":", 1) for line in iter(reply.readline, b"\r\n"))
            json.loads(reply.read(int(headers[b"content-length"])))


def timed(path, body=None):
    began = time.monotonic()
    reply = call(STAFF, path, body, 200 if body is None else 201)
    route, seconds = path.split("?")[0], time.monotonic() - began
    print(f"{route}: {seconds:.2f} s")
    assert seconds < 20, f"{route} took {seconds:.0f} s"
    return reply


def add(token, id, kind, proofs, detail=None):
    return call(token, "credentials", dict(id=id, kind=kind, proofs=proofs, detail=detail), 201)


server = start()
try:
    add(STAFF, "passport", "identity_document", [])
    add(STAFF, "phone", "phone", ["passport"], "+380671234567")
    add(STAFF, "stolen", "session", ["passport"])

    # Staff have reported many thefts before, which every replay has to allow for.
    lost = [f"lost-{n}" for n in range(EARLIER_THEFTS)]
    add_all([dict(id=id, kind="device", proofs=["stolen"]) for id in lost])
    for first in range(0, len(lost), 20):
        report = {"stolen": lost[first : first + 20], "from": "2022-02-24T00:00:00Z"}
        call(STAFF, "thefts", report, 201)

    since = add(SYSTEM, "burner", "phone", ["stolen"], "+380501111111")["at"]

    # The intruder fills the history with the largest changes that are allowed.
    proofs = ["stolen"]
    for n in range(4, 19):
        add(SYSTEM, f"device-{n}", "device", ["stolen"])
        proofs.append(f"device-{n}")

    def large(kind, n):
        return dict(id=f"{n:064}", kind=kind, proofs=proofs, detail="x" * 500)

    def refusal(kind):
        return call(SYSTEM, "credentials", large(kind, MAX_CHANGES), 409)["error"]

    add_all([large("device", n) for n in range(19, MAX_ACTIVE + 1)])
    assert refusal("device") == "too_many_active"
    add_all([large("address", n) for n in range(MAX_ACTIVE + 1, MAX_CHANGES - EARLIER_THEFTS)])
    assert refusal("address") == "history_full"

    # Her quotas don't hold up another customer, and his report gives her no room.
    for id, kind, proof in [("passport", "identity_document", []), ("his", "session", ["passport"])]:
        call(STAFF, "credentials", dict(id=id, kind=kind, proofs=proof), 201, "taras")
    his = call(STAFF, "thefts", {"stolen": ["passport"], "from": since}, 201, "taras")
    assert his["outcome"]["undone_changes"] == [1]
    assert refusal("address") == "history_full"

    # A credential can still be revoked, once.
    call(SYSTEM, "credentials/device-4/revocations", {"proofs": ["stolen"]}, 201)
    call(SYSTEM, "credentials/device-4/revocations", {"proofs": ["stolen"]}, 409)

    assert len(timed("credentials")["active"]) == MAX_ACTIVE
    timed("history?limit=500")
    timed("sign-in")
    previews = timed("preview?stolen=stolen" + f"&from={since}" * 10)["previews"]
    outcome = timed("thefts", {"stolen": ["stolen"], "from": since})["outcome"]
    assert outcome == previews[9]["outcome"] and len(outcome["removed"]) == MAX_ACTIVE - 1
    page = timed("thefts")
    while page["next"]:
        page = call(STAFF, f"thefts?cursor={page['next']}", None, 200)
    assert page["reports"][-1]["outcome"] == outcome

    server.kill()
    server.wait()
    server = start()
    assert [each["id"] for each in timed("credentials")["active"]] == ["passport", "phone"]
    add(STAFF, "fresh", "session", ["passport"])  # The report has made room.
    server.terminate()
    assert server.wait(30) == 0, "the server didn't stop cleanly"
finally:
    server.kill()
