"""Starts the built server and calls it, for the scripts in this folder."""
import http.client, json, os, socket, subprocess, time, uuid

SYSTEM, STAFF = "token-of-the-web-bank", "token-of-iryna-on-staff"
ENV = dict(os.environ, SYSTEM_TOKENS=f"web:{SYSTEM}", STAFF_TOKENS=f"iryna:{STAFF}")
ADDRESS = ("127.0.0.1", int(ENV["PORT"]))


def start():
    with open("server.log", "a") as log:
        server = subprocess.Popen([ENV["PROGRAM"]], env=ENV, stdout=subprocess.PIPE, stderr=log)
    assert server.stdout.readline(), "the server didn't start"
    return server


def call(token, path, body, status, customer="olena", key=None):
    connection = http.client.HTTPConnection(*ADDRESS, timeout=60)
    headers = {"authorization": f"Bearer {token}", "content-type": "application/json"}
    if key:
        headers["idempotency-key"] = key
    method, data = ("GET", None) if body is None else ("POST", json.dumps(body))
    connection.request(method, f"/customers/{customer}/{path}", data, headers)
    response = connection.getresponse()
    text = response.read()
    assert response.status == status, (path, response.status, text[:300])
    return json.loads(text)


def post_all(requests, with_keys=False):
    """Posts each (path, body), 64 at a time. http.client with threads took over a minute."""
    sockets = [socket.create_connection(ADDRESS, timeout=60) for _ in range(64)]
    replies = [each.makefile("rb") for each in sockets]
    common = f"host: localhost\r\nauthorization: Bearer {SYSTEM}\r\ncontent-type: application/json"
    for first in range(0, len(requests), len(sockets)):
        batch = [(path, json.dumps(body)) for path, body in requests[first : first + len(sockets)]]
        for each, (path, body) in zip(sockets, batch):
            head = f"POST /customers/olena/{path} HTTP/1.1\r\n{common}\r\n"
            if with_keys:
                head += f"idempotency-key: {uuid.uuid4()}\r\n"
            each.sendall(f"{head}content-length: {len(body)}\r\n\r\n{body}".encode())
        for reply in replies[: len(batch)]:
            status = reply.readline()
            assert status.startswith(b"HTTP/1.1 201"), status
            headers = dict(line.lower().split(b":", 1) for line in iter(reply.readline, b"\r\n"))
            json.loads(reply.read(int(headers[b"content-length"])))


def add_all(bodies, with_keys=False):
    post_all([("credentials", body) for body in bodies], with_keys)


def timed(path, body=None):
    began = time.monotonic()
    reply = call(STAFF, path, body, 200 if body is None else 201)
    route, seconds = path.split("?")[0], time.monotonic() - began
    print(f"{route}: {seconds:.2f} s")
    assert seconds < 20, f"{route} took {seconds:.0f} s"
    return reply


def add(token, id, kind, proofs, detail=None):
    return call(token, "credentials", dict(id=id, kind=kind, proofs=proofs, detail=detail), 201)
