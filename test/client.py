"""Starts the built server and calls it, for the scripts in this folder."""
import http.client, json, os, pathlib, shutil, socket, subprocess, time, uuid

SYSTEM, STAFF = "token-of-the-web-bank", "token-of-iryna-on-staff"
ENV = dict(os.environ, SYSTEM_TOKENS=f"web:{SYSTEM}", STAFF_TOKENS=f"iryna:{STAFF}")
ADDRESS = ("127.0.0.1", int(ENV["PORT"]))

MAX_CHANGES, MAX_WORKING = 100_000, 5_000  # each customer's quotas
HER_NUMBER = "+380671234567"


class Server:
    """Runs for a `with` block, on no data or else on what's in one of this folder's archives."""

    def __init__(self, archive=None):
        self.archive = archive

    def __enter__(self):
        shutil.rmtree("data", ignore_errors=True)
        if self.archive:
            path = pathlib.Path(__file__).with_name(self.archive)
            subprocess.run(["tar", "-xzf", path], check=True)
        self.start()
        return self

    def __exit__(self, *_):
        self.kill()

    def start(self):
        with open("server.log", "a") as log:
            command = [ENV["PROGRAM"]]
            self.process = subprocess.Popen(command, env=ENV, stdout=subprocess.PIPE, stderr=log)
        assert self.process.stdout.readline(), "the server didn't start"

    def kill(self):
        self.process.kill()
        self.process.wait()

    def kill_and_restart(self):
        self.kill()
        self.start()

    def stop_cleanly(self):
        self.process.terminate()
        assert self.process.wait(30) == 0, "the server didn't stop cleanly"


class Customer:
    """Makes requests about one customer. Each checks the reply's status, and returns its JSON."""

    def __init__(self, name):
        self.name = name

    def call(self, token, path, body, status, key=None):
        connection = http.client.HTTPConnection(*ADDRESS, timeout=60)
        headers = {"authorization": f"Bearer {token}", "content-type": "application/json"}
        if key:
            headers["idempotency-key"] = key
        method, data = ("GET", None) if body is None else ("POST", json.dumps(body))
        connection.request(method, f"/customers/{self.name}/{path}", data, headers)
        response = connection.getresponse()
        text = response.read()
        assert response.status == status, (path, response.status, text[:300])
        return json.loads(text)

    def get(self, path, token=STAFF):
        return self.call(token, path, None, 200)

    def post(self, path, body, status=201):
        return self.call(STAFF, path, body, status)

    def add(self, token, id, kind, proofs, detail=None, status=201, key=None):
        body = dict(id=id, kind=kind, proofs=proofs, detail=detail)
        return self.call(token, "credentials", body, status, key)

    def revoke(self, id, status=201, key=None, **body):
        return self.call(SYSTEM, f"credentials/{id}/revocations", body, status, key)

    def report(self, stolen, since, status=201, **options):
        return self.post("thefts", {"stolen": stolen, "from": since, **options}, status)

    def preview(self, stolen, since):
        return self.get(f"preview?stolen={stolen}&from={since}")["previews"][0]["outcome"]

    def active(self):
        return ids(self.get("credentials", SYSTEM)["active"])

    def timed(self, path, body=None):
        began = time.monotonic()
        reply = self.get(path) if body is None else self.post(path, body)
        route, seconds = path.split("?")[0], time.monotonic() - began
        print(f"{route}: {seconds:.2f} s")
        assert seconds < 20, f"{route} took {seconds:.0f} s"
        return reply

    def add_all(self, bodies, with_keys=False):
        self.post_all([("credentials", body) for body in bodies], with_keys)

    def post_all(self, requests, with_keys=False):
        """Posts each (path, body), 64 at a time. http.client with threads took over a minute."""
        sockets = [socket.create_connection(ADDRESS, timeout=60) for _ in range(64)]
        replies = [each.makefile("rb") for each in sockets]
        for first in range(0, len(requests), len(sockets)):
            batch = requests[first : first + len(sockets)]
            for each, (path, body) in zip(sockets, batch):
                each.sendall(raw_post(f"/customers/{self.name}/{path}", body, with_keys))
            for reply in replies[: len(batch)]:
                read_created(reply)


def raw_post(path, body, with_key):
    text = json.dumps(body)
    head = f"POST {path} HTTP/1.1\r\nhost: localhost\r\nauthorization: Bearer {SYSTEM}\r\n"
    if with_key:
        head += f"idempotency-key: {uuid.uuid4()}\r\n"
    head += f"content-type: application/json\r\ncontent-length: {len(text)}\r\n"
    return f"{head}\r\n{text}".encode()


def read_created(reply):
    status = reply.readline()
    assert status.startswith(b"HTTP/1.1 201"), status
    headers = dict(line.lower().split(b":", 1) for line in iter(reply.readline, b"\r\n"))
    json.loads(reply.read(int(headers[b"content-length"])))


def ids(credentials):
    return [each["id"] for each in credentials]


def lists(reply, *names):
    """The ids in each of these lists of a reply or an outcome, as in ["a b", "c"]."""
    return [" ".join(ids(reply[name])) for name in names]
