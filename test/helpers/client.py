# Starts the built server, and calls it as the page would.
import contextlib, http.client, json, os, re, subprocess, time, uuid

PASSWORD = "a-password"
SECONDS_FOR_A_REPLY = 10  # The slowest takes well under one.


@contextlib.contextmanager
def running_server():
    settings = {"ADMIN_EMAIL": "admin@example.com", "ADMIN_PASSWORD": PASSWORD, "SMTP": "log"}
    server = subprocess.Popen(
        [os.environ["PROGRAM"]],
        env={**os.environ, **settings},
        stdout=open("server.log", "w"),
        stderr=subprocess.STDOUT,
    )
    try:
        wait_for_log("listening on")
        yield
    finally:
        server.kill()
        server.wait()


class Client:
    def __init__(self):
        self.cookies = ""
        self.connection = http.client.HTTPConnection(
            "127.0.0.1", int(os.environ["PORT"]), timeout=SECONDS_FOR_A_REPLY
        )

    def post(self, export, **arguments):
        headers = {
            "content-type": "application/json",
            "idempotency-key": uuid.uuid4().hex,
            "cookie": self.cookies,
        }
        body = json.dumps(arguments, ensure_ascii=False).encode()
        try:
            self.connection.request("POST", f"/_calls/{export}", body, headers)
            reply = self.connection.getresponse()
        except TimeoutError:
            raise SystemExit(f"{export} kept the server busy for over {SECONDS_FOR_A_REPLY} s")
        if cookies := reply.headers.get_all("set-cookie"):
            self.cookies = "; ".join(cookie.split(";")[0] for cookie in cookies)
        return reply.status, json.loads(reply.read())

    def send(self, export, **arguments):
        status, result = self.post(export, **arguments)
        assert status == 200, (export, status, result)
        return result


def wait_for_log(pattern, count=1):
    for _ in range(600):
        with open("server.log") as log:
            found = re.findall(pattern, log.read())
        if len(found) >= count:
            return found
        time.sleep(0.1)
    raise SystemExit(f"the server never logged {pattern}")


def signed_in(name):
    client = Client()
    client.send("account/sign_in", email=f"{name}@example.com", password=PASSWORD)
    return client


def invited(name, role):
    link = r"/reset#([\w.-]+)"
    earlier = len(wait_for_log(link, 0))
    signed_in("admin").send("people/invite", name=name, email=f"{name}@example.com", role=role)
    Client().send("reset/set_password", code=wait_for_log(link, earlier + 1)[-1], password=PASSWORD)
    return signed_in(name)
