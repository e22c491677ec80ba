# Starts and calls the built server, for the scripts beside this. It has no #!, so it isn't run as one.
import contextlib, http.cookiejar, json, os, subprocess, time, urllib.request, uuid

url = os.environ["URL"]
email, password = "admin@example.com", "a-long-password"
cookies = http.cookiejar.CookieJar(http.cookiejar.DefaultCookiePolicy(secure_protocols=["http"]))
client = urllib.request.build_opener(
    urllib.request.ProxyHandler({}), urllib.request.HTTPCookieProcessor(cookies))


def call(name, **arguments):
    headers = {"Content-Type": "application/json", "Origin": url, "Idempotency-Key": str(uuid.uuid4())}
    request = urllib.request.Request(f"{url}/_calls/{name}", json.dumps(arguments).encode(), headers)
    return json.loads(client.open(request, timeout=30).read() or "null")


def wait_until(condition, what):
    deadline = time.monotonic() + 60
    while not condition():
        assert time.monotonic() < deadline, f"gave up waiting until {what}"
        time.sleep(0.1)


def is_serving():
    with contextlib.suppress(OSError):
        return client.open(f"{url}/healthz", timeout=1)


def settings(data):
    return dict(os.environ, DATA=data, ADMIN_EMAIL=email, ADMIN_PASSWORD=password)


# Runs the server on that folder, with `call` signed in as its admin.
@contextlib.contextmanager
def serving(data):
    server = subprocess.Popen([os.environ["PROGRAM"]], env=settings(data))
    try:
        wait_until(is_serving, "the server started")
        call("account/sign_in", email=email, password=password)
        yield
    finally:
        server.terminate()
        server.wait()
