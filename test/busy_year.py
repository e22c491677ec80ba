#!/usr/bin/env python3
# Times a report and each view of a trial on the built server, over the year that's in seed/.
import http.cookiejar, json, os, shutil, subprocess, tempfile, time, urllib.request

here = os.path.dirname(os.path.abspath(__file__))
url = os.environ["URL"]
cookies = http.cookiejar.CookieJar(http.cookiejar.DefaultCookiePolicy(secure_protocols=["http"]))
browser = urllib.request.build_opener(
    urllib.request.ProxyHandler({}), urllib.request.HTTPCookieProcessor(cookies))


def call(name, **arguments):
    headers = {"Content-Type": "application/json", "Origin": url}
    request = urllib.request.Request(f"{url}/_calls/{name}", json.dumps(arguments).encode(), headers)
    return json.load(browser.open(request, timeout=30))


def timed(name, **arguments):
    began = time.monotonic()
    answer = call(name, **arguments)
    seconds = time.monotonic() - began
    print(f"{name} {arguments.get('scope', '')}: {seconds:.2f} s")
    assert seconds < 2
    return answer


# The seed is built outside the project, so that `stet accept` never records its State.
def seed(settings):
    with tempfile.TemporaryDirectory() as folder:
        for part in ["share", "src"]:
            shutil.copytree(f"{here}/../{part}", f"{folder}/{part}", ignore=shutil.ignore_patterns("*.tests"))
        shutil.copy(f"{here}/seed/busy_year.stet.in", f"{folder}/seed.stet")
        subprocess.run(["stet", "run", "seed.stet"], cwd=folder, env=settings, check=True)


def wait_for_server():
    for _ in range(300):
        try:
            return browser.open(f"{url}/healthz", timeout=1)
        except OSError:
            time.sleep(0.1)
    raise TimeoutError("the server didn't start")


with tempfile.TemporaryDirectory() as data:
    settings = dict(os.environ, DATA=data, ADMIN_EMAIL="admin@example.com", ADMIN_PASSWORD="a-long-password")
    seed(settings)
    server = subprocess.Popen([os.environ["PROGRAM"]], env=settings)
    try:
        wait_for_server()
        call("account/sign_in", email="admin@example.com", password="a-long-password")

        report = timed("report/over", first="2025-01-01", last="2026-01-01")
        lost = report["lost"]
        assert report["nights"] == 366 and len(lost["holds"]) == 40
        assert report["open"] + report["closed"] == 366 * 12 * 60
        alone = sum(hold["alone"] for hold in lost["holds"])
        assert alone + lost["several"] + lost["missing"] == report["closed"]

        tried = {"close_at": 20, "reopen_below": 12, "wait_minutes": 20}
        for scope in ["as_ticked", "always_in_use", "alone"]:
            trial = timed("trial/run", equipment_id="1", measure="wind", tried=tried, count=365, scope=scope)
            assert len(trial["nights"]) == 365
    finally:
        server.terminate()
        server.wait()
