#!/usr/bin/env python3
# Opens the built server's screens in Chromium over a link that fails while they're loading.
# A scene can't show this, since only the built server draws a screen into its document.
import contextlib, fcntl, json, os, shutil, signal, subprocess, sys, tempfile, time
from built_server import call, cookies, serving, url, wait_until


# Speaks the DevTools protocol, which Chromium reads from descriptor 3 and answers on 4.
class Chromium:
    def __init__(self, program, profile):
        (commands, self.commands), (self.replies, replies) = os.pipe(), os.pipe()

        def connect():
            ends = [fcntl.fcntl(end, fcntl.F_DUPFD, 5) for end in (commands, replies)]
            for number, end in enumerate(ends, start=3):
                os.dup2(end, number)

        self.process = subprocess.Popen(
            [program, "--headless", "--no-sandbox", "--no-proxy-server", "--disable-dev-shm-usage",
             "--remote-debugging-pipe", f"--user-data-dir={profile}"],
            preexec_fn=connect, close_fds=False, start_new_session=True,
            stdout=subprocess.DEVNULL, stderr=subprocess.DEVNULL)
        os.close(commands)
        os.close(replies)
        self.unread, self.sent, self.tabs = b"", 0, {}

    def post(self, session, method, **params):
        self.sent += 1
        command = {"id": self.sent, "method": method, "params": params}
        if session:
            command["sessionId"] = session
        os.write(self.commands, json.dumps(command).encode() + b"\0")
        return self.sent

    def ask(self, session, method, **params):
        number = self.post(session, method, **params)
        while True:
            while b"\0" not in self.unread:
                more = os.read(self.replies, 1 << 16)
                assert more, "Chromium has stopped"
                self.unread += more
            text, self.unread = self.unread.split(b"\0", 1)
            message = json.loads(text)
            if message.get("method") == "Fetch.requestPaused":
                self.tabs[message["sessionId"]].carry(message["params"])
            if message.get("id") == number:
                assert "error" not in message, message
                return message["result"]

    def close(self):
        os.killpg(self.process.pid, signal.SIGKILL)
        self.process.wait()


# A signed-in browser of its own, with nothing cached. `link` says whether each request "arrives",
# "hangs" or "fails".
class Tab:
    def __init__(self, chromium, address, link):
        self.chromium, self.address, self.link = chromium, address, link
        self.arrived, self.stopped = [], []
        context = chromium.ask(None, "Target.createBrowserContext")
        target = chromium.ask(None, "Target.createTarget", url="about:blank", **context)
        self.session = chromium.ask(None, "Target.attachToTarget", flatten=True, **target)["sessionId"]
        chromium.tabs[self.session] = self
        for cookie in cookies:
            chromium.ask(self.session, "Network.setCookie",
                         url=url, name=cookie.name, value=cookie.value, secure=cookie.secure)
        chromium.ask(self.session, "Fetch.enable")
        chromium.ask(self.session, "Page.navigate", url=url + address)

    def carry(self, request):
        fate, which = self.link(self, request), {"requestId": request["requestId"]}
        if fate == "arrives":
            self.arrived.append(request)
            self.chromium.post(self.session, "Fetch.continueRequest", **which)
            return
        self.stopped.append(request)
        if fate == "fails":
            self.chromium.post(self.session, "Fetch.failRequest", errorReason="ConnectionReset", **which)

    def change_link(self, link):
        held, self.stopped, self.link = self.stopped, [], link
        for request in held:
            self.carry(request)

    def lines(self):
        shown = self.chromium.ask(self.session, "Runtime.evaluate", expression="document.body?.innerText")
        return (shown["result"].get("value") or "").splitlines()

    def has_stopped(self):
        self.lines()  # Requests are only carried while a question is being asked.
        return bool(self.stopped)

    # What it says of the weather now.
    def claims(self):
        openings = ("Clear to open", "Wind at", "Next due by", "Right now it would")
        return [line for line in self.lines() if line == "Met" or line.startswith(openings)]


def good_link(_tab, _request):
    return "arrives"


def no_script(fate):
    return lambda _tab, request: fate if request["resourceType"] == "Script" else "arrives"


def no_answers(_tab, request):
    return "hangs" if "/_calls/" in request["request"]["url"] else "arrives"


# The line that brings other people's changes would outlast the stall, so that stalls it too.
def stalls_after(count):
    def link(tab, request):
        is_line = request["request"]["url"].endswith("/_calls/live")
        return "hangs" if tab.stopped or len(tab.arrived) >= count or is_line else "arrives"

    return link


def watch(tabs, seconds):
    deadline = time.monotonic() + seconds
    while time.monotonic() < deadline:
        yield from tabs
        time.sleep(0.2)


def expect_no_claims(tab):
    claims = tab.claims()
    assert not claims, f"after {len(tab.arrived)} requests, {tab.address} says {claims}"


def log_wind(wind):
    call("readings/log", conditions={"wind": wind, "humidity": 60}, note="")


# With no wait, one calm reading makes the dome clear.
def clear_dome():
    dome = call("equipment/add", details={"name": "Dome", "description": ""})
    wording = {"limit": {"close_at": 15, "reopen_below": 12, "wait_minutes": 0}, "reason": "It shakes."}
    call("limits/publish", equipment_id=dome, measure="wind", change={"now": wording})
    call("ticks/set", equipment_id=dome, is_in_use=True)
    log_wind(6)
    return dome


def check(chromium):
    dome = clear_dome()
    tonight, limit = "/", f"/book/{dome}/wind"

    # With a good link they do say these things, and that shows how many requests a load takes.
    stalled = []
    for address, count in [(tonight, 4), (limit, 1)]:
        tab = Tab(chromium, address, good_link)
        wait_until(lambda: len(tab.claims()) == count, f"{address} said that all was well")
        stalled += [Tab(chromium, address, stalls_after(n)) for n in range(1, len(tab.arrived) + 1)]

    night = f"/nights/{call('report/tonight')}"
    screens = [tonight, limit, "/book", f"/book/{dome}", "/nights", night]
    hanging = [Tab(chromium, address, no_script("hangs")) for address in screens]
    failing = [Tab(chromium, address, no_script("fails")) for address in [tonight, limit]]
    tabs = stalled + hanging + failing
    for tab in tabs:
        wait_until(tab.has_stopped, f"the link to {tab.address} had stopped")

    # On a busy machine, a tab may be slow to draw the last answer that got through.
    log_wind(25)
    first_shown, began = {}, time.monotonic()
    while time.monotonic() < max([began, *first_shown.values()]) + 25:
        for tab in watch(tabs, 0.1):
            if tab.claims():
                first_shown.setdefault(tab, time.monotonic())
    assert first_shown, "no tab got far enough to have something to withdraw"
    for tab in tabs:
        expect_no_claims(tab)

    # A script that comes at last mustn't bring the weather from before the gust with it.
    for tab in hanging:
        tab.change_link(no_answers)
    for tab in watch(hanging, 3):
        expect_no_claims(tab)


program = shutil.which(os.environ.get("CHROME", "chromium"))
if not program:
    with open(os.environ["SKIP_FILE"], "w") as reason:
        reason.write("it needs Chromium")
    sys.exit()

# Chromium's processes can still be writing to its profile as they stop.
with tempfile.TemporaryDirectory(ignore_cleanup_errors=True) as folder:
    with serving(f"{folder}/data"), contextlib.closing(Chromium(program, f"{folder}/profile")) as chromium:
        check(chromium)
