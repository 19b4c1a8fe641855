#!/usr/bin/env python3
"""Gives the built server ten years of patrols in no order, on the longest fence that it allows,
restarts it, and compares every hundred meters with an answer that's worked out here. Then it
has one patrol finish a thousand claims, and give them back."""
import contextlib, datetime, http.cookiejar, json, os, random, subprocess, time, urllib.request

STEPS, PATROLS, CLAIMS = 9999, 3000, 1000
URL = os.environ["URL"]
LEADER = {"email": "leader@example.com", "password": "a-password"}
browser = urllib.request.build_opener(
    urllib.request.ProxyHandler({}), urllib.request.HTTPCookieProcessor(http.cookiejar.CookieJar())
)


def call(name, **arguments):
    headers = {"content-type": "application/json", "origin": URL}
    request = urllib.request.Request(f"{URL}/_calls/{name}", json.dumps(arguments).encode(), headers)
    return json.loads(browser.open(request, timeout=30).read() or "null")


@contextlib.contextmanager
def server():
    settings = {**os.environ, "ADMIN_EMAIL": LEADER["email"], "ADMIN_PASSWORD": LEADER["password"]}
    with subprocess.Popen(
        os.environ["PROGRAM"], env=settings, stdout=subprocess.PIPE, stderr=subprocess.DEVNULL
    ) as process:
        try:
            assert process.stdout.readline().startswith(b"ready"), "the server didn't start"
            call("account/sign_in", **LEADER)
            yield
        finally:
            process.terminate()


def log_patrols(fence_id):
    """Returns the day that each step should show."""
    today = datetime.date.fromisoformat(call("status/one", id=fence_id)["today"])
    chance, latest = random.Random(1), [""] * STEPS
    for entry in range(PATROLS):
        start = chance.randrange(STEPS)
        end = min(STEPS, start + chance.randint(1, 300))
        day = str(today - datetime.timedelta(chance.randrange(3650)))
        report = {"from": start / 10, "to": end / 10, "day": day}
        call("patrols/log", fence_id=fence_id, report=report, entry=f"{entry:064}")
        latest[start:end] = [max(day, known) for known in latest[start:end]]
    return latest


def is_refused_as_saved(fence, entry):
    report = {"from": 0, "to": 1, "day": fence["today"]}
    try:
        call("patrols/log", fence_id=fence["id"], report=report, entry=f"{entry:064}")
    except urllib.error.HTTPError as refusal:
        return b"An earlier try" in refusal.read()
    return False


def length_in_steps(piece):
    return round((piece["stretch"]["end"] - piece["stretch"]["start"]) * 10)


def give_back_many():
    fence_id = call("fences/add", details={"name": "Claimed", "last_mark": STEPS / 10})
    today = datetime.date.fromisoformat(call("status/one", id=fence_id)["today"])
    for km in range(CLAIMS):
        marks = {"from": km, "to": (km * 10 + 9) / 10}
        call("claims/add", fence_id=fence_id, day=str(today + datetime.timedelta(3)), **marks)
    fence = call("status/one", id=fence_id)
    call("patrols/log", fence_id=fence_id, report={"from": 0, "to": STEPS / 10, "day": fence["today"]})
    assert call("status/one", id=fence_id)["claims"] == []
    [patrol] = call("patrols/latest_on", fence_id=fence_id)
    assert call("patrols/remove", id=patrol["id"]) == [it["stretch"] for it in fence["claims"]]
    assert call("status/one", id=fence_id)["claims"] == fence["claims"]


with server():
    fence_id = call("fences/add", details={"name": "Long", "last_mark": STEPS / 10})
    expected = log_patrols(fence_id)

with server():
    began = time.monotonic()
    fence = call("status/one", id=fence_id)
    print(f"{len(fence['pieces'])} pieces in {(time.monotonic() - began) * 1000:.0f} ms")
    shown = [it.get("last_seen", "") for it in fence["pieces"] for _ in range(length_in_steps(it))]
    assert shown == expected
    assert sum(map(length_in_steps, fence["to_claim"])) == sum(day < fence["counts_from"] for day in expected)
    assert all(is_refused_as_saved(fence, entry) for entry in (0, PATROLS - 1))
    assert len(call("patrols/list")) == PATROLS
    give_back_many()
