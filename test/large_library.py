#!/usr/bin/env python3
"""Starts the built server, and gives it a library far larger than one consultant's.

It has 2,000 rulings, in disputes of five, and 400 notes of the greatest length. The answers have to
be right, both before and after the server is killed.
"""
import collections, http.client, json, os, subprocess, tempfile, time

DISPUTES, DEPTH = 400, 5
PORT = int(os.environ["PORT"])
EMAIL, PASSWORD = "meera@example.com", "a-password"
cookies = {}


def call(export, **arguments):
    cookie = "; ".join(f"{name}={value}" for name, value in cookies.items())
    connection = http.client.HTTPConnection("127.0.0.1", PORT, timeout=60)
    headers = {"content-type": "application/json", "origin": f"http://127.0.0.1:{PORT}", "cookie": cookie}
    connection.request("POST", f"/_calls/{export}", json.dumps(arguments), headers)
    reply = connection.getresponse()
    body = reply.read()
    assert reply.status == 200, f"{export}: {reply.status} {body}"
    for line in reply.headers.get_all("set-cookie", []):
        name, _, value = line.split(";")[0].partition("=")
        cookies[name] = value
    return json.loads(body)


def start(data):
    settings = {**os.environ, "DATA": data, "ADMIN_EMAIL": EMAIL, "ADMIN_PASSWORD": PASSWORD}
    server = subprocess.Popen([os.environ["PROGRAM"]], env=settings, stderr=subprocess.DEVNULL)
    for _ in range(300):
        try:
            call("account/sign_in", email=EMAIL, password=PASSWORD)
            return server
        except ConnectionError:
            time.sleep(0.1)
        except BaseException:
            server.kill()
            raise
    server.kill()
    raise SystemExit("the server didn't start")


def enter(dispute, step, sets_aside):
    return call("entries/enter", entry={
        "citation": f"Dispute {dispute}/{step}", "holding": "h" * 500, "rank": "high_court",
        "starts": f"{2010 + step}-01-01", "sets_aside": sets_aside,
    })


def fill():
    for dispute in range(DISPUTES):
        ruling = enter(dispute, 0, [])
        text = {"title": f"Note {dispute}", "topic": "rates", "advice": "a" * 5000, "rests_on": [ruling]}
        draft = call("writing/start", text=text)
        call("publishing/publish", seen=call("writing/one", id=draft)["proposal"])
        for step in range(1, DEPTH):
            ruling = enter(dispute, step, [ruling])


def check():
    # Each first ruling falls in 2011, returns in 2012, falls in 2013 and returns in 2014.
    for year, verdict in [(2010, "current"), (2011, "unsafe"), (2013, "unsafe"), (2014, "awaiting_review")]:
        began = time.monotonic()
        notes = call("notes/list", date=f"{year}-06-01")["notes"]
        print(f"{year}: listed in {time.monotonic() - began:.3f} s")
        assert collections.Counter(note["verdict"] for note in notes) == {verdict: DISPUTES}
    assert len(call("reviews/list")) == DISPUTES


with tempfile.TemporaryDirectory() as folder:
    for steps in [(fill, check), (check,)]:
        server = start(f"{folder}/data")
        try:
            for step in steps:
                step()
        finally:
            server.kill()
            server.wait()
