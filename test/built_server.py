"""Starts the built server and calls it as the consultant, for the scripts in this folder."""
import http.client, json, os, pathlib, subprocess, tempfile, time

PORT = int(os.environ["PORT"])
EMAIL, PASSWORD = "meera@example.com", "a-password"
cookies = {}


def call(export, **arguments):
    cookie = "; ".join(f"{name}={value}" for name, value in cookies.items())
    connection = http.client.HTTPConnection("127.0.0.1", PORT, timeout=60)
    headers = {"content-type": "application/json", "origin": f"http://127.0.0.1:{PORT}", "cookie": cookie}
    connection.request("POST", f"/_calls/{export}", json.dumps(arguments), headers)
    reply = connection.getresponse()
    body = reply.read()
    assert reply.status == 200, f"{export}: {reply.status} {body}"
    for line in reply.headers.get_all("set-cookie", []):
        name, _, value = line.split(";")[0].partition("=")
        cookies[name] = value
    return json.loads(body)


def start(data):
    settings = {**os.environ, "DATA": data, "ADMIN_EMAIL": EMAIL, "ADMIN_PASSWORD": PASSWORD}
    server = subprocess.Popen([os.environ["PROGRAM"]], env=settings, stderr=subprocess.DEVNULL)
    for _ in range(300):
        try:
            call("account/sign_in", email=EMAIL, password=PASSWORD)
            return server
        except ConnectionError:
            time.sleep(0.1)
        except BaseException:
            server.kill()
            raise
    server.kill()
    raise SystemExit("the server didn't start")


def play(*runs, archive=None):
    """Takes each run of steps on one library, and kills the server after each.

    The library starts empty, or as it is in `archive`, which is a file in this folder.
    """
    with tempfile.TemporaryDirectory() as folder:
        if archive:
            saved = pathlib.Path(__file__).with_name(archive)
            subprocess.run(["tar", "-xzf", saved, "--no-same-owner", "-C", folder], check=True)
        for steps in runs:
            server = start(f"{folder}/data")
            try:
                for step in steps:
                    step()
            finally:
                server.kill()
                server.wait()
