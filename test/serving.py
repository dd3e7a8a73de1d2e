"""Starts and calls the built server, for the scripts beside this file."""
import contextlib, http.cookiejar, json, os, pathlib, shutil, subprocess, tarfile, time
import urllib.error, urllib.request

URL = os.environ["URL"]
SETTINGS = {"ADMIN_EMAIL": "admin@example.com", "ADMIN_PASSWORD": "a-long-password", "SMTP": "log"}


def wait_for(find):
    for _ in range(300):
        try:
            if found := find():
                return found
        except urllib.error.URLError:
            pass
        time.sleep(0.1)
    raise TimeoutError(open("log").read()[-2000:])


def start():
    log = open("log", "a")
    return subprocess.Popen([os.environ["PROGRAM"]], env=os.environ | SETTINGS, stdout=log, stderr=log)


def wait_until_serving():
    wait_for(lambda: urllib.request.urlopen(f"{URL}/healthz"))


def new_person():
    browser = urllib.request.build_opener(urllib.request.HTTPCookieProcessor(http.cookiejar.CookieJar()))

    def call(export, **arguments):
        headers = {"content-type": "application/json", "origin": URL}
        request = urllib.request.Request(f"{URL}/_calls/{export}", json.dumps(arguments).encode(), headers)
        return json.loads(browser.open(request).read() or "null")

    return call


def unpack(name):
    shutil.rmtree("data", ignore_errors=True)
    with tarfile.open(pathlib.Path(__file__).with_name(name)) as archive:
        archive.extractall("data")


@contextlib.contextmanager
def serving_an_admin():
    server = start()
    try:
        wait_until_serving()
        admin = new_person()
        admin("account/sign_in", email=SETTINGS["ADMIN_EMAIL"], password=SETTINGS["ADMIN_PASSWORD"])
        yield admin
    finally:
        server.kill()
        server.wait()
