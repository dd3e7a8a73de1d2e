"""Starts and calls the built server, for the scripts beside this file."""
import http.cookiejar, json, os, subprocess, time, urllib.error, urllib.request

URL = os.environ["URL"]
SETTINGS = {"ADMIN_EMAIL": "admin@example.com", "ADMIN_PASSWORD": "a-long-password", "SMTP": "log"}


def wait_for(find):
    for _ in range(300):
        try:
            if found := find():
                return found
        except urllib.error.URLError:
            pass
        time.sleep(0.1)
    raise TimeoutError(open("log").read()[-2000:])


def start():
    log = open("log", "a")
    return subprocess.Popen([os.environ["PROGRAM"]], env=os.environ | SETTINGS, stdout=log, stderr=log)


def wait_until_serving():
    wait_for(lambda: urllib.request.urlopen(f"{URL}/healthz"))


def new_person():
    browser = urllib.request.build_opener(urllib.request.HTTPCookieProcessor(http.cookiejar.CookieJar()))

    def call(export, **arguments):
        headers = {"content-type": "application/json", "origin": URL}
        request = urllib.request.Request(f"{URL}/_calls/{export}", json.dumps(arguments).encode(), headers)
        return json.loads(browser.open(request).read() or "null")

    return call
