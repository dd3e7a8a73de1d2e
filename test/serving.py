"""Starts and calls the built server, for the scripts beside this file."""
import contextlib, copy, http.cookiejar, json, os, pathlib, shutil, subprocess, tarfile, time
import urllib.error, urllib.request

URL = os.environ["URL"]
SETTINGS = {"ADMIN_EMAIL": "admin@example.com", "ADMIN_PASSWORD": "a-long-password", "SMTP": "log"}


def wait_for(find):
    for _ in range(300):
        try:
            if found := find():
                return found
        except urllib.error.URLError:
            pass
        time.sleep(0.1)
    raise TimeoutError(open("log").read()[-2000:])


def unpack(name):
    """Replaces the server's data with what an earlier release saved."""
    shutil.rmtree("data", ignore_errors=True)
    with tarfile.open(pathlib.Path(__file__).with_name(name)) as archive:
        archive.extractall("data")


@contextlib.contextmanager
def serving():
    """Runs the server until the block ends, and then kills it. People stay signed in for the next."""
    log = open("log", "a")
    server = subprocess.Popen([os.environ["PROGRAM"]], env=os.environ | SETTINGS, stdout=log, stderr=log)
    try:
        wait_for(lambda: urllib.request.urlopen(f"{URL}/healthz"))
        yield
    finally:
        server.kill()
        server.wait()


def new_person():
    browser = urllib.request.build_opener(urllib.request.HTTPCookieProcessor(http.cookiejar.CookieJar()))

    def call(export, **arguments):
        headers = {"content-type": "application/json", "origin": URL}
        request = urllib.request.Request(f"{URL}/_calls/{export}", json.dumps(arguments).encode(), headers)
        return json.loads(browser.open(request).read() or "null")

    return call


def signed_in(email, password):
    person = new_person()
    person("account/sign_in", email=email, password=password)
    return person


def signed_in_admin():
    return signed_in(SETTINGS["ADMIN_EMAIL"], SETTINGS["ADMIN_PASSWORD"])


def signed_in_ann():
    """She has an account in each earlier release's data."""
    return signed_in("ann@example.com", "another-password")


@contextlib.contextmanager
def editing(admin, style):
    """Gives a copy of a listed style's design to change, and saves it when the block ends."""
    design = copy.deepcopy(style["design"])
    yield design
    admin("styles/update", id=style["id"], design={"was": style["design"], "now": design})


def editing_aria(admin):
    return editing(admin, next(it for it in admin("styles/list") if it["design"]["name"] == "Aria"))
