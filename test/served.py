# What the scripts share: running the built server, and calling it as its page would.
import contextlib, http.client, json, os, pathlib, re, subprocess, sys, tempfile, time, uuid

PORT = int(os.environ["PORT"])
ADMIN = {"email": "admin@example.com", "password": "a-password"}
LOG = pathlib.Path("server.log")
cookie = ""
signed_in = None  # the address of whoever has that cookie


def call(route, key=None, **arguments):
    global cookie
    connection = http.client.HTTPConnection("127.0.0.1", PORT, timeout=60)
    key = key or uuid.uuid4().hex
    headers = {"content-type": "application/json", "idempotency-key": key, "cookie": cookie}
    body = json.dumps(arguments, ensure_ascii=False).encode()
    connection.request("POST", "/_calls/" + route, body, headers)
    reply = connection.getresponse()
    text = reply.read()
    assert reply.status == 200, (route, reply.status, text[:500])
    cookie = reply.getheader("set-cookie", cookie).split(";")[0]
    return json.loads(text)


def sign_in(email, password):
    global signed_in
    call("account/sign_in", email=email, password=password)
    signed_in = email


def sign_in_once_started():
    for _ in range(300):
        try:
            return sign_in(**ADMIN)
        except ConnectionError:
            time.sleep(0.1)
    sys.exit("the server didn't start")


def seat(email, hotel_id):
    person = next(it for it in call("people/list") if it["email"] == email)
    seen = {"person_id": person["id"], "hotel_id": person.get("hotel_id")}
    call("people/set_desk", seen=seen, hotel_id=hotel_id)


# Moves whoever is signed in to a hotel's desk.
def work_at(hotel_id):
    seat(signed_in, hotel_id)


# Also invites a clerk to its desk, so that it's attended.
def add_hotel(hotel, clerk_name, clerk_email):
    hotel_id = call("hotels/add", hotel=hotel)
    call("people/invite", name=clerk_name, email=clerk_email, role="clerk")
    seat(clerk_email, hotel_id)
    return hotel_id


def post_rooms(hotel_id, rooms, step_free, price, note=""):
    work_at(hotel_id)
    shown = call("offers/ours")
    posting = {"rooms": rooms, "step_free": step_free, "price": price, "note": note}
    change = {"was": shown.get("posting"), "now": posting}
    call("offers/post", hotel_id=hotel_id, night=shown["night"], change=change)


# Each of `parties` is a reference, its rooms and its step-free rooms. Returns them as they're listed.
def list_parties(hotel_id, parties, note):
    work_at(hotel_id)
    night, listed = call("offers/ours")["night"], []
    for reference, rooms, step_free in parties:
        details = {"reference": reference, "need": {"rooms": rooms, "step_free": step_free}, "note": note}
        party_id = call("parties/add", hotel_id=hotel_id, night=night, details=details)
        listed.append({"id": party_id, "details": details})
    return listed


def invite_and_sign_in(name, email, role):
    call("people/invite", name=name, email=email, role=role)
    for _ in range(300):
        if codes := re.findall(r"/reset#(\w+)", LOG.read_text()):
            call("reset/set_password", code=codes[-1], password="a-password")
            return sign_in(email, "a-password")
        time.sleep(0.1)
    sys.exit("no invitation was mailed")


def session_cookie():
    name, value = cookie.split("=", 1)
    return {"name": name, "value": value}


# Runs the server for the length of a `with` block, with no data and the admin signed in.
@contextlib.contextmanager
def running_server():
    global cookie
    cookie = ""
    settings = {
        "ADMIN_EMAIL": ADMIN["email"],
        "ADMIN_PASSWORD": ADMIN["password"],
        "SMTP": "log",
        "DATA": tempfile.mkdtemp(dir="."),
    }
    with LOG.open("w") as log:
        server = subprocess.Popen(os.environ["PROGRAM"], env=os.environ | settings, stdout=log, stderr=log)
    try:
        sign_in_once_started()
        yield
    finally:
        server.terminate()
        server.wait()
