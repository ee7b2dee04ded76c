#!/usr/bin/env python3
# Fills the built server with 2,000 questions, each with a reply of 500 characters, and fails if a
# search gives the wrong rows or takes a second.
import http.client, json, os, re, subprocess, time
from concurrent.futures import ThreadPoolExecutor

QUESTIONS = 2000
PASSWORD = "a-password"

# These fill most of a search's 200 characters. They end each reply, so all of it has to be read.
MANY_WORDS = " ".join(a + b for a in "qxzjkvw" for b in "012345678")
REPLY = ("Réglez la lentille, then lay wet newspaper on it. " * 10 + MANY_WORDS)[-500:]


class Client:
    cookie = ""

    def call(self, export, **arguments):
        connection = http.client.HTTPConnection("127.0.0.1", int(os.environ["PORT"]), timeout=30)
        headers = {"content-type": "application/json", "cookie": self.cookie}
        connection.request("POST", f"/_calls/{export}", json.dumps(arguments), headers)
        response = connection.getresponse()
        body = response.read()
        connection.close()
        assert response.status == 200, (export, response.status, body)
        if cookies := response.headers.get_all("set-cookie"):
            self.cookie = "; ".join(cookie.split(";")[0] for cookie in cookies)
        return json.loads(body)


def signed_in(name):
    client = Client()
    client.call("account/sign_in", email=f"{name}@example.com", password=PASSWORD)
    return client


def logged(pattern):
    for _ in range(300):
        with open("server.log") as log:
            if found := re.search(pattern, log.read()):
                return found
        time.sleep(0.1)
    raise TimeoutError(f"the server didn't log {pattern}")


# Stewards have no daily limit, so Sam asks, and the admin replies. Returns Sam.
def fill_board():
    admin = signed_in("admin")
    admin.call("people/invite", name="Sam", email="sam@example.com", role="steward")
    Client().call("reset/set_password", code=logged(r"/reset#(\w+)")[1], password=PASSWORD)
    sam = signed_in("sam")
    subject_id = sam.call("subjects/list")[0]["id"]

    def add(number):
        asked = sam.call("questions/ask", subject_id=subject_id, title=f"#{number}?", details="")
        reply = admin.call("replies/send", question_id=asked, text=REPLY)
        admin.call("reviews/decide", id=reply, follow_up_count=0, verdict="approved", note="")

    add(0)  # This is the oldest, which a search comes to last.
    with ThreadPoolExecutor(16) as pool:
        list(pool.map(add, range(1, QUESTIONS)))
    return sam


def check_searches(reader):
    for typed, count in [
        ("newspaper", 25),
        ("magnets", 0),
        ("REGLEZ #0?", 1),
        (f"{MANY_WORDS} magnets", 0),
        (f"{MANY_WORDS} #0?", 1),
    ]:
        start = time.monotonic()
        wanted = {"shelf": "latest", "subject_id": "", "search": typed}
        rows = reader.call("board/list", filter=wanted, cursor="")["questions"]
        seconds = time.monotonic() - start
        print(f"{seconds:.3f} s for {len(rows)} rows: {typed[-20:]}")
        assert [row["found_in_reply_by"]["name"] for row in rows] == ["Admin"] * count
        assert seconds < 1


if __name__ == "__main__":
    settings = {"SMTP": "log", "ADMIN_EMAIL": "admin@example.com", "ADMIN_PASSWORD": PASSWORD}
    with open("server.log", "w") as log:
        server = subprocess.Popen(
            [os.environ["PROGRAM"]], env=os.environ | settings, stdout=log, stderr=log
        )
    try:
        logged("listening on")
        check_searches(fill_board())
    finally:
        server.terminate()
        server.wait()
