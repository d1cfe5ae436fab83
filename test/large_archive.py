#!/usr/bin/env python3
"""Fills the built server with a large studio's archive, and checks each screen's query on it.

The times are printed for a reader. Only the answers are checked, since machines differ.
"""
import http.client
import json
import os
import re
import subprocess
import time
from concurrent.futures import ThreadPoolExecutor

SESSIONS = 3000
CLAIMS = 600
MUSICIANS = 1500
PARTS = ["drums", "piano", "organ", "trumpet", "trombone", "percussion"]
PORT = int(os.environ["PORT"])


class Client:
    cookie = ""

    def call(self, name, /, **arguments):
        connection = http.client.HTTPConnection("127.0.0.1", PORT, timeout=60)
        headers = {"content-type": "application/json", "cookie": self.cookie}
        connection.request("POST", f"/_calls/{name}", json.dumps(arguments), headers)
        response = connection.getresponse()
        body = response.read()
        connection.close()
        assert response.status == 200, (name, response.status, body)
        if cookies := response.headers.get_all("set-cookie"):
            self.cookie = "; ".join(cookie.split(";")[0] for cookie in cookies)
        return json.loads(body)

    def timed(self, name, **arguments):
        began = time.monotonic()
        result = self.call(name, **arguments)
        print(f"{name}: {(time.monotonic() - began) * 1000:.0f} ms")
        return result


def wait_for_log(pattern):
    for _ in range(300):
        with open("server.log") as log:
            if found := re.search(pattern, log.read(), re.DOTALL):
                return found
        time.sleep(0.1)
    raise TimeoutError(pattern)


def join(name):
    player = Client()
    details = {"name": name, "email": f"{name}@example.com", "password": "a-password"}
    player.call("account/join", **details)
    code = wait_for_log(rf"{name}@example\.com.*?mail: +(\w+-\w+-\w+)\n").group(1)
    player.call("account/join", code=code, **details)
    return player


def enter_session(archivist, number):
    """Winston drums on every session, and the other parts go round the musicians."""
    details = {"title": f"Session {number}", "date": {"year": 1960 + number % 25}}
    session = archivist.call("sessions/add", details=details)
    for seat, part in enumerate(PARTS):
        name = "winston" if seat == 0 else f"Musician {(number * 5 + seat) % MUSICIANS}"
        entry = {"name": name, "part": part, "source": "session_book"}
        archivist.call("credits/add", session_id=session, entry=entry)
    return session


def check():
    wait_for_log("listening")
    archivist, winston, delroy = Client(), join("winston"), join("delroy")
    archivist.call("account/sign_in", email="archivist@example.com", password="a-password")
    with ThreadPoolExecutor(8) as pool:
        sessions = list(pool.map(lambda n: enter_session(archivist, n), range(SESSIONS)))

    account = next(it["id"] for it in archivist.call("people/list") if it["name"] == "winston")
    unmatched = {"name": "winston", "account_id": None}
    archivist.call("musicians/set_match", seen=unmatched, account_id=account)
    for session in sessions[:CLAIMS]:
        delroy.call("claims/make", session_id=session, part="bass", story="I was there.")

    assert delroy.timed("sessions/list", query={"search": "winston 1968"})["total"] >= SESSIONS // 25
    assert len(delroy.timed("claims/mine")) == CLAIMS
    assert len(winston.timed("statements/questions")) == CLAIMS
    assert len(winston.timed("credits/mine")) == SESSIONS
    assert len(archivist.timed("desk/list")) == CLAIMS
    assert len(archivist.timed("musicians/list")) == MUSICIANS + 1
    assert archivist.timed("musicians/suggest", typed="wins") == ["winston"]


settings = {"SMTP": "log", "ADMIN_EMAIL": "archivist@example.com", "ADMIN_PASSWORD": "a-password"}
with open("server.log", "w") as log:
    server = subprocess.Popen([os.environ["PROGRAM"]], env=os.environ | settings, stdout=log, stderr=log)
    try:
        check()
    finally:
        server.terminate()
        server.wait()
