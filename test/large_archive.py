#!/usr/bin/env python3
"""Fills the built server with a large studio's archive, and checks each screen's query on it.

The times are printed for a reader. Only the answers are checked, since machines differ.
"""
import http.client
import json
import os
import re
import subprocess
import time
from concurrent.futures import ThreadPoolExecutor
from contextlib import suppress

SESSIONS = 3000
CLAIMS = 600
MUSICIANS = 1500
CROWD = 120
SONGS = 1000
PARTS = ["drums", "piano", "organ", "trumpet", "trombone", "percussion"]
EVERY_PART = PARTS + """
    bass lead_guitar rhythm_guitar banjo clavinet synthesizer melodica harmonica alto_sax tenor_sax
    baritone_sax clarinet flute strings hand_drums rumba_box lead_vocals harmony_vocals other
""".split()
WORDIEST = " ".join("éb" * 25)
BASS = {"instrument": "bass"}
PORT = int(os.environ["PORT"])


class Refused(Exception):
    pass


class Client:
    cookie = ""

    def call(self, name, /, **arguments):
        connection = http.client.HTTPConnection("127.0.0.1", PORT, timeout=60)
        headers = {"content-type": "application/json", "cookie": self.cookie}
        connection.request("POST", f"/_calls/{name}", json.dumps(arguments), headers)
        response = connection.getresponse()
        body = response.read()
        connection.close()
        if response.status == 400:
            raise Refused(name, body)
        assert response.status == 200, (name, response.status, body)
        if cookies := response.headers.get_all("set-cookie"):
            self.cookie = "; ".join(cookie.split(";")[0] for cookie in cookies)
        return json.loads(body)

    def timed(self, name, **arguments):
        began = time.monotonic()
        result = self.call(name, **arguments)
        print(f"{name}: {(time.monotonic() - began) * 1000:.0f} ms")
        return result


def wait_for_log(pattern):
    for _ in range(300):
        with open("server.log") as log:
            if found := re.search(pattern, log.read(), re.DOTALL):
                return found
        time.sleep(0.1)
    raise TimeoutError(pattern)


def join(name, full_name=None):
    player = Client()
    details = {"name": full_name or name, "email": f"{name}@example.com", "password": "a-password"}
    player.call("account/join", **details)
    code = wait_for_log(rf"{name}@example\.com.*?mail: +(\w+-\w+-\w+)\n").group(1)
    player.call("account/join", code=code, **details)
    return player


def enter_session(archivist, number):
    """Winston drums on every session, and the other parts go round the musicians."""
    details = {"title": f"Session {number}", "date": {"year": 1960 + number % 25}}
    session = archivist.call("sessions/add", details=details)
    for seat, part in enumerate(PARTS):
        name = "winston" if seat == 0 else f"Musician {(number * 5 + seat) % MUSICIANS}"
        entry = {"name": name, "part": {"instrument": part}, "source": "session_book"}
        archivist.call("credits/add", session_id=session, entry=entry)
    return session


def claim_everything(stranger, sessions):
    """Returns how many claims were taken, of the longest kind and to every part of every session."""
    def claim_session(session):
        taken = 0
        with suppress(Refused):
            for part in EVERY_PART:
                played = {"instrument": part, "name": "é" * 40 if part == "other" else ""}
                stranger.call("claims/make", session_id=session, part=played, story="x" * 2000)
                taken += 1
        return taken

    with ThreadPoolExecutor(8) as pool:
        return sum(pool.map(claim_session, sessions))


def claim_and_withdraw(stranger, session):
    """Returns how many claims were taken, of 4,000 to one part."""
    taken = 0
    with suppress(Refused):
        while taken < 4000:
            filed = stranger.call("claims/make", session_id=session, part=BASS, story="x" * 2000)
            stranger.call("claims/withdraw", id=filed)
            taken += 1
    return taken


def check_songs(archivist, witness, crowd):
    """The form for a new session has room for 1,000 songs."""
    details = {"title": "The long night", "date": {"year": 1969}}
    session = archivist.timed("sessions/add", details=details, songs="x\n" * SONGS)
    songs = [song["id"] for song in witness.timed("sessions/sheet", id=session)["songs"]]
    entry = {"name": "winston", "part": {"instrument": "drums"}, "source": "sleeve", "songs": songs}
    archivist.timed("credits/add", session_id=session, entry=entry)

    print("After a crowd has claimed every one of 1,000 songs:")
    organ = {"instrument": "organ"}
    claims = [it.call("claims/make", session_id=session, part=organ, story="", songs=songs) for it in crowd]
    answer = {"was": None, "now": {"verdict": "confirm", "songs": songs}}
    witness.timed("statements/answer", claim_id=claims[0], change=answer)
    rows = archivist.timed("desk/list", session_id=session)
    assert [len(row["contested"]) for row in rows] == [SONGS] * CROWD
    assert len(witness.timed("statements/questions")[-1]["songs"]) == SONGS
    grounds = archivist.timed("review/of_part", session_id=session, part=organ)["grounds"]
    decision = {"other_evidence": "A tape.", "message": "Not the first.", "songs": songs[1:]}
    archivist.timed("decisions/accept", id=claims[0], seen=grounds, **decision)
    assert [len(it["songs"]) for it in witness.timed("credits/on_session", session_id=session)] == [SONGS, SONGS - 1]
    archivist.timed("songs/move", session_id=session, id=songs[0], before=None)
    assert len(archivist.timed("review/of_part", session_id=session, part=organ)["cases"]) == CROWD

    print("After it has claimed 50 songs of another session, one at a time:")
    session = archivist.call("sessions/add", details=details, songs="A song of some length\n" * 50)
    songs = [song["id"] for song in witness.call("sessions/sheet", id=session)["songs"]]
    with ThreadPoolExecutor(8) as pool:
        for song in songs:
            claim = {"session_id": session, "part": BASS, "story": "x" * 2000, "songs": [song]}
            list(pool.map(lambda stranger: stranger.call("claims/make", **claim), crowd))
    rows = archivist.timed("desk/list", session_id=session)
    assert len(rows) == CROWD * 50 and all(row["contested"] == row["songs"] for row in rows)
    assert len(archivist.timed("review/of_part", session_id=session, part=BASS)["cases"]) == len(rows)


def check():
    wait_for_log("listening")
    archivist, winston, delroy = Client(), join("winston"), join("delroy")
    mal, moe = join("mal"), join("moe")
    with ThreadPoolExecutor(4) as pool:
        crowd = list(pool.map(lambda number: join(f"crowd{number:03}", WORDIEST), range(CROWD)))
    archivist.call("account/sign_in", email="archivist@example.com", password="a-password")
    with ThreadPoolExecutor(8) as pool:
        sessions = list(pool.map(lambda n: enter_session(archivist, n), range(SESSIONS)))

    account = next(it["id"] for it in archivist.call("people/list") if it["name"] == "winston")
    unmatched = {"name": "winston", "account_id": None}
    archivist.call("musicians/set_match", seen=unmatched, account_id=account)
    for session in sessions[:CLAIMS]:
        delroy.call("claims/make", session_id=session, part=BASS, story="I was there.")

    assert delroy.timed("sessions/list", query={"search": "winston 1968"})["total"] >= SESSIONS // 25
    assert len(delroy.timed("claims/mine")) == CLAIMS
    assert len(winston.timed("statements/questions")) == CLAIMS
    assert len(winston.timed("credits/mine")) == SESSIONS
    assert len(archivist.timed("desk/list")) == CLAIMS
    assert len(archivist.timed("musicians/list")) == MUSICIANS + 1
    assert archivist.timed("musicians/suggest", typed="wins") == ["winston"]

    print("After two strangers have made all the claims that they can:")
    waiting = CLAIMS + claim_everything(mal, sessions)
    assert len(winston.timed("statements/questions")) == waiting
    withdrawn = claim_and_withdraw(moe, sessions[-1])
    assert len(archivist.timed("desk/list")) == waiting + withdrawn
    assert (waiting - CLAIMS, withdrawn) == (1000, 50)

    # A decision makes room for one more claim.
    review = archivist.call("review/of_part", session_id=sessions[0], part={"instrument": "banjo"})
    filed = review["cases"][0]["id"]
    archivist.call("decisions/decline", id=filed, seen=review["grounds"], message="No.")
    assert claim_everything(mal, sessions[-2:]) == 1

    print("After a crowd of accounts has done the same to one part:")
    session = sessions[-3]
    with ThreadPoolExecutor(8) as pool:
        withdrawn = sum(pool.map(lambda stranger: claim_and_withdraw(stranger, session), crowd))
    filed = delroy.timed("claims/make", session_id=session, part=BASS, story="It was me.")
    assert len(archivist.timed("desk/list", session_id=session)) == withdrawn + 1 == CROWD * 50 + 1
    assert winston.timed("statements/questions")[-1]["claim_id"] == filed
    grounds = archivist.timed("review/of_part", session_id=session, part=BASS)["grounds"]
    vouchers = [f"Old “Joe” Number {number}" for number in range(10)]
    evidence = {"other_evidence": "They all rang.", "on_word_of": vouchers}
    archivist.timed("decisions/accept", id=filed, seen=grounds, **evidence)

    print("Once each of those claims is weighed against ten unmatched names:")
    assert len(archivist.timed("desk/list", session_id=session)) == withdrawn + 1
    assert len(archivist.timed("review/of_part", session_id=session, part=BASS)["cases"]) == withdrawn + 1
    assert len(archivist.timed("musicians/list")) == MUSICIANS + 1 + len(vouchers)

    check_songs(archivist, winston, crowd)


settings = {"SMTP": "log", "ADMIN_EMAIL": "archivist@example.com", "ADMIN_PASSWORD": "a-password"}
with open("server.log", "w") as log:
    server = subprocess.Popen([os.environ["PROGRAM"]], env=os.environ | settings, stdout=log, stderr=log)
    try:
        check()
    finally:
        server.terminate()
        server.wait()
