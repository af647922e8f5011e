#!/usr/bin/env python3
# Fills the built server with the largest workarounds that it accepts, until their list is more than
# one request may hold. The frame, People and a workaround's own screen mustn't depend on that list,
# or nobody could disable whoever did it, or delete their records.
import http.client
import json
import os
import subprocess
import time

WORKAROUNDS, BUGS, CHANGES = 3000, 50, 20
EMAIL, PASSWORD = "admin@example.com", "a-long-password"
WIDE = "\U0001F600"  # Limits count characters, and this takes four bytes.

connection = http.client.HTTPConnection("127.0.0.1", int(os.environ["PORT"]), timeout=60)
headers = {"content-type": "application/json", "origin": os.environ["URL"]}


def call(path, **arguments):
    connection.request("POST", f"/_calls/{path}", json.dumps(arguments), headers)
    reply = connection.getresponse()
    body = reply.read()
    assert reply.status == 200, f"{path} got {reply.status}: {body[:200]}"
    if cookie := reply.getheader("set-cookie"):
        headers["cookie"] = cookie.split(";")[0]
    return json.loads(body)


def sign_in():
    for _ in range(300):
        try:
            return call("account/sign_in", email=EMAIL, password=PASSWORD)
        except ConnectionRefusedError:
            connection.close()
            time.sleep(0.1)
    raise TimeoutError("the server didn't start")


def use_version(to):
    call("libraries/set_versions", moves=[{"library": call("libraries/get", id=1), "to": to}])


def longest(version):
    return f"{version}.123456789.123456789.".ljust(40, "1")


def bug(number, fixed_in):
    link = f"https://bugs.example/{number}/".ljust(500, "a")
    ended = [{"version": longest(f"0.{line}.1"), "end": longest(f"0.{line}.2")} for line in range(9)]
    fixes = ended + [{"version": fixed_in}]
    return {"library": WIDE * 100, "title": f"{WIDE * 158}{number}", "link": link, "fixes": fixes}


def play():
    sign_in()
    call("libraries/add", name=WIDE * 100, in_use="2")
    bug_ids = [call("bugs/add", details=bug(number, "2")) for number in range(BUGS)]
    for _ in range(WORKAROUNDS):
        call("workarounds/add", details={"title": WIDE * 160, "location": "a", "bug_ids": bug_ids})

    call("workarounds/mark_removed", seen={"id": 1, "number": 1}, reference="")
    assert call("workarounds/count_needed_again") == 0
    assert len(call("people/list")) == 1

    # Each of these changes where every workaround stands.
    for _ in range(CHANGES // 2):
        use_version("1")
        use_version("2")
    call("bugs/update", id=bug_ids[0], change={"was": bug(0, "2"), "now": bug(0, "3")})
    assert call("workarounds/count_needed_again") == 1
    assert len(call("history/page")["entries"][0]["change"]["consequences"]) == WORKAROUNDS

    # What a workaround's own screen is sent doesn't grow with the number of others.
    entries = call("history/of_workaround", id=2)
    affected = [it["id"] for entry in entries for it in entry["change"]["consequences"]]
    assert affected == [2] * (CHANGES + 1), f"its history has {len(affected)} consequences"
    assert len(call("bugs/list")) == BUGS
    call("workarounds/delete", seen=call("workarounds/get", id=2)["workaround"]["revision"])

    # One merge moves and frees all the rest, once the removed one has been put back.
    assert "W-1" in call("bugs/merge_outlook", duplicate=bug_ids[0])["obstacle"]
    call("workarounds/put_back", seen={"id": 1, "number": 2})
    assert call("bugs/merge_outlook", duplicate=bug_ids[0])["moving"] == WORKAROUNDS - 1
    kept = call("bugs/add", details=bug(BUGS, "2"))
    listed = {it["id"]: it for it in call("bugs/list")}
    call("bugs/merge", seen_duplicate=listed[bug_ids[0]], seen_kept=listed[kept])
    assert len(call("history/page")["entries"][0]["change"]["consequences"]) == WORKAROUNDS - 1
    assert call("workarounds/get", id=WORKAROUNDS)["details"]["bug_ids"] == [kept] + bug_ids[1:]

    # A form that missed the merge is saved with the kept bug too.
    assert len(call("bugs/choices")["bugs"]) == BUGS
    late = call("workarounds/add", details={"title": "Late", "location": "a", "bug_ids": bug_ids})
    assert call("workarounds/get", id=late)["details"]["bug_ids"] == [kept] + bug_ids[1:]


settings = dict(os.environ, ADMIN_EMAIL=EMAIL, ADMIN_PASSWORD=PASSWORD)
with open("server.log", "w") as log:
    server = subprocess.Popen([os.environ["PROGRAM"]], env=settings, stdout=log, stderr=log)
    try:
        play()
    finally:
        server.terminate()
        server.wait()
