#!/usr/bin/env python3
"""Fills the built server with a large study, and checks its ranking and rounds against a model."""
import http.client
import itertools
import json
import os
import random
import re
import subprocess
import tempfile
import time
import uuid
from concurrent.futures import ThreadPoolExecutor
from datetime import date, datetime, timedelta

VOLUNTEERS = int(os.environ.get("VOLUNTEERS", 300))
EXPRESSIONS = 30
SLOTS = 50
PASSWORD = "a-long-test-password"


class Client:
    def __init__(self, number):
        # Sign-ups are limited by address, so each person calls from a loopback address of their own.
        self.address = f"127.1.{number // 250}.{number % 250 + 1}"
        self.cookie = ""

    def call(self, export, **arguments):
        server = http.client.HTTPConnection(
            "127.0.0.1", int(os.environ["PORT"]), timeout=60, source_address=(self.address, 0)
        )
        headers = {
            "content-type": "application/json",
            "cookie": self.cookie,
            "idempotency-key": str(uuid.uuid4()),
        }
        server.request("POST", f"/_calls/{export}", json.dumps(arguments), headers)
        reply = server.getresponse()
        body = reply.read()
        server.close()
        assert reply.status < 300, (export, reply.status, body)
        if cookies := reply.headers.get_all("set-cookie"):
            self.cookie = "; ".join(cookie.split(";")[0] for cookie in cookies)
        return json.loads(body) if body else None


def wait_for_log(pattern):
    for _ in range(1200):
        with open("server.log") as log:
            if found := re.search(pattern, log.read(), re.DOTALL):
                return found
        time.sleep(0.05)
    raise TimeoutError(pattern)


def list_expressions(admin):
    for number in range(EXPRESSIONS):
        meanings = [{"id": id, "text": f"meaning {id}"} for id in (1, 2, 3)]
        wording = {"phrase": f"slang {number}", "example": "", "meanings": meanings}
        admin.call("expressions/add", wording=wording)


def volunteer(number):
    """Has someone join and answer. Returns their name and choices, with 0 for "I don't use it"."""
    client, name = Client(number), f"v{number:04}"
    account = {"name": name, "email": f"{name}@example.com", "password": PASSWORD}
    client.call("account/join", **account)
    code = wait_for_log(rf'to "{name}@example.com".*?mail:   (\w+-\w+-\w+)')[1]
    client.call("account/join", **account, code=code)
    client.call("volunteering/enroll", is_adult=True)

    choices = random.Random(number).choices(range(4), k=EXPRESSIONS)
    for question, choice in zip(client.call("answers/questions"), choices):
        answer = {"means": choice} if choice else "not_used"
        client.call("answers/give", id=question["id"], seen=question["wording"], answer=answer)
    return name, choices


def expected_ranking(people):
    pairs = [
        (first, second, sum(0 not in (a, b) and a != b for a, b in zip(ours, theirs)))
        for (first, ours), (second, theirs) in itertools.combinations(people, 2)
    ]
    return sorted((pair for pair in pairs if pair[2] > 0), key=lambda pair: -pair[2])


def check_ranking(admin, search, expected):
    start = time.monotonic()
    page = admin.call("pairs/ranking", query={"search": search})["page"]
    print(f"{page['total']} pairs for {search!r} in {time.monotonic() - start:.3f} s")
    shown = [(row["first"]["name"], row["second"]["name"], row["differences"]) for row in page["rows"]]
    assert (page["total"], shown) == (len(expected), expected[:25])


def expected_round(ranking, is_free):
    chosen, taken = [None] * SLOTS, set()
    for pair in ranking:
        if taken.isdisjoint(pair[:2]):
            empty = (slot for slot in range(SLOTS) if chosen[slot] is None and is_free(pair, slot))
            if (slot := next(empty, None)) is not None:
                chosen[slot] = pair
                taken.update(pair[:2])
    return chosen


def timed(admin, export, **arguments):
    start = time.monotonic()
    reply = admin.call(export, **arguments)
    print(f"{export} in {time.monotonic() - start:.3f} s")
    return reply


def slot_times(days_ahead):
    first = datetime.fromisoformat(f"{date.today() + timedelta(days_ahead)}T00:00")
    return [f"{(first + timedelta(minutes=20 * slot)).isoformat()}Z" for slot in range(SLOTS)]


def moment(text):
    return datetime.fromisoformat(text.removesuffix("Z"))


def bookings_in(slots):
    pairs = [(slot["start"], slot["use"]["proposed"]) for slot in slots if "proposed" in slot["use"]]
    return [
        {"start": start, "first_id": pair["first"]["id"], "second_id": pair["second"]["id"]}
        for start, pair in pairs
    ]


def check_round(admin, times, settings, expected):
    """Proposes a round, sends it, and reads it back. Returns its id."""
    target = {"new": {"place": "Room 4", "minutes": 20, "slots": times[::-1]}}
    slots = timed(admin, "planning/propose", target=target, settings=settings)
    pairs = [None if slot["use"] == "empty" else slot["use"]["proposed"] for slot in slots]
    shown = [p and (p["first"]["name"], p["second"]["name"], p["differences"]) for p in pairs]
    assert shown == expected

    id = timed(admin, "sending/send", target=target, settings=settings, bookings=bookings_in(slots))
    saved = timed(admin, "rounds/one", id=id)["slots"]
    names = [[(it["first"]["name"], it["second"]["name"]) for it in slot["interviews"]] for slot in saved]
    assert names == [[pair[:2]] if pair else [] for pair in expected]
    return id


def check_delay(admin, round_id, times):
    """Delays the first of a full round by the most that's allowed, which moves them all."""
    ids = [slot["interviews"][0]["id"] for slot in admin.call("rounds/one", id=round_id)["slots"]]
    moves = [it["move"] for it in timed(admin, "delays/list_moves", id=ids[0], delay=240)]
    expected = [(moment(start), moment(start) + timedelta(minutes=240)) for start in times]
    assert [(moment(move["from"]), moment(move["to"])) for move in moves] == expected

    timed(admin, "delays/push_back", id=ids[0], delay=240, seen=moves)
    slots = admin.call("rounds/one", id=round_id)["slots"]
    starts = [(slot["start"], slot["interviews"][0]["plan"]["starts_at"]) for slot in slots]
    assert [(moment(slot), moment(start)) for slot, start in starts] == expected


def check_filling(admin, round_id):
    """Cancels the second half of the delayed round, whose first half now overlaps 12 more slots."""
    for slot in admin.call("rounds/one", id=round_id)["slots"][25:]:
        admin.call("interviews/cancel", id=slot["interviews"][0]["id"], seen="invited")
    asked = {"target": {"saved": round_id}, "settings": {"first_timers_only": False}}
    slots = timed(admin, "planning/propose", **asked)
    assert [slot["use"] for slot in slots[:37]] == ["filled"] * 25 + ["in_use"] * 12

    timed(admin, "sending/send", **asked, bookings=bookings_in(slots))
    filled = [slot["is_filled"] for slot in admin.call("rounds/one", id=round_id)["slots"]]
    assert filled == [True] * 25 + [False] * 12 + [True] * 13


def check_rounds(admin, ranking):
    first_round = expected_round(ranking, lambda pair, slot: True)
    times = slot_times(2)
    delayed_id = check_round(admin, times, {}, first_round)
    check_delay(admin, delayed_id, times)

    # Everyone is then busy in the next round's first slot, so its walk goes to the end of the ranking.
    ids = {person["name"]: person["id"] for person in admin.call("people/list")}
    times, invited, busy = slot_times(4), set(first_round), set()
    for pair in reversed(ranking):
        if busy.isdisjoint(pair[:2]) and pair not in invited:
            plan = {"starts_at": times[0], "place": "The hall", "minutes": 20}
            admin.call("interviews/invite", first_id=ids[pair[0]], second_id=ids[pair[1]], plan=plan)
            invited.add(pair)
            busy.update(pair[:2])
    assert len(busy) == VOLUNTEERS
    second_round = expected_round(ranking, lambda pair, slot: slot > 0 and pair not in invited)
    check_round(admin, times, {"first_timers_only": False}, second_round)
    assert [it["filled"] for it in timed(admin, "rounds/list")] == [SLOTS - 1, SLOTS]
    check_filling(admin, delayed_id)


def main():
    wait_for_log(r"ready \d+")
    admin = Client(0)
    admin.call("account/sign_in", email="admin@example.com", password=PASSWORD)
    list_expressions(admin)
    with ThreadPoolExecutor(8) as pool:
        ranking = expected_ranking(list(pool.map(volunteer, range(1, VOLUNTEERS + 1))))
    check_ranking(admin, "", ranking)
    check_ranking(admin, "v0042", [pair for pair in ranking if "v0042" in pair])
    check_rounds(admin, ranking)


settings = {"SMTP": "log", "ADMIN_EMAIL": "admin@example.com", "ADMIN_PASSWORD": PASSWORD}
with tempfile.TemporaryDirectory() as folder:
    program = os.path.abspath(os.environ["PROGRAM"])
    os.chdir(folder)
    with open("server.log", "w") as log:
        process = subprocess.Popen([program], env=os.environ | settings, stdout=log, stderr=log)
    try:
        main()
    finally:
        process.terminate()
        process.wait()
