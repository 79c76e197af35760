#!/usr/bin/env python3
"""Plans and approves the largest roll that's allowed, for 20 buyers with 12 grades each, on the
built server, and then again with 50 orders. It checks the plans with arithmetic of its own, that
they outlast a kill, and that a roll of 300 m with 50 orders is planned within 3 seconds."""
import http.client
import json
import os
import random
import subprocess
import time
from collections import Counter
from decimal import Decimal

PORT = int(os.environ["PORT"])
ADMIN = {"email": "admin@example.com", "password": "a-long-password"}
LENGTH = Decimal("999.99")
headers = {"Content-Type": "application/json", "Origin": f"http://127.0.0.1:{PORT}"}


def request(method, path, body=None):
    connection = http.client.HTTPConnection("127.0.0.1", PORT, timeout=40)
    connection.request(method, path, body, headers)
    reply = connection.getresponse()
    if cookie := reply.getheader("Set-Cookie"):
        headers["Cookie"] = cookie.split(";")[0]
    return reply.status, reply.read()


def call(name, expected=200, **arguments):
    status, body = request("POST", f"/_calls/{name}", json.dumps(arguments, default=float))
    assert status == expected, (name, status, body)
    return json.loads(body or "null", parse_float=Decimal)


def start():
    settings = {"ADMIN_EMAIL": ADMIN["email"], "ADMIN_PASSWORD": ADMIN["password"]}
    server = subprocess.Popen([os.environ["PROGRAM"]], env=os.environ | settings)
    for _ in range(200):
        try:
            request("GET", "/healthz")
            return server
        except OSError:
            time.sleep(0.1)
    server.kill()
    raise SystemExit("the server didn't start")


def add_buyers():
    grades = {}
    for buyer in range(20):
        rows = []
        for number in range(12):
            limit = random.randint(0, 300)
            rows.append({
                "id": number,
                "name": f"Grade {number}",
                "min_length": random.randint(1, 30),
                "max_points_per_meter": limit / 100,
                "price": (40_000 - 100 * limit + random.randint(0, 999)) / 100,
            })
            grades[f"Buyer {buyer}", f"Grade {number}"] = rows[-1]
        call("buyers/add", terms={"name": f"Buyer {buyer}", "grades": rows})
    return grades


def add_orders(fabric, roll_length):
    """Ten of them want a little less than the roll, which is the slowest to plan, and pay more."""
    buyers = call("buyers/list")
    for number in range(50):
        is_nearly_full = number % 5 == 0
        call("orders/add", terms={
            "number": f"{fabric} {number}",
            "buyer_id": random.choice(buyers)["id"],
            "grade_id": random.randrange(12),
            "fabric": fabric,
            "price": random.randint(400, 450) if is_nearly_full else random.randint(100, 400),
            "wanted": roll_length - random.randint(1, 50) if is_nearly_full else 1_000_000,
        })


def add_clean_roll(fabric, length):
    roll_id = call("rolls/add", tag={"number": fabric, "fabric": fabric, "length": length})
    call("rolls/finish", seen=call("rolls/one", id=roll_id)["version"])
    return roll_id


def add_largest_roll():
    roll_id = call("rolls/add", tag={"number": "R-1", "fabric": "Poplin", "length": LENGTH})
    for _ in range(1_000):
        at = random.randint(0, 99_800)
        finding = {
            "start": at / 100,
            "end": (at + random.randint(1, 150)) / 100,
            "points": random.randint(1, 4),
            "kind": "stain",
            "note": "ş" * 200,
        }
        call("defects/add", roll_id=roll_id, finding=finding)
    refusal = call("defects/add", expected=400, roll_id=roll_id, finding=finding)
    assert refusal["message"] == "A roll can have at most 1,000 defects.", refusal
    call("rolls/finish", seen=call("rolls/one", id=roll_id)["version"])
    return roll_id


def check(plan, grades):
    at = 0
    for part in plan["parts"]:
        assert part["from"] == at and at % 1 == 0, part
        at = part["to"]
        if sale := part.get("sale"):
            grade, length = grades[sale["buyer"], sale["grade"]], part["to"] - part["from"]
            points = sum(
                defect["points"]
                for defect in plan["cloth"]["defects"]
                if defect["start"] < part["to"] and defect["end"] > part["from"]
            )
            assert length >= grade["min_length"], part
            assert points <= Decimal(str(grade["max_points_per_meter"])) * length, part
    assert at == plan["cloth"]["length"]
    assert plan["worth"] >= max(bid["worth"] for bid in plan["bids"]) > 0


def approve_new_plan(roll_id, grades, name):
    """Returns the plan, and how long it took to make."""
    seen = (call("plans/of_roll", roll_id=roll_id) or {}).get("token", {"roll_id": roll_id, "token": ""})
    began = time.monotonic()
    call("plans/make", seen=seen, only_buyer_id=None)
    took = time.monotonic() - began
    print(f"{name}: planned in {took:.2f} s")
    plan = call("plans/of_roll", roll_id=roll_id)
    check(plan, grades)
    call("approvals/approve", seen=plan["token"])
    return plan, took


def check_orders(plans):
    given = Counter()
    for plan in plans:
        for part in plan["parts"]:
            if number := (part.get("sale") or {}).get("order"):
                given[number] += part["to"] - part["from"]
    orders = call("orders/list", query={"page_size": 100})["rows"]
    assert len(orders) == 100 and given
    for order in orders:
        assert order["filled"] == given[order["terms"]["number"]] <= order["terms"]["wanted"], order


random.seed(1)
server = start()
try:
    call("account/sign_in", **ADMIN)
    grades, roll_id = add_buyers(), add_largest_roll()
    free, _ = approve_new_plan(roll_id, grades, "the largest roll")
    call("approvals/withdraw", seen=free["token"])
    add_orders("Poplin", LENGTH)
    plan, _ = approve_new_plan(roll_id, grades, "the largest roll, with 50 orders")
    assert plan["worth"] > free["worth"]

    add_orders("Denim", 300)
    denim, took = approve_new_plan(add_clean_roll("Denim", 300), grades, "300 m, with 50 orders")
    assert took < 3

    server.kill()
    server.wait()
    server = start()
    saved = call("plans/of_roll", roll_id=roll_id)
    assert saved["parts"] == plan["parts"] and saved["approved"]["name"] == "Admin"
    check_orders([plan, denim])
finally:
    server.kill()
