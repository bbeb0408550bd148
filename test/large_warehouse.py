#!/usr/bin/env python3
# Runs the built server for a warehouse that's far larger than a real one, with several clients at
# once, and checks its answers against each other. It prints how long each kind of request takes.
import collections, concurrent.futures, datetime, http.client, json, os, random, subprocess, time

ROOMS, BATCHES_PER_ROOM, ORDERS = 100, 10, 1000
TOKEN = "a token for the large warehouse"
rng = random.Random(1)


def call(method, path, body=None):
    connection = http.client.HTTPConnection("127.0.0.1", int(os.environ["PORT"]), timeout=60)
    headers = {"authorization": f"Bearer {TOKEN}", "content-type": "application/json"}
    connection.request(method, path, body and json.dumps(body), headers)
    reply = connection.getresponse()
    text = reply.read()
    connection.close()
    assert reply.status < 300, (method, path, reply.status, text)
    return json.loads(text) if text else None


def timed(label, work):
    began = time.monotonic()
    result = work()
    print(f"{label}: {time.monotonic() - began:.2f} s", flush=True)
    return result


def together(work, items):
    with concurrent.futures.ThreadPoolExecutor(8) as pool:
        return list(pool.map(work, items))


def every_item(path):
    page = call("GET", path)
    items = page["items"]
    while page.get("next"):
        page = call("GET", f"{path}?after={page['next']}")
        items += page["items"]
    return items


def wait_for_server():
    for _ in range(600):
        try:
            return call("GET", "/rooms")
        except OSError:
            time.sleep(0.1)
    raise SystemExit("the server didn't start")


def load_room(number):
    room = call("POST", "/rooms", {"name": f"Room {number}", "capacity": 24})["id"]
    lot = {"reference": f"Lot {number}", "pallets": 200, "boxes_per_pallet": 48, "green_days": 60}
    lot = call("POST", "/lots", lot)["id"]
    for _ in range(BATCHES_PER_ROOM):
        call("POST", f"/rooms/{room}/load", {"lot_id": lot, "pallets": 2})
    return room, {"days": 4 + number % 5, "target_color": 2 + number % 4}


def start_rooms(loaded):
    together(lambda each: call("POST", f"/rooms/{each[0]}/start", each[1]), loaded)


def random_order(today):
    low = rng.randint(2, 7)
    return {
        "customer": "Corner Market",
        "delivery_on": str(today + datetime.timedelta(rng.randint(2, 59))),
        "boxes": rng.randint(1, 1200),
        "min_color": low,
        "max_color": rng.randint(low, 7),
    }


def check_assignments():
    orders, batches = every_item("/orders"), every_item("/batches")
    assert len(orders) == ORDERS and len(batches) == ROOMS * BATCHES_PER_ROOM
    taken = collections.Counter()
    for order in orders:
        assert 0 <= order["short"] == order["boxes"] - sum(line["boxes"] for line in order["fruit"])
        for line in order["fruit"]:
            assert order["min_color"] <= int(line["color"]) <= order["max_color"]
            taken[line["batch_id"]] += line["boxes"]
    assert taken
    for batch in batches:
        assert taken[batch["id"]] == batch["assigned"] <= batch["boxes_left"]


# With 30 rooms the search for changes is complete, and has two seconds for 14 days.
def check_plan_in_time():
    began = time.monotonic()
    plan = timed("a plan for 30 rooms and 14 days", lambda: call("GET", "/plan"))
    assert time.monotonic() - began <= 2
    rooms = [change["room_id"] for change in plan["pace_changes"]]
    assert rooms and rooms == sorted(set(rooms))


# Each loaded room has 20 pallets waiting, which have to go in its earliest run and in no other.
def check_plan_for_loaded_rooms(loaded, days):
    plan = timed(f"a plan for {days} days with {len(loaded)} rooms loaded", lambda: call("GET", f"/plan?days={days}"))
    waiting = {room: 20 for room, _ in loaded}
    for proposal in plan["proposals"]:
        pallets = waiting.pop(proposal["room_id"], 0) + sum(load["pallets"] for load in proposal["loads"])
        assert pallets <= 24 and proposal["boxes"] == pallets * 48 and proposal["order_ids"]
    assert len(waiting) < len(loaded)


def check_plan():
    plan = timed("a plan for 60 days", lambda: call("GET", "/plan?days=60"))
    filled = sum(gap["short"] - gap["short_after_plan"] for gap in plan["gaps"])
    print(f"{len(plan['pace_changes'])} changes and {len(plan['proposals'])} proposals fill {filled} boxes")
    assert filled > 0
    for change in plan["pace_changes"]:
        call("POST", f"/rooms/{change.pop('room_id')}/pace", change)
    free_on = {room["id"]: room["ends_on"] for room in every_item("/rooms")}
    for proposal in plan["proposals"]:
        assert proposal["start_on"] >= free_on[proposal["room_id"]]
        assert sum(load["pallets"] for load in proposal["loads"]) <= 24
        free_on[proposal["room_id"]] = proposal["ready_on"]


def check_largest_start_taken_back():
    room = call("POST", "/rooms", {"name": "Largest", "capacity": 1000})["id"]
    lot = call("POST", "/lots", {"reference": "Largest", "pallets": 1000, "boxes_per_pallet": 1000})
    before = every_item("/lots"), every_item("/batches")
    for _ in range(1000):
        call("POST", f"/rooms/{room}/load", {"lot_id": lot["id"], "pallets": 1})
    call("POST", f"/rooms/{room}/start", {"days": 8, "target_color": 2})
    timed("changing 1,000 batches", lambda: call("POST", f"/rooms/{room}/pace", {"pace": 1, "days": 4}))
    timed("taking back a start of 1,000 batches", lambda: call("POST", f"/rooms/{room}/unload"))
    assert (every_item("/lots"), every_item("/batches")) == before


def run():
    wait_for_server()
    loaded = timed("loading 30 rooms", lambda: together(load_room, range(30)))
    today = datetime.date.fromisoformat(call("GET", "/projection")["days"][0]["date"])
    orders = [random_order(today) for _ in range(ORDERS)]
    timed("entering the orders", lambda: together(lambda o: call("POST", "/orders", o), orders))
    start_rooms(loaded[:15])
    began = time.monotonic()
    check_plan_for_loaded_rooms(loaded[15:], days=14)
    assert time.monotonic() - began <= 2
    start_rooms(loaded[15:])
    timed("40 color checks", lambda: together(
        lambda batch: call("POST", f"/batches/{batch}/checks", {"color": 2.5}),
        [batch["id"] for batch in call("GET", "/batches?limit=40")["items"]]))
    check_plan_in_time()
    loaded = timed("loading the other rooms", lambda: together(load_room, range(30, ROOMS)))
    check_plan_for_loaded_rooms(loaded, days=60)
    start_rooms(loaded)
    timed("one order", lambda: call("GET", "/orders?limit=1"))
    projection = timed("a projection for 60 days", lambda: call("GET", "/projection?days=60"))
    assert sum(projection["days"][0]["boxes"].values()) == ROOMS * 200 * 48
    check_assignments()
    check_plan()
    check_largest_start_taken_back()


# The zone is one where it's about noon, so that the date doesn't change during the run.
hours_behind = datetime.datetime.now(datetime.timezone.utc).hour - 12
settings = {"ADMIN_TOKEN": TOKEN, "TIME_ZONE": f"Etc/GMT{hours_behind:+d}"}
server = subprocess.Popen([os.environ["PROGRAM"]], env={**os.environ, **settings})
try:
    run()
finally:
    server.terminate()
    server.wait()
