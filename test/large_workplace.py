#!/usr/bin/env python3
"""Runs a busy summer at a large workplace, and then some long leave, through the built server.
Then people fall ill for up to a year, and what was refused is decided again.

Each acceptance is compared with a separate matching that's written here, and so is each day back
in the calendar with a plain walk. The managers' screens have to answer while every request is
waiting. None may take over twice as long as previewing each request once, a limit that suits any
machine and grows only as fast as the book does.
"""
import collections, datetime, http.cookiejar, json, os, random, re, subprocess, time
import urllib.error, urllib.request

PEOPLE, POSTS, REQUESTS_EACH = 150, 75, 4  # Each person asks for one long leave as well.
ILL = 40
URL, PASSWORD = os.environ["URL"], "a-long-password"
SCREENS = [
    "review/queue", "review/waiting_count", "review/broken_dates", "review/in_year",
    "calendar/month", "staffing/overview", "people/list", "review/absences_in_year",
]


class Client:
    def __init__(self):
        self.opener = urllib.request.build_opener(
            urllib.request.ProxyHandler({}),
            urllib.request.HTTPCookieProcessor(http.cookiejar.CookieJar()),
        )

    def call(self, export, **arguments):
        headers = {"content-type": "application/json", "origin": URL}
        body = json.dumps(arguments, default=str).encode()
        request = urllib.request.Request(f"{URL}/_calls/{export}", body, headers)
        return json.loads(self.opener.open(request, timeout=30).read() or "null")


def wait_for_log(pattern):
    for _ in range(3000):
        with open("server.log") as log:
            whole_lines = log.read().rpartition("\n")[0]  # The last line may be half written.
        if found := re.search(pattern, whole_lines, re.S):
            return found
        time.sleep(0.01)
    raise SystemExit(f"the server never logged {pattern}")


def sign_in(name):
    client = Client()
    client.call("account/sign_in", email=f"{name}@example.com", password=PASSWORD)
    return client


def hire(manager, name):
    manager.call("people/invite", name=name, email=f"{name}@example.com", role="employee")
    code = wait_for_log(rf"{name}@example\.com.*?/reset#([\w.%-]+)")[1]
    Client().call("reset/set_password", code=code, password=PASSWORD)
    return sign_in(name)


def add_posts(manager, ticked):
    for number in range(POSTS):
        manager.call("posts/add", details={"name": f"Post {number}"})
    overview = manager.call("staffing/overview")
    ids = {person["name"]: person["id"] for person in overview["people"]}
    for post, names in zip(overview["posts"], ticked):
        for name in names:
            tick = {"person_id": ids[name], "post_id": post["id"]}
            manager.call("posts/set_tick", tick=tick, is_ticked=True)


def ask_for_summer(client):
    for number in range(REQUESTS_EACH):
        first = datetime.date.today() + datetime.timedelta(7 + 28 * number + random.randrange(14))
        days = {"first": first, "last": first + datetime.timedelta(random.randrange(2, 14))}
        client.call("leave/ask", asking={"days": days, "reason": "A holiday"})


def ask_for_long_leave(client):
    first = datetime.date.today() + datetime.timedelta(random.randrange(130, 720))
    days = {"first": first, "last": first + datetime.timedelta(random.choice([60, 180, 365]))}
    client.call("leave/ask", asking={"days": days, "reason": "A sabbatical"})


def most_filled(ticked, away):
    post_of = {}

    def fill(post, tried):
        for name in ticked[post]:
            if name not in tried:
                tried.add(name)
                if name not in post_of or fill(post_of[name], tried):
                    post_of[name] = post
                    return True
        return False

    return sum(fill(post, set(away)) for post in range(POSTS))


def weekdays_in(days):
    first, last = (datetime.date.fromisoformat(days[end]) for end in ("first", "last"))
    dates = (first + datetime.timedelta(n) for n in range((last - first).days + 1))
    return [date for date in dates if date.weekday() < 5]


def refusal_of(manager, request):
    try:
        return manager.call("leave/accept", seen=request["version"])
    except urllib.error.HTTPError as refusal:
        return re.search("wouldn't be covered|another post unfilled", refusal.read().decode())[0]


def right_refusal(ticked, away, request):
    name = request["name"]
    for day in weekdays_in(request["days"]):
        others = away[day] - {name}
        without = most_filled(ticked, others | {name})
        if without < POSTS and without < (with_them := most_filled(ticked, others)):
            return "wouldn't be covered" if with_them == POSTS else "another post unfilled"


def decide_everything(manager, ticked, away):
    refusals = []
    for queued in manager.call("review/queue"):
        request = queued["summary"]
        refusals.append(right_refusal(ticked, away, request))
        assert refusal_of(manager, request) == refusals[-1], request
        if refusals[-1] is None:
            for day in weekdays_in(request["days"]):
                away[day].add(request["name"])
    print(collections.Counter(refusals))
    return refusals


# It starts tomorrow, so that the test doesn't depend on which side of midnight it's on.
def fall_ill(client, name, away):
    first = datetime.datetime.now(datetime.timezone.utc).date() + datetime.timedelta(1)
    days = {"first": str(first), "last": str(first + datetime.timedelta(random.choice([60, 365])))}
    client.call("absence_steps/report", days=days, reason="A long illness")
    for day in weekdays_in(days):
        away[day].add(name)


def right_day_back(name, date, away):
    date += datetime.timedelta(1)
    while date.weekday() >= 5 or name in away.get(date, ()):
        date += datetime.timedelta(1)
    return str(date)


def check_days_back(client, away):
    for chosen in sorted({f"{date:%Y-%m}" for date in away}):
        month = client.call("calendar/month", chosen=chosen)
        for day in month["days"]:
            date = datetime.date.fromisoformat(day["date"])
            has_passed = day["date"] < month["today"]
            assert {entry["name"]: entry.get("back_on") for entry in day["away"]} == {
                name: None if has_passed else right_day_back(name, date, away)
                for name in away.get(date, ())
            }, date


def seconds_for(client, export, **arguments):
    start = time.monotonic()
    client.call(export, **arguments)
    return time.monotonic() - start


def seconds_to_preview_everything(clients):
    return sum(
        seconds_for(client, "requests/preview", days=request["days"], id=request["version"]["id"])
        for client in clients
        for request in client.call("requests/mine")
    )


def time_screens(manager, budget):
    for export in SCREENS:
        seconds = min(seconds_for(manager, export) for _ in range(3))
        print(f"{export}: {1000 * seconds:.0f} ms, of {1000 * budget:.0f}")
        assert seconds < budget, f"{export} took {seconds:.1f} s, of {budget:.1f}"


def run_summer():
    random.seed(1)
    manager = sign_in("manager")
    names = [f"person{number}" for number in range(PEOPLE)]
    clients = [hire(manager, name) for name in names]
    for client in clients:
        ask_for_summer(client)
        ask_for_long_leave(client)
    ticked = [random.sample(names, 4) for _ in range(POSTS)]
    add_posts(manager, ticked)
    budget = 2 * seconds_to_preview_everything(clients)
    time_screens(manager, budget)
    away = collections.defaultdict(set)
    refusals = decide_everything(manager, ticked, away)
    assert len(refusals) == PEOPLE * (REQUESTS_EACH + 1)
    assert set(refusals) == {None, "wouldn't be covered"}
    assert manager.call("review/broken_dates") == []
    time_screens(manager, budget)

    for client, name in random.sample(list(zip(clients, names)), ILL):
        fall_ill(client, name, away)
    short = [str(day) for day in sorted(away) if most_filled(ticked, away[day]) < POSTS]
    assert short and manager.call("review/broken_dates") == short
    time_screens(manager, budget)
    assert "another post unfilled" in decide_everything(manager, ticked, away)
    check_days_back(clients[0], away)


settings = dict(os.environ, ADMIN_EMAIL="manager@example.com", ADMIN_PASSWORD=PASSWORD, SMTP="log")
with open("server.log", "w") as server_log:
    server = subprocess.Popen([os.environ["PROGRAM"]], env=settings, stderr=server_log)
    try:
        wait_for_log("listening")
        run_summer()
    finally:
        server.terminate()
        server.wait()
