#!/usr/bin/env python3
"""Runs a busy summer at a large workplace, and then some long leave, through the built server.

Each acceptance is compared with a separate matching that's written here, and the managers' screens
have to answer while every request is waiting. None may take over twice as long as previewing each
request once, a limit that suits any machine and grows only as fast as the book does.
"""
import datetime, http.cookiejar, json, os, random, re, subprocess, time
import urllib.error, urllib.request

PEOPLE, POSTS, REQUESTS_EACH = 150, 75, 4  # Each person asks for one long leave as well.
URL, PASSWORD = os.environ["URL"], "a-long-password"
SCREENS = [
    "review/queue", "review/waiting_count", "review/broken_dates", "review/in_year",
    "calendar/month", "staffing/overview", "people/list",
]


class Client:
    def __init__(self):
        self.opener = urllib.request.build_opener(
            urllib.request.ProxyHandler({}),
            urllib.request.HTTPCookieProcessor(http.cookiejar.CookieJar()),
        )

    def call(self, export, **arguments):
        headers = {"content-type": "application/json", "origin": URL}
        body = json.dumps(arguments, default=str).encode()
        request = urllib.request.Request(f"{URL}/_calls/{export}", body, headers)
        return json.loads(self.opener.open(request, timeout=30).read() or "null")


def wait_for_log(pattern):
    for _ in range(3000):
        with open("server.log") as log:
            whole_lines = log.read().rpartition("\n")[0]  # The last line may be half written.
        if found := re.search(pattern, whole_lines, re.S):
            return found
        time.sleep(0.01)
    raise SystemExit(f"the server never logged {pattern}")


def sign_in(name):
    client = Client()
    client.call("account/sign_in", email=f"{name}@example.com", password=PASSWORD)
    return client


def hire(manager, name):
    manager.call("people/invite", name=name, email=f"{name}@example.com", role="employee")
    code = wait_for_log(rf"{name}@example\.com.*?/reset#([\w.%-]+)")[1]
    Client().call("reset/set_password", code=code, password=PASSWORD)
    return sign_in(name)


def add_posts(manager, ticked):
    for number in range(POSTS):
        manager.call("posts/add", details={"name": f"Post {number}"})
    overview = manager.call("staffing/overview")
    ids = {person["name"]: person["id"] for person in overview["people"]}
    for post, names in zip(overview["posts"], ticked):
        for name in names:
            tick = {"person_id": ids[name], "post_id": post["id"]}
            manager.call("posts/set_tick", tick=tick, is_ticked=True)


def ask_for_summer(client):
    for number in range(REQUESTS_EACH):
        first = datetime.date.today() + datetime.timedelta(7 + 28 * number + random.randrange(14))
        days = {"first": first, "last": first + datetime.timedelta(random.randrange(2, 14))}
        client.call("leave/ask", asking={"days": days, "reason": "A holiday"})


def ask_for_long_leave(client):
    first = datetime.date.today() + datetime.timedelta(random.randrange(130, 720))
    days = {"first": first, "last": first + datetime.timedelta(random.choice([60, 180, 365]))}
    client.call("leave/ask", asking={"days": days, "reason": "A sabbatical"})


def is_covered(ticked, away):
    post_of = {}

    def fill(post, tried):
        for name in ticked[post]:
            if name not in tried:
                tried.add(name)
                if name not in post_of or fill(post_of[name], tried):
                    post_of[name] = post
                    return True
        return False

    return all(fill(post, set(away)) for post in range(POSTS))


def weekdays_in(days):
    first, last = (datetime.date.fromisoformat(days[end]) for end in ("first", "last"))
    dates = (first + datetime.timedelta(n) for n in range((last - first).days + 1))
    return [date for date in dates if date.weekday() < 5]


def try_to_accept(manager, request):
    try:
        manager.call("leave/accept", seen=request["version"])
        return True
    except urllib.error.HTTPError as refusal:
        assert b"wouldn't be covered" in refusal.read()
        return False


def decide_everything(manager, ticked):
    away, answers = {}, []
    for queued in manager.call("review/queue"):
        request = queued["summary"]
        after = {day: away.get(day, []) + [request["name"]] for day in weekdays_in(request["days"])}
        is_safe = all(is_covered(ticked, names) for names in after.values())
        assert try_to_accept(manager, request) == is_safe, request
        if is_safe:
            away.update(after)
        answers.append(is_safe)
    print(f"accepted {sum(answers)} of {len(answers)}")
    assert len(answers) == PEOPLE * (REQUESTS_EACH + 1) and any(answers) and not all(answers)
    assert manager.call("review/broken_dates") == []


def seconds_for(client, export, **arguments):
    start = time.monotonic()
    client.call(export, **arguments)
    return time.monotonic() - start


def seconds_to_preview_everything(clients):
    return sum(
        seconds_for(client, "requests/preview", days=request["days"], id=request["version"]["id"])
        for client in clients
        for request in client.call("requests/mine")
    )


def time_screens(manager, budget):
    for export in SCREENS:
        seconds = min(seconds_for(manager, export) for _ in range(3))
        print(f"{export}: {1000 * seconds:.0f} ms, of {1000 * budget:.0f}")
        assert seconds < budget, f"{export} took {seconds:.1f} s, of {budget:.1f}"


def run_summer():
    random.seed(1)
    manager = sign_in("manager")
    names = [f"person{number}" for number in range(PEOPLE)]
    clients = [hire(manager, name) for name in names]
    for client in clients:
        ask_for_summer(client)
        ask_for_long_leave(client)
    ticked = [random.sample(names, 4) for _ in range(POSTS)]
    add_posts(manager, ticked)
    budget = 2 * seconds_to_preview_everything(clients)
    time_screens(manager, budget)
    decide_everything(manager, ticked)
    time_screens(manager, budget)


settings = dict(os.environ, ADMIN_EMAIL="manager@example.com", ADMIN_PASSWORD=PASSWORD, SMTP="log")
with open("server.log", "w") as server_log:
    server = subprocess.Popen([os.environ["PROGRAM"]], env=settings, stderr=server_log)
    try:
        wait_for_log("listening")
        run_summer()
    finally:
        server.terminate()
        server.wait()
