#!/usr/bin/env python3
"""Takes the largest playbook through the built server, at each pace, with a kill partway.

Then fills a negotiation to each of its limits, with little memory.
"""
import http.client
import json
import os
import subprocess
import time

TOPICS, RUNGS, COMBINATIONS, TERMS = 100, 20, 500, 10
MAX_BODY = 1_000_000
ALLOWANCE = 1_000_000

# All the rounds take a while, so by default this stops early. Set ROUNDS=10000 to play them out.
ROUNDS = int(os.environ.get("ROUNDS", 400))


def start(**settings):
    settings |= {"COUNSEL_NAME": "cleo", "COUNSEL_PASSWORD": "cleo password"}
    with open("server.log", "a") as log:
        server = subprocess.Popen(
            [os.environ["PROGRAM"]], env=os.environ | settings, stdout=subprocess.PIPE, stderr=log
        )
    assert server.stdout.readline(), "the server didn't start"
    return server


def call(token, method, path, body=None, refusal=None):
    connection = http.client.HTTPConnection("127.0.0.1", int(os.environ["PORT"]), timeout=60)
    headers = {"content-type": "application/json"}
    if token:
        headers["authorization"] = f"Bearer {token}"
    connection.request(method, path, body and json.dumps(body), headers)
    response = connection.getresponse()
    text = response.read().decode()
    connection.close()
    if refusal:
        assert (response.status, json.loads(text).get("error")) == (409, refusal), text[:200]
    else:
        assert response.status < 300, (method, path, response.status, text)
    return text if path.endswith(".html") else json.loads(text)


def log_in(name):
    return call(None, "POST", "/login", {"name": name, "password": f"{name} password"})["token"]


class Office:
    """Counsel and one reviewer, signed in to a new server."""

    def __init__(self):
        self.cleo = log_in("cleo")
        person = {"name": "ann", "password": "ann password", "role": "reviewer"}
        self.reviewer_id = call(self.cleo, "POST", "/people", person)["id"]
        self.ann = log_in("ann")


class Desk:
    """A new negotiation of the office's, which times each request that's made about it."""

    def __init__(self, office, playbook, pace="clause"):
        self.office, self.times = office, []
        playbook_id = call(office.cleo, "POST", "/playbooks", playbook)["id"]
        assert call(office.cleo, "GET", f"/playbooks/{playbook_id}") == playbook
        opening = {"supplier": "Acme", "playbook": playbook_id, "reviewer": office.reviewer_id}
        opening |= {"allowance": ALLOWANCE, "pace": pace}
        self.path = f"/negotiations/{call(office.cleo, 'POST', '/negotiations', opening)['id']}"

    def timed(self, token, method, suffix, body=None, refusal=None):
        began = time.monotonic()
        reply = call(token, method, self.path + suffix, body, refusal)
        self.times.append(time.monotonic() - began)
        return reply

    def get(self, suffix):
        return self.timed(self.office.ann, "GET", suffix)

    def round(self, turn, refusal=None, **said):
        return self.timed(self.office.ann, "POST", "/rounds", {"turn": turn} | said, refusal)

    def rule(self, method, suffix, **ruling):
        return self.timed(self.office.cleo, method, suffix, ruling)

    def report_times(self, run, limit=None):
        slowest = max(self.times)
        print(f"{len(self.times)} requests {run}, the slowest in {slowest * 1000:.0f} ms")
        assert limit is None or slowest < limit


def topic_name(index):
    """Names that aren't ASCII are the slowest to compare."""
    return "É" * 20 + str(index % TOPICS)


def largest_playbook():
    """Every combination is conceded early, which makes scoring as slow as it can be."""
    ladder = [{"wording": f"É {rung:02} " + "w" * 55, "risk": rung} for rung in range(RUNGS)]
    topics = [{"name": topic_name(topic), "ladder": ladder} for topic in range(TOPICS)]
    combinations = []
    for index in range(COMBINATIONS):
        terms = [{"topic": topic_name(index + n), "rung": 0} for n in range(TERMS)]
        terms[-1]["rung"] = index % RUNGS
        combinations.append({"reason": f"c{index}", "terms": terms, "penalty": 7})
    playbook = {"name": "Largest", "topics": topics, "combinations": combinations}
    assert 0.95 * MAX_BODY < len(json.dumps(playbook)) <= MAX_BODY
    return playbook


def with_marks(playbook):
    """Marks rung 1 of every ladder, which holds back as much as can be."""
    marked = json.loads(json.dumps(playbook))
    for topic in marked["topics"]:
        topic["ladder"][1]["trade_only"] = True
    return marked


def risk_of(playbook, package):
    points = sum(topic["ladder"][package[topic["name"]]]["risk"] for topic in playbook["topics"])
    return points + sum(
        combination["penalty"]
        for combination in playbook["combinations"]
        if all(package[term["topic"]] >= term["rung"] for term in combination["terms"])
    )


def terms_of(offer):
    clauses = [offer[half] for half in ("offer", "give", "get") if half in offer]
    return {clause["topic"]: clause["rung"] for clause in clauses}


def hardest_positions(playbook):
    """The supplier asks for the bottom of every ladder, in words, so that every rung is searched."""
    return [
        {"topic": topic["name"], "wording": topic["ladder"][-1]["wording"]}
        for topic in playbook["topics"]
    ]


def play_by_clauses(office, playbook):
    """The supplier rejects everything but what they asked for. Returns a check of what's saved."""
    desk = Desk(office, playbook)
    package = {topic["name"]: 0 for topic in playbook["topics"]}
    rejected = set()
    briefing = desk.round(0, positions=hardest_positions(playbook))
    assert all(topic["theirs"]["rung"] == RUNGS - 1 for topic in desk.get("/sheet")["topics"])

    while briefing["status"] == "open" and briefing["turn"] < ROUNDS:
        step = briefing["next"]
        terms = terms_of(step)
        assert step["package_risk"] == risk_of(playbook, package | terms) <= ALLOWANCE
        assert frozenset(terms.items()) not in rejected

        is_plain = step["action"] == "counteroffer"
        answer = "accepted" if is_plain and RUNGS - 1 in terms.values() else "rejected"
        if answer == "rejected":
            rejected.add(frozenset(terms.items()))
        if is_plain:
            package |= terms

        briefing = desk.round(briefing["turn"], answer=answer)
        assert briefing["risk"] == risk_of(playbook, package)

    assert briefing["turn"] == ROUNDS or briefing["status"] == "agreed"
    desk.report_times("by clauses")

    def check_saved():
        sheet = desk.get("/sheet")
        assert sheet["briefing"] == briefing and len(sheet["rejected_offers"]) == len(rejected)
        assert desk.get("/sheet.html").count("<li>") == len(rejected)
        assert len(desk.get("/history?limit=200")["turns"]) == 200

    return check_saved


def play_by_markups(office, playbook):
    """Plays the same supplier to the end. Counsel withdraws part of each markup along the way."""
    desk = Desk(office, playbook, "markup")
    package = {topic["name"]: 0 for topic in playbook["topics"]}
    rejected = set()
    briefing = desk.round(0, positions=hardest_positions(playbook))
    while briefing["status"] == "open":
        markup = briefing["next"]
        offers = [terms_of(offer) for offer in markup["offers"]]
        whole = {topic: rung for terms in offers for topic, rung in terms.items()}
        assert len(whole) == sum(len(terms) for terms in offers)
        assert markup["package_risk"] == risk_of(playbook, package | whole) <= ALLOWANCE
        assert not any(frozenset(terms.items()) in rejected for terms in offers)

        if markup["package_risk"] > briefing["risk"]:
            lowered = desk.rule("PUT", "/allowance", allowance=briefing["risk"])
            assert all(offer in markup["offers"] for offer in lowered["withdrawn"])
            assert lowered["withdrawn"] and "Withdrawn" in desk.get("/sheet.html")
            briefing = desk.rule("PUT", "/allowance", allowance=ALLOWANCE)
            assert briefing["next"] == markup and not briefing["withdrawn"]

        answers = []
        for terms in offers:
            answer = "accepted" if list(terms.values()) == [RUNGS - 1] else "rejected"
            answers += [{"topic": topic, "answer": answer} for topic in terms]
            if answer == "rejected":
                rejected.add(frozenset(terms.items()))
            if len(terms) == 1:
                package |= terms

        briefing = desk.round(briefing["turn"], answers=answers)
        assert briefing["risk"] == risk_of(playbook, package)

    assert briefing["status"] == "agreed"
    page, turns = {"next": ""}, []
    while "next" in page:
        page = desk.get(f"/history?limit=200&from={page['next']}")
        turns += page["turns"]
    assert len(turns) == briefing["turn"] + 1
    answered = [one for turn in turns for one in turn["event"].get("answered", [])]
    assert sum(one["outcome"] == "rejected" for one in answered) == len(rejected)
    desk.report_times("by markups", limit=1)


def play_with_marks(office, playbook):
    """The supplier refuses every trade, and they don't run out. Then counsel releases each topic."""
    desk = Desk(office, with_marks(playbook), "markup")
    rejected = set()
    briefing = desk.round(0, positions=hardest_positions(playbook))
    for _ in range(ROUNDS // 2):
        offers = [frozenset(terms_of(offer).items()) for offer in briefing["next"]["offers"]]
        assert rejected.isdisjoint(offers)
        rejected.update(offers)
        answers = [{"topic": topic, "answer": "rejected"} for terms in offers for topic, _ in terms]
        briefing = desk.round(briefing["turn"], answers=answers)

    topics = desk.get("/sheet")["topics"]
    assert all(topic["ours"]["rung"] == 0 for topic in topics)
    assert briefing["status"] == "open" and len(rejected) > 2 * TOPICS

    for topic in topics:
        desk.rule("POST", "/releases", topic=topic["topic"])
    assert "trade_only" not in json.dumps(desk.get("/sheet"))
    assert desk.get("/sheet.html").count("<li>") >= len(rejected)
    desk.report_times("with marks", limit=1)


def fill_to_the_limits(office):
    """Half of the topics are never heard, so no offer goes out."""
    ladder = [{"wording": "Ours", "risk": 0}, {"wording": "Theirs", "risk": 1}]
    topics = [{"name": topic_name(topic), "ladder": ladder} for topic in range(TOPICS)]
    playbook = {"name": "Wide", "topics": topics, "combinations": []}

    by_rung = [{"topic": topic_name(topic), "rung": 1} for topic in range(50)]
    in_words = [{"topic": topic_name(topic), "wording": "w" * 10_000} for topic in range(5)]
    for positions, rounds in [(by_rung, 400), (in_words, 200)]:
        desk = Desk(office, playbook)
        for turn in range(rounds):
            desk.round(turn, positions=positions)
        desk.round(rounds, positions=positions[:1], refusal="too_many_positions")
        assert call(log_in("ann"), "GET", desk.path)["turn"] == rounds


def main():
    server = start()
    try:
        office, playbook = Office(), largest_playbook()
        check_saved = play_by_clauses(office, playbook)
        play_by_markups(office, playbook)
        play_with_marks(office, playbook)

        server.kill()
        server.wait()
        server = start()
        check_saved()

        server.terminate()
        assert server.wait(20) == 0, "the server didn't stop cleanly"

        server = start(DATA="small", STET_MEMORY="100M")
        fill_to_the_limits(Office())
    finally:
        server.kill()


if __name__ == "__main__":
    main()
