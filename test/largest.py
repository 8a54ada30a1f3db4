#!/usr/bin/env python3
"""Takes the largest playbook through the built server, at each pace, with a kill partway.

Then fills a negotiation to each of its limits, with little memory.
"""
import http.client
import json
import os
import subprocess
import time

TOPICS, RUNGS, COMBINATIONS, TERMS = 100, 20, 500, 10
MAX_BODY = 1_000_000
ALLOWANCE = 1_000_000

# All the rounds take a while, so by default this stops early. Set ROUNDS=10000 to play them out.
ROUNDS = int(os.environ.get("ROUNDS", 400))


def start(**settings):
    settings |= {"COUNSEL_NAME": "cleo", "COUNSEL_PASSWORD": "cleo password"}
    with open("server.log", "a") as log:
        server = subprocess.Popen(
            [os.environ["PROGRAM"]], env=os.environ | settings, stdout=subprocess.PIPE, stderr=log
        )
    assert server.stdout.readline(), "the server didn't start"
    return server


def call(token, method, path, body=None, refusal=None):
    connection = http.client.HTTPConnection("127.0.0.1", int(os.environ["PORT"]), timeout=60)
    headers = {"content-type": "application/json"}
    if token:
        headers["authorization"] = f"Bearer {token}"
    connection.request(method, path, body and json.dumps(body), headers)
    response = connection.getresponse()
    text = response.read().decode()
    connection.close()
    if refusal:
        assert (response.status, json.loads(text).get("error")) == (409, refusal), text[:200]
    else:
        assert response.status < 300, (method, path, response.status, text)
    return text if path.endswith(".html") else json.loads(text)


def log_in(name):
    return call(None, "POST", "/login", {"name": name, "password": f"{name} password"})["token"]


def topic_name(index):
    """Names that aren't ASCII are the slowest to compare."""
    return "É" * 20 + str(index % TOPICS)


def largest_playbook():
    """Every combination is conceded early, which makes scoring as slow as it can be."""
    ladder = [{"wording": f"É {rung:02} " + "w" * 55, "risk": rung} for rung in range(RUNGS)]
    topics = [{"name": topic_name(topic), "ladder": ladder} for topic in range(TOPICS)]
    combinations = []
    for index in range(COMBINATIONS):
        terms = [{"topic": topic_name(index + n), "rung": 0} for n in range(TERMS)]
        terms[-1]["rung"] = index % RUNGS
        combinations.append({"reason": f"c{index}", "terms": terms, "penalty": 7})
    playbook = {"name": "Largest", "topics": topics, "combinations": combinations}
    assert 0.95 * MAX_BODY < len(json.dumps(playbook)) <= MAX_BODY
    return playbook


def with_marks(playbook):
    """Marks rung 1 of every ladder, which holds back as much as can be."""
    marked = json.loads(json.dumps(playbook))
    for topic in marked["topics"]:
        topic["ladder"][1]["trade_only"] = True
    return marked


def risk_of(playbook, package):
    points = sum(topic["ladder"][package[topic["name"]]]["risk"] for topic in playbook["topics"])
    return points + sum(
        combination["penalty"]
        for combination in playbook["combinations"]
        if all(package[term["topic"]] >= term["rung"] for term in combination["terms"])
    )


def terms_of(offer):
    clauses = [offer[half] for half in ("offer", "give", "get") if half in offer]
    return {clause["topic"]: clause["rung"] for clause in clauses}


def play_by_markups(cleo, ann, path, playbook, positions):
    """Plays the same supplier to the end. Counsel withdraws part of each markup along the way."""
    times = []

    def timed(token, method, suffix, body=None):
        began = time.monotonic()
        reply = call(token, method, path + suffix, body)
        times.append(time.monotonic() - began)
        return reply

    package = {topic["name"]: 0 for topic in playbook["topics"]}
    rejected = set()
    briefing = timed(ann, "POST", "/rounds", {"turn": 0, "positions": positions})
    while briefing["status"] == "open":
        markup = briefing["next"]
        offers = [terms_of(offer) for offer in markup["offers"]]
        whole = {topic: rung for terms in offers for topic, rung in terms.items()}
        assert len(whole) == sum(len(terms) for terms in offers)
        assert markup["package_risk"] == risk_of(playbook, package | whole) <= ALLOWANCE
        assert not any(frozenset(terms.items()) in rejected for terms in offers)

        if markup["package_risk"] > briefing["risk"]:
            lowered = timed(cleo, "PUT", "/allowance", {"allowance": briefing["risk"]})
            assert all(offer in markup["offers"] for offer in lowered["withdrawn"])
            assert lowered["withdrawn"] and "Withdrawn" in timed(ann, "GET", "/sheet.html")
            briefing = timed(cleo, "PUT", "/allowance", {"allowance": ALLOWANCE})
            assert briefing["next"] == markup and not briefing["withdrawn"]

        answers = []
        for terms in offers:
            answer = "accepted" if list(terms.values()) == [RUNGS - 1] else "rejected"
            answers += [{"topic": topic, "answer": answer} for topic in terms]
            if answer == "rejected":
                rejected.add(frozenset(terms.items()))
            if len(terms) == 1:
                package |= terms

        briefing = timed(ann, "POST", "/rounds", {"turn": briefing["turn"], "answers": answers})
        assert briefing["risk"] == risk_of(playbook, package)

    assert briefing["status"] == "agreed"
    page, turns = {"next": ""}, []
    while "next" in page:
        page = timed(ann, "GET", f"/history?limit=200&from={page['next']}")
        turns += page["turns"]
    assert len(turns) == briefing["turn"] + 1
    answered = [one for turn in turns for one in turn["event"].get("answered", [])]
    assert sum(one["outcome"] == "rejected" for one in answered) == len(rejected)
    print(f"{len(times)} requests by markups, the slowest in {max(times) * 1000:.0f} ms")
    assert max(times) < 1


def play_with_marks(cleo, ann, path, positions):
    """The supplier refuses every trade, and they don't run out. Then counsel releases each topic."""
    rejected, slowest = set(), 0
    briefing = call(ann, "POST", f"{path}/rounds", {"turn": 0, "positions": positions})
    for _ in range(ROUNDS // 2):
        offers = [frozenset(terms_of(offer).items()) for offer in briefing["next"]["offers"]]
        assert rejected.isdisjoint(offers)
        rejected.update(offers)
        answers = [{"topic": topic, "answer": "rejected"} for terms in offers for topic, _ in terms]
        began = time.monotonic()
        reply = {"turn": briefing["turn"], "answers": answers}
        briefing = call(ann, "POST", f"{path}/rounds", reply)
        slowest = max(slowest, time.monotonic() - began)

    topics = call(ann, "GET", f"{path}/sheet")["topics"]
    assert all(topic["ours"]["rung"] == 0 for topic in topics)
    assert briefing["status"] == "open" and len(rejected) > 2 * TOPICS

    for topic in topics:
        began = time.monotonic()
        call(cleo, "POST", f"{path}/releases", {"topic": topic["topic"]})
        slowest = max(slowest, time.monotonic() - began)
    assert "trade_only" not in json.dumps(call(ann, "GET", f"{path}/sheet"))
    assert call(ann, "GET", f"{path}/sheet.html").count("<li>") >= len(rejected)
    print(f"{len(rejected)} offers with marks, the slowest request in {slowest * 1000:.0f} ms")
    assert slowest < 1


def fill_to_the_limits(cleo):
    """Half of the topics are never heard, so no offer goes out."""
    person = {"name": "ann", "password": "ann password", "role": "reviewer"}
    reviewer = call(cleo, "POST", "/people", person)["id"]
    ladder = [{"wording": "Ours", "risk": 0}, {"wording": "Theirs", "risk": 1}]
    topics = [{"name": topic_name(topic), "ladder": ladder} for topic in range(TOPICS)]
    playbook = call(cleo, "POST", "/playbooks", {"name": "Wide", "topics": topics})["id"]
    opening = {"supplier": "Acme", "playbook": playbook, "reviewer": reviewer, "allowance": 8}
    ann = log_in("ann")

    by_rung = [{"topic": topic_name(topic), "rung": 1} for topic in range(50)]
    in_words = [{"topic": topic_name(topic), "wording": "w" * 10_000} for topic in range(5)]
    for positions, rounds in [(by_rung, 400), (in_words, 200)]:
        path = f"/negotiations/{call(cleo, 'POST', '/negotiations', opening)['id']}"
        for turn in range(rounds):
            call(ann, "POST", f"{path}/rounds", {"turn": turn, "positions": positions})
        one_more = {"turn": rounds, "positions": positions[:1]}
        call(ann, "POST", f"{path}/rounds", one_more, refusal="too_many_positions")
        assert call(log_in("ann"), "GET", path)["turn"] == rounds


server = start()
try:
    cleo = log_in("cleo")
    playbook = largest_playbook()
    playbook_id = call(cleo, "POST", "/playbooks", playbook)["id"]
    assert call(cleo, "GET", f"/playbooks/{playbook_id}") == playbook

    person = {"name": "ann", "password": "ann password", "role": "reviewer"}
    reviewer = call(cleo, "POST", "/people", person)["id"]
    opening = {"supplier": "Acme", "playbook": playbook_id, "reviewer": reviewer}
    opened = call(cleo, "POST", "/negotiations", opening | {"allowance": ALLOWANCE})
    path = f"/negotiations/{opened['id']}"

    # The supplier asks for the bottom of every ladder, and rejects everything else. They ask in
    # words, so that every rung has to be searched.
    ann = log_in("ann")
    package = {topic["name"]: 0 for topic in playbook["topics"]}
    bottom = playbook["topics"][0]["ladder"][-1]["wording"]
    positions = [{"topic": name, "wording": bottom} for name in package]
    briefing = call(ann, "POST", f"{path}/rounds", {"turn": 0, "positions": positions})
    topics = call(ann, "GET", f"{path}/sheet")["topics"]
    assert all(topic["theirs"]["rung"] == RUNGS - 1 for topic in topics)

    rejected, slowest = set(), 0
    while briefing["status"] == "open" and briefing["turn"] < ROUNDS:
        step = briefing["next"]
        terms = terms_of(step)
        assert step["package_risk"] == risk_of(playbook, package | terms) <= ALLOWANCE
        assert frozenset(terms.items()) not in rejected

        is_plain = step["action"] == "counteroffer"
        answer = "accepted" if is_plain and RUNGS - 1 in terms.values() else "rejected"
        if answer == "rejected":
            rejected.add(frozenset(terms.items()))
        if is_plain:
            package |= terms

        began = time.monotonic()
        reply = {"turn": briefing["turn"], "answer": answer}
        briefing = call(ann, "POST", f"{path}/rounds", reply)
        slowest = max(slowest, time.monotonic() - began)
        assert briefing["risk"] == risk_of(playbook, package)

    assert briefing["turn"] == ROUNDS or briefing["status"] == "agreed"
    print(f"{briefing['turn']} rounds, the slowest in {slowest * 1000:.0f} ms")

    by_markups = opening | {"allowance": ALLOWANCE, "pace": "markup"}
    opened = call(cleo, "POST", "/negotiations", by_markups)
    play_by_markups(cleo, ann, f"/negotiations/{opened['id']}", playbook, positions)

    marked = call(cleo, "POST", "/playbooks", with_marks(playbook))["id"]
    opened = call(cleo, "POST", "/negotiations", by_markups | {"playbook": marked})
    play_with_marks(cleo, ann, f"/negotiations/{opened['id']}", positions)

    server.kill()
    server.wait()
    server = start()
    sheet = call(ann, "GET", f"{path}/sheet")
    assert sheet["briefing"] == briefing and len(sheet["rejected_offers"]) == len(rejected)
    assert call(ann, "GET", f"{path}/sheet.html").count("<li>") == len(rejected)
    assert len(call(ann, "GET", f"{path}/history?limit=200")["turns"]) == 200

    server.terminate()
    assert server.wait(20) == 0, "the server didn't stop cleanly"

    server = start(DATA="small", STET_MEMORY="100M")
    fill_to_the_limits(log_in("cleo"))
finally:
    server.kill()
