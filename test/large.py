#!/usr/bin/env python3
"""Runs the built program on a national election, a very long ballot and the largest counts."""
import json
import os
import subprocess
import tempfile


def contest(candidates, precincts, seats=1, rule="plurality", registered=None):
    precinct = {} if registered is None else {"registered": registered}
    return {"seats": seats, "rule": {"type": rule}, "candidates": candidates, "methods": ["mail"],
            "precincts": {name: precinct for name in precincts}}


def report(precinct, revision, ballots, votes):
    return {"type": "report", "contest": "race", "precinct": precinct, "revision": revision,
            "ballots": ballots, "votes": votes}


def expected(precinct, revision, lower, upper):
    return {"type": "expected", "contest": "race", "precinct": precinct, "revision": revision,
            "lower": lower, "upper": upper}


def finished(precinct, revision):
    return {"type": "finished", "contest": "race", "precinct": precinct, "revision": revision}


def assess(race, reports, upper):
    estimate = {"type": "estimate", "contest": "race", "method": "mail", "revision": 1,
                "lower": 0, "upper": upper}
    with open("setup.json", "w") as setup:
        json.dump({"margins": {}, "contests": {"race": race}}, setup)
    feed = "".join(json.dumps(update) + "\n" for update in reports + [estimate])
    run = subprocess.run([os.environ["PROGRAM"], "--json", "setup.json"], input=feed.encode(),
                         stdout=subprocess.PIPE, check=True, timeout=120)
    return json.loads(run.stdout)["race"]


def test_every_precinct_of_a_nation_is_corrected():
    precincts = [f"p{n}" for n in range(200_000)]
    reports = [report(name, 1, 900, {"a": 1, "b": 800, "c": 9}) for name in precincts]
    reports += [report(name, 2, 900, {"a": 401, "b": 400, "c": 9}) for name in precincts]
    result = assess(contest(["a", "b", "c"], precincts), reports, upper=199_999)
    assert [(c["name"], c["votes"], c["label"]) for c in result["candidates"]] == [
        ("a", 80_200_000, "elected"), ("b", 80_000_000, "eliminated"), ("c", 1_800_000, "eliminated")]


def test_a_nation_of_the_largest_precincts_is_empty():
    most = 10_000_000_000
    precincts = [f"p{n}" for n in range(200_000)]
    reports = [report("p0", 1, most, {"a": most, "b": 0})]
    reports += [report(name, 1, 0, {"a": 0, "b": 0}) for name in reversed(precincts[100_000:])]
    result = assess(contest(["a", "b"], precincts, registered=most), reports, upper=1)
    assert result["status"] == "undecided"
    assert result["allowance"]["outstanding"] == 199_999 * most
    assert result["allowance"]["raised_for"] == {"precincts": precincts[1:],
                                                 "registered": 199_999 * most}


def test_a_nation_of_the_largest_precincts_counts_down():
    most = 10_000_000_000
    precincts = [f"p{n}" for n in range(200_000)]
    lines = [expected(name, most, most - 9, most) for name in reversed(precincts)]
    lines += [report(name, 1, n % 2, {"a": n % 2, "b": 0}) for n, name in enumerate(precincts)]
    result = assess(contest(["a", "b"], precincts, registered=most), lines, upper=0)
    upper = 200_000 * most - 100_000
    assert result["allowance"]["estimate"] == {"lower": upper - 1_800_000, "upper": upper}
    assert result["allowance"]["remaining"] == [
        {"precinct": name, "lower": most - 9 - count, "upper": most - count, "over": False}
        for count in (0, 1) for name in precincts[count::2]]


def test_a_lopsided_race_is_called_with_nothing_retyped():
    precincts = [f"p{n}" for n in range(100)]
    race = contest(["a", "b"], precincts, registered=1100)
    totals = [expected(name, 1, 900, 1100) for name in precincts]
    reports = [report(name, 1, 1000, {"a": 700, "b": 300}) | {"final": True} for name in precincts]
    # Each precinct adds 400 to the lead, and takes 1,100 from the outstanding ballots.
    assert assess(race, totals + reports[:73], upper=0)["status"] == "undecided"
    assert assess(race, totals + reports[:74], upper=0)["status"] == "won"


def test_a_nation_is_finished_by_phone():
    precincts = [f"p{n}" for n in range(200_000)]
    lines = [expected(name, 1, 900, 1300) for name in precincts]
    lines += [report(name, 1, 1000, {"a": 600, "b": 400}) for name in precincts]
    lines += [finished(name, 1) for name in precincts]
    # One precinct is reopened, and then has a mark for a great many other revisions.
    lines += [report("p7", 2, 1000, {"a": 600, "b": 400})]
    lines += [finished("p7", revision) for revision in range(3, 200_000)]
    result = assess(contest(["a", "b"], precincts, registered=1500), lines, upper=0)
    assert result["status"] == "won"
    assert result["allowance"]["remaining"] == [
        {"precinct": "p7", "lower": 0, "upper": 300, "over": False}]


def test_a_nation_of_the_largest_precincts_posts_its_turnout_first():
    most = 10_000_000_000
    precincts = [f"p{n}" for n in range(200_000)]
    lines = [report(name, 1, most - 1, {"a": 0, "b": 0}) for name in precincts]
    # Every other precinct is marked finished, and then confirmed as final.
    lines += [finished(name, 1) for name in precincts[::2]]
    lines += [line | {"final": True} for line in lines[:200_000:2]]
    result = assess(contest(["a", "b"], precincts, registered=most), lines, upper=0)
    half = 100_000 * (most - 1)
    assert (result["ballots"], result["precincts_reporting"]) == (half, 200_000)
    assert result["allowance"] == {
        "estimate": {"lower": half, "upper": half}, "outstanding": 100_000 * most, "margin": 0,
        "remaining": [{"precinct": name, "lower": most - 1, "upper": most - 1, "over": False}
                      for name in precincts[1::2]],
        "raised_for": {"precincts": precincts[1::2], "registered": 100_000 * most}}


def test_a_very_long_ballot_is_explained():
    votes = {f"c{n}": n for n in range(2000)}
    race = contest(list(votes), ["p"], seats=100, rule="majority")
    result = assess(race, [report("p", 1, 30_000, votes)], upper=100_000)
    assert len(result["candidates"]) == 2000
    assert all(c["label"] == "undecided" and c["obstacles"] for c in result["candidates"])


def test_the_largest_counts_are_exact():
    most = 10_000_000_000
    precincts = [f"p{n}" for n in range(1000)]
    reports = [report(name, most, most, {"a": most, "b": most - 1}) for name in precincts]
    race = contest(["a", "b"], precincts, rule="majority") | {"votes_per_ballot": most}
    for upper, label in [(999, "elected"), (1000, "undecided"), (most, "undecided")]:
        leader = assess(race, reports, upper)["candidates"][0]
        assert (leader["votes"], leader["label"]) == (1000 * most, label)


with tempfile.TemporaryDirectory() as folder:
    os.chdir(folder)
    test_every_precinct_of_a_nation_is_corrected()
    test_a_nation_of_the_largest_precincts_is_empty()
    test_a_nation_of_the_largest_precincts_counts_down()
    test_a_lopsided_race_is_called_with_nothing_retyped()
    test_a_nation_is_finished_by_phone()
    test_a_nation_of_the_largest_precincts_posts_its_turnout_first()
    test_a_very_long_ballot_is_explained()
    test_the_largest_counts_are_exact()
