{"type": "estimate", "contest": "Mayor", "method": "mail", "revision": 1, "lower": 20, "upper": 50}
{"type": "expected", "contest": "Mayor", "precinct": "West", "revision": 1, "lower": 900, "upper": 1100}
{"type": "expected", "contest": "Mayor", "precinct": "East", "revision": 1, "lower": 1800, "upper": 2100}
{"type": "report", "contest": "Mayor", "precinct": "East", "revision": 1, "ballots": 1200, "votes": {"A": 700, "B": 500}}
{"type": "report", "contest": "Mayor", "precinct": "West", "revision": 1, "ballots": 1000, "votes": {"A": 600, "B": 400}, "final": true}
{"type": "report", "contest": "Mayor", "precinct": "East", "revision": 2, "ballots": 1900, "votes": {"A": 1050, "B": 850}}
{"type": "report", "contest": "Mayor", "precinct": "East", "revision": 3, "ballots": 2000, "votes": {"A": 1100, "B": 900}, "final": true}
