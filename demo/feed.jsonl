{"type": "report", "contest": "Mayor", "precinct": "North", "revision": 1, "ballots": 6000, "votes": {"Alvarez": 2100, "Brooks": 2900, "Chen": 950}}
{"type": "report", "contest": "Mayor", "precinct": "South", "revision": 1, "ballots": 4000, "votes": {"Alvarez": 2050, "Brooks": 1400, "Chen": 520}}
{"type": "report", "contest": "Mayor", "precinct": "North", "revision": 2, "ballots": 6000, "votes": {"Alvarez": 2900, "Brooks": 2100, "Chen": 950}}
{"type": "estimate", "contest": "Mayor", "method": "mail", "revision": 1, "lower": 300, "upper": 450}
{"type": "estimate", "contest": "Mayor", "method": "provisional", "revision": 1, "lower": 0, "upper": 50}
{"type": "report", "contest": "Council", "precinct": "North", "revision": 1, "ballots": 6000, "votes": {"Diaz": 4100, "Evans": 3050, "Fox": 2900, "Gupta": 1200}}
{"type": "estimate", "contest": "Council", "method": "mail", "revision": 1, "lower": 200, "upper": 300}
{"type": "report", "contest": "Sheriff", "precinct": "South", "revision": 1, "ballots": 4000, "votes": {"Hale": 3100, "Ito": 1400}}
{"type": "estimate", "contest": "Sheriff", "method": "mail", "revision": 1, "lower": 100, "upper": 150}
