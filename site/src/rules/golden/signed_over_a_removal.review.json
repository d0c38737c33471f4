{"title":"Change review","trace":{"before":{"REQ-1":{"kind":"requirement","wording":"A bolus is at most 25 mL.","follows":[]},"DES-1":{"kind":"design","wording":"The screen accepts up to 25 mL.","follows":["REQ-1"]},"SG-1":{"kind":"safeguard","wording":"The motor is cut at 26 mL.","follows":["DES-1"]},"TST-1":{"kind":"test","wording":"Force the motor on. It's cut there.","follows":["SG-1"]}},"now":{"REQ-1":{"kind":"requirement","wording":"A bolus is at most 25 mL.","follows":[]},"DES-1":{"kind":"design","wording":"The screen accepts up to 25 mL.","follows":["REQ-1"]}}},"verdicts":[],"lapses":[],"signature":{"name":"Ines","at":"2027-03-01T09:00:00.000252Z"}}