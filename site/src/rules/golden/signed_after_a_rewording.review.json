{"title":"Change review","trace":{"before":{"REQ-1":{"kind":"requirement","wording":"A bolus is at most 25 mL.","follows":[]},"DES-1":{"kind":"design","wording":"The screen accepts up to 25 mL.","follows":["REQ-1"]},"SG-1":{"kind":"safeguard","wording":"The motor is cut at 26 mL.","follows":["DES-1"]},"TST-1":{"kind":"test","wording":"Force the motor on. It's cut there.","follows":["SG-1"]}},"now":{"REQ-1":{"kind":"requirement","wording":"A bolus is at most 10 mL.","follows":[]},"DES-1":{"kind":"design","wording":"The screen accepts up to 25 mL.","follows":["REQ-1"]},"SG-1":{"kind":"safeguard","wording":"The motor is cut at 26 mL.","follows":["DES-1"]},"TST-1":{"kind":"test","wording":"Force the motor on. It's cut there.","follows":["SG-1"]}}},"verdicts":[[{"source":"REQ-1","target":"DES-1"},{"question":{"link":{"source":"REQ-1","target":"DES-1"},"state":"kept","source":{"id":"REQ-1","before":"A bolus is at most 25 mL.","now":"A bolus is at most 10 mL."},"target":{"id":"DES-1","before":"The screen accepts up to 25 mL.","now":"The screen accepts up to 25 mL."},"trail":[]},"ruling":"unaffected","reason":"","at":"2027-03-01T09:00:00.000252Z"}]],"lapses":[],"signature":{"name":"Ines","at":"2027-03-01T09:00:00.000252Z"}}