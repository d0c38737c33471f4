{"stet_version":3,"title":"Change review","trace":{"before":{"REQ-1":{"kind":"requirement","wording":"A bolus is at most 25 mL.","follows":[]},"REQ-2":{"kind":"requirement","wording":"Every dose is logged.","follows":[]},"DES-1":{"kind":"design","wording":"The screen accepts up to 25 mL.","follows":["REQ-1"]},"DES-2":{"kind":"design","wording":"The motor moves in steps of 0.05 mL.","follows":["REQ-1"]},"DES-3":{"kind":"design","wording":"The log has each bolus.","follows":["REQ-1","REQ-2"]},"SG-1":{"kind":"safeguard","wording":"The motor is cut at 26 mL.","follows":["DES-1"]},"TST-1":{"kind":"test","wording":"Enter 25.1 mL. It's refused.","follows":["DES-1"]},"TST-2":{"kind":"test","wording":"Force the motor on. It's cut.","follows":["SG-1"]}},"now":{"REQ-1":{"kind":"requirement","wording":"A bolus is at most 10 mL.","follows":[]},"REQ-2":{"kind":"requirement","wording":"Every dose is logged.","follows":[]},"DES-1":{"kind":"design","wording":"The screen accepts up to 10 mL.","follows":["REQ-1"]},"DES-2":{"kind":"design","wording":"The motor moves in steps of 0.05 mL.","follows":["REQ-1"]},"DES-3":{"kind":"design","wording":"The log has each bolus.","follows":["REQ-1","REQ-2"]},"SG-1":{"kind":"safeguard","wording":"The motor is cut at 26 mL.","follows":["DES-1"]},"TST-1":{"kind":"test","wording":"Enter 25.1 mL. It's refused.","follows":["DES-1"]},"TST-2":{"kind":"test","wording":"Force the motor on. It's cut.","follows":["SG-1"]}}},"verdicts":[[{"source":"REQ-1","target":"DES-1"},{"question":{"link":{"source":"REQ-1","target":"DES-1"},"state":"kept","source":{"id":"REQ-1","before":"A bolus is at most 25 mL.","now":"A bolus is at most 10 mL."},"target":{"id":"DES-1","before":"The screen accepts up to 25 mL.","now":"The screen accepts up to 10 mL."},"trail":[]},"ruling":"done","reason":"","at":"2027-03-01T09:00:00.000252Z"}],[{"source":"REQ-1","target":"DES-2"},{"question":{"link":{"source":"REQ-1","target":"DES-2"},"state":"kept","source":{"id":"REQ-1","before":"A bolus is at most 25 mL.","now":"A bolus is at most 10 mL."},"target":{"id":"DES-2","before":"The motor moves in steps of 0.05 mL.","now":"The motor moves in steps of 0.05 mL."},"trail":[]},"ruling":"unaffected","reason":"","at":"2027-03-01T09:00:00.000252Z"}],[{"source":"REQ-1","target":"DES-3"},{"question":{"link":{"source":"REQ-1","target":"DES-3"},"state":"kept","source":{"id":"REQ-1","before":"A bolus is at most 25 mL.","now":"A bolus is at most 10 mL."},"target":{"id":"DES-3","before":"The log has each bolus.","now":"The log has each bolus."},"trail":[]},"ruling":"unaffected","reason":"","at":"2027-03-01T09:00:00.000252Z"}],[{"source":"DES-1","target":"SG-1"},{"question":{"link":{"source":"DES-1","target":"SG-1"},"state":"kept","source":{"id":"DES-1","before":"The screen accepts up to 25 mL.","now":"The screen accepts up to 10 mL."},"target":{"id":"SG-1","before":"The motor is cut at 26 mL.","now":"The motor is cut at 26 mL."},"trail":[]},"ruling":"unaffected","reason":"","at":"2027-03-01T09:00:00.000252Z"}],[{"source":"DES-1","target":"TST-1"},{"question":{"link":{"source":"DES-1","target":"TST-1"},"state":"kept","source":{"id":"DES-1","before":"The screen accepts up to 25 mL.","now":"The screen accepts up to 10 mL."},"target":{"id":"TST-1","before":"Enter 25.1 mL. It's refused.","now":"Enter 25.1 mL. It's refused."},"trail":[]},"ruling":"unaffected","reason":"","at":"2027-03-01T09:00:00.000252Z"}]],"lapses":[{"verdict":{"question":{"link":{"source":"REQ-1","target":"DES-1"},"state":"kept","source":{"id":"REQ-1","before":"A bolus is at most 25 mL.","now":"A bolus is at most 10 mL."},"target":{"id":"DES-1","before":"The screen accepts up to 25 mL.","now":"The screen accepts up to 25 mL."},"trail":[]},"ruling":"needs_work","reason":"Accept 10 mL","at":"2027-03-01T09:00:00.000252Z"},"cause":{"reworded":"DES-1"}}],"remembered":[{"source":"REQ-1","target":"DES-1"}],"signature":{"name":"Ines","at":"2027-03-01T09:00:00.000252Z"}}