{"stet_version":2,"title":"Change review","trace":{"before":{"REQ-1":{"kind":"requirement","wording":"A bolus is at most 25 mL.","follows":[]},"DES-1":{"kind":"design","wording":"The screen accepts up to 25 mL.","follows":["REQ-1"]},"SG-1":{"kind":"safeguard","wording":"The motor is cut at 26 mL.","follows":["DES-1"]},"TST-1":{"kind":"test","wording":"Force the motor on. It's cut by 26.5 mL.","follows":["SG-1"]}},"now":{"REQ-1":{"kind":"requirement","wording":"A bolus is at most 10 mL.","follows":[]},"DES-1":{"kind":"design","wording":"The screen accepts up to 10 mL.","follows":["REQ-1"]},"SG-1":{"kind":"safeguard","wording":"The motor is cut at 26 mL.","follows":["DES-1"]},"TST-1":{"kind":"test","wording":"Force the motor on. It's cut by 26.5 mL.","follows":["SG-1"]}}},"verdicts":[[{"source":"REQ-1","target":"DES-1"},{"question":{"link":{"source":"REQ-1","target":"DES-1"},"state":"kept","source":{"id":"REQ-1","before":"A bolus is at most 25 mL.","now":"A bolus is at most 10 mL."},"target":{"id":"DES-1","before":"The screen accepts up to 25 mL.","now":"The screen accepts up to 10 mL."},"trail":[]},"ruling":"unaffected","reason":"","at":"2027-03-01T09:04:00.000252Z"}],[{"source":"DES-1","target":"SG-1"},{"question":{"link":{"source":"DES-1","target":"SG-1"},"state":"kept","source":{"id":"DES-1","before":"The screen accepts up to 25 mL.","now":"The screen accepts up to 10 mL."},"target":{"id":"SG-1","before":"The motor is cut at 26 mL.","now":"The motor is cut at 26 mL."},"trail":[]},"ruling":"unaffected","reason":"","at":"2027-03-01T09:05:00.000252Z"}]],"lapses":[{"verdict":{"question":{"link":{"source":"REQ-1","target":"DES-1"},"state":"kept","source":{"id":"REQ-1","before":"A bolus is at most 25 mL.","now":"A bolus is at most 10 mL."},"target":{"id":"DES-1","before":"The screen accepts up to 25 mL.","now":"The screen accepts up to 25 mL."},"trail":[]},"ruling":"needs_work","reason":"Accept 10 mL","at":"2027-03-01T09:01:00.000252Z"},"cause":{"reworded":"DES-1"}},{"verdict":{"question":{"link":{"source":"DES-1","target":"SG-1"},"state":"kept","source":{"id":"DES-1","before":"The screen accepts up to 25 mL.","now":"The screen accepts up to 25 mL."},"target":{"id":"SG-1","before":"The motor is cut at 26 mL.","now":"The motor is cut at 26 mL."},"trail":[{"link":{"source":"REQ-1","target":"DES-1"},"source":{"id":"REQ-1","before":"A bolus is at most 25 mL.","now":"A bolus is at most 10 mL."},"reason":"Accept 10 mL"}]},"ruling":"needs_work","reason":"Cut at 11 mL","at":"2027-03-01T09:02:00.000252Z"},"cause":{"reworded":"DES-1"}},{"verdict":{"question":{"link":{"source":"SG-1","target":"TST-1"},"state":"kept","source":{"id":"SG-1","before":"The motor is cut at 26 mL.","now":"The motor is cut at 26 mL."},"target":{"id":"TST-1","before":"Force the motor on. It's cut by 26.5 mL.","now":"Force the motor on. It's cut by 26.5 mL."},"trail":[{"link":{"source":"REQ-1","target":"DES-1"},"source":{"id":"REQ-1","before":"A bolus is at most 25 mL.","now":"A bolus is at most 10 mL."},"reason":"Accept 10 mL"},{"link":{"source":"DES-1","target":"SG-1"},"source":{"id":"DES-1","before":"The screen accepts up to 25 mL.","now":"The screen accepts up to 25 mL."},"reason":"Cut at 11 mL"}]},"ruling":"needs_work","reason":"Check 11.5 mL","at":"2027-03-01T09:03:00.000252Z"},"cause":{"reworded":"DES-1"}}],"signature":{"name":"Ines","at":"2027-03-01T09:05:00.000252Z"}}