{"title":"Small","trace":{"before":{"R1":{"kind":"requirement","wording":"At most 25 mL","follows":[]},"R2":{"kind":"requirement","wording":"Alarm in 30 s","follows":[]},"D1":{"kind":"design","wording":"Dose screen","follows":["R1","R2"]},"S1":{"kind":"safeguard","wording":"Hard stop","follows":["D1"]},"T1":{"kind":"test","wording":"Enter 26 mL","follows":["D1"]},"T2":{"kind":"test","wording":"Force the motor","follows":["S1"]}},"now":{"R1":{"kind":"requirement","wording":"R1, reworded","follows":[]},"R2":{"kind":"requirement","wording":"R2, reworded","follows":[]},"D1":{"kind":"design","wording":"Dose screen","follows":["R1","R2"]},"S1":{"kind":"safeguard","wording":"Hard stop","follows":["D1"]},"T1":{"kind":"test","wording":"Enter 21 mL","follows":["D1"]},"T2":{"kind":"test","wording":"Force the motor","follows":["S1"]}}},"verdicts":[[{"source":"R2","target":"D1"},{"question":{"link":{"source":"R2","target":"D1"},"state":"kept","source":{"id":"R2","before":"Alarm in 30 s","now":"R2, reworded"},"target":{"id":"D1","before":"Dose screen","now":"Dose screen"},"trail":[]},"ruling":"needs_work","reason":"Because of R2","at":"2027-03-01T09:00:00.000252Z"}],[{"source":"R1","target":"D1"},{"question":{"link":{"source":"R1","target":"D1"},"state":"kept","source":{"id":"R1","before":"At most 25 mL","now":"R1, reworded"},"target":{"id":"D1","before":"Dose screen","now":"Dose screen"},"trail":[]},"ruling":"needs_work","reason":"Because of R1","at":"2027-03-01T09:00:00.000252Z"}],[{"source":"D1","target":"S1"},{"question":{"link":{"source":"D1","target":"S1"},"state":"kept","source":{"id":"D1","before":"Dose screen","now":"Dose screen"},"target":{"id":"S1","before":"Hard stop","now":"Hard stop"},"trail":[{"link":{"source":"R1","target":"D1"},"source":{"id":"R1","before":"At most 25 mL","now":"R1, reworded"},"reason":"Because of R1"},{"link":{"source":"R2","target":"D1"},"source":{"id":"R2","before":"Alarm in 30 s","now":"R2, reworded"},"reason":"Because of R2"}]},"ruling":"needs_work","reason":"Because of D1","at":"2027-03-01T09:00:00.000252Z"}],[{"source":"S1","target":"T2"},{"question":{"link":{"source":"S1","target":"T2"},"state":"kept","source":{"id":"S1","before":"Hard stop","now":"Hard stop"},"target":{"id":"T2","before":"Force the motor","now":"Force the motor"},"trail":[{"link":{"source":"R1","target":"D1"},"source":{"id":"R1","before":"At most 25 mL","now":"R1, reworded"},"reason":"Because of R1"},{"link":{"source":"R2","target":"D1"},"source":{"id":"R2","before":"Alarm in 30 s","now":"R2, reworded"},"reason":"Because of R2"},{"link":{"source":"D1","target":"S1"},"source":{"id":"D1","before":"Dose screen","now":"Dose screen"},"reason":"Because of D1"}]},"ruling":"unaffected","reason":"Because of S1","at":"2027-03-01T09:00:00.000252Z"}],[{"source":"D1","target":"T1"},{"question":{"link":{"source":"D1","target":"T1"},"state":"kept","source":{"id":"D1","before":"Dose screen","now":"Dose screen"},"target":{"id":"T1","before":"Enter 26 mL","now":"Enter 21 mL"},"trail":[{"link":{"source":"R1","target":"D1"},"source":{"id":"R1","before":"At most 25 mL","now":"R1, reworded"},"reason":"Because of R1"},{"link":{"source":"R2","target":"D1"},"source":{"id":"R2","before":"Alarm in 30 s","now":"R2, reworded"},"reason":"Because of R2"}]},"ruling":"unaffected","reason":"Because of D1","at":"2027-03-01T09:00:00.000252Z"}]],"lapses":[{"verdict":{"question":{"link":{"source":"D1","target":"T1"},"state":"kept","source":{"id":"D1","before":"Dose screen","now":"Dose screen"},"target":{"id":"T1","before":"Enter 26 mL","now":"Enter 26 mL"},"trail":[{"link":{"source":"R1","target":"D1"},"source":{"id":"R1","before":"At most 25 mL","now":"R1, reworded"},"reason":"Because of R1"},{"link":{"source":"R2","target":"D1"},"source":{"id":"R2","before":"Alarm in 30 s","now":"R2, reworded"},"reason":"Because of R2"}]},"ruling":"needs_work","reason":"Because of D1","at":"2027-03-01T09:00:00.000252Z"},"cause":{"reworded":"T1"}}],"signature":{"name":"Ines","at":"2027-03-01T09:00:00.000252Z"}}
