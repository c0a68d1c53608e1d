Block Syrah is starved: it gets 9.27 m, and needs 15 m.
  when: Mon 05:00-06:00
  line 18: timer Merlot Mon,Thu 05:00 for 3h
  line 21: timer Syrah Sun 22:00 for 8h

Block Syrah is starved: valve HillGate is closed.
  when: Thu 06:00-06:30
  line 20: timer Syrah Thu 06:00 for 2h
  line 22: timer HillGate Thu 06:30 for 1h30m
  line 23: timer HillGate Sun 22:00 for 8h

Block Syrah is starved: it gets 9.27 m, and needs 15 m.
  when: Thu 06:30-07:00
  line 18: timer Merlot Mon,Thu 05:00 for 3h
  line 20: timer Syrah Thu 06:00 for 2h

Pump DamPump is overloaded: it carries 21,000 L/h, and its limit is 18,000 L/h.
Block Merlot is starved: it gets 12.15 m, and needs 15 m.
Block Riesling is starved: it gets 11.15 m, and needs 15 m.
Block Syrah is starved: the pressure falls to -4.70 m in pipe HillLine.
  when: Thu 07:00-08:00
  line 18: timer Merlot Mon,Thu 05:00 for 3h
  line 19: timer Riesling Mon,Thu 07:00 for 2h
  line 20: timer Syrah Thu 06:00 for 2h

Reservoir Dam is dry in week 6.
  when: Mon 08:04-09:00
  line 19: timer Riesling Mon,Thu 07:00 for 2h

The weekly allowance is overdrawn by 3,000 L.
  when: Sun 23:30-24:00
  line 18: timer Merlot Mon,Thu 05:00 for 3h
  line 19: timer Riesling Mon,Thu 07:00 for 2h
  line 20: timer Syrah Thu 06:00 for 2h
  line 21: timer Syrah Sun 22:00 for 8h

Block     Draws for  Weekly demand
Merlot        6h00m       48,000 L
Riesling      4h00m       28,000 L
Syrah         9h30m       57,000 L

The blocks ask for 133,000 L a week, of an allowance of 130,000 L.
Reservoir Dam goes from 120,000 L to 109,500 L in week 1.
If the programs keep repeating, it first runs dry in week 6, which is 6,500 L short.
Week 7 is 10,500 L short, and dry for 1h14m. No later week is worse.

6 shortfalls found.
