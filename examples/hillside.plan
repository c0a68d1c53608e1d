# A small vineyard with a few faults to find. Lengths, elevations and pressures are in meters,
# flows in liters per hour, and volumes in liters.
reservoir Dam elevation=100 capacity=150000 start=120000

losses pvc75 5000:0.2 10000:0.8 15000:1.7 20000:2.9 25000:4.4
losses pvc50 3000:0.6 6000:2.2 9000:4.7 12000:8
curve  three-kw 0:48 8000:45 16000:38 24000:26

pump  DamPump   from=Dam      curve=three-kw limit=18000
pipe  Main      from=DamPump  length=400 losses=pvc75 elevation=106
pipe  FlatLine  from=Main     length=150 losses=pvc75 elevation=103
block Merlot    from=FlatLine elevation=103 flow=8000 needs=15
block Riesling  from=FlatLine elevation=104 flow=7000 needs=15
valve HillGate  from=Main     state=timed
pipe  HillLine  from=HillGate length=200 losses=pvc50 elevation=118
block Syrah     from=HillLine elevation=120 flow=6000 needs=15

timer Merlot   Mon,Thu 05:00 for 3h
timer Riesling Mon,Thu 07:00 for 2h
timer Syrah    Thu     06:00 for 2h
timer Syrah    Sun     22:00 for 8h
timer HillGate Thu     06:30 for 1h30m
timer HillGate Sun     22:00 for 8h

refill 2500 daily 10:00 for 7h
allowance 130000
season 20
