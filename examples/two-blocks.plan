reservoir Dam elevation=100 capacity=150000
losses pvc75 5000:0.2 10000:0.8 20000:2.9
curve small 0:48 8000:45 16000:38

pump  DamPump from=Dam curve=small limit=10000
pipe  Main    from=DamPump length=400 losses=pvc75 elevation=106
block Merlot  from=Main elevation=103 flow=8000 needs=15
block Syrah   from=Main elevation=120 flow=6000 needs=15

timer Merlot Mon,Thu 05:00 for 3h
timer Syrah  Mon     07:00 for 2h  # the top rows
refill 1500 daily 10:00 for 7h
