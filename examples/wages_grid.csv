,(1),(2)
schooling,0.074***,0.132***
,(0.012),(0.055)
,[6.17],[2.40]
married,--,0.081
,,(0.064)
,,[1.27]
Observations,"1,526","1,526"
