table,model,term,estimate,se,t,lower,upper
Table 2,OLS,schooling,0.074***,(0.012),6.17,0.050,0.098
Table 2,OLS,experience,0.453***,(0.850),3.57,0.204,0.702
Table 2,OLS,union,1.920**,(0.127),2.26,0.254,3.586
Table 2,OLS,married,-0.081,(0.064),-1.27,-0.206,0.044
Table 2,IV,schooling,0.132***,(0.055),2.40,0.024,0.240
Table 2,IV,experience,0.412***,(0.131),3.15,0.155,0.669
