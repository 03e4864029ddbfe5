kind,teeth,size,hole,count,note
gear,12,20DP,8mm keyed,2,motor pinion
gear,14,20DP,8mm keyed,1,motor pinion
gear,14,20DP,3/8 hex,1,
gear,18,20DP,1/2 hex,2,
gear,24,20DP,1/2 hex,1,
gear,36,20DP,1/2 hex,2,
gear,50,20DP,3/8 hex,1,
gear,60,20DP,1/2 hex,1,
gear,64,20DP,1/2 hex,0,on last year's robot
gear,72,20DP,1/2 hex,1,
gear,20,32DP,3/8 hex,2,
gear,80,32DP,1/2 hex,1,
gear,20,M0.8,6mm D,1,
gear,100,M0.8,3/8 hex,1,
sprocket,16,#25,1/2 hex,2,
sprocket,22,#25,1/2 hex,1,
sprocket,48,#25,1/2 hex,1,
sprocket,12,#35,1/2 hex,1,
sprocket,42,#35,1 1/8 round,1,bolts to the arm
