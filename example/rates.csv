rate,habitat,estimate,se
share_building,,0.89,0.02
nests_per_day,,1.15,0.08
days_to_decay,,250,35
days_to_decay,Peat swamp,365,70
