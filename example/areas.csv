habitat,area_km2
Peat swamp,420
Lowland,180
Logged hill,260
