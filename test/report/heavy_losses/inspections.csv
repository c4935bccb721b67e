Spoiled;Batch;Notes;Healthy;Date
3;b6;;17;2026-03-01
3;b5;;17;2026-03-01
4;b4;;16;2026-03-01
20;b3;green, wet;0;2026-03-01
4;b2;;16;2026-03-01
20;b1;green, wet;0;2026-03-01
