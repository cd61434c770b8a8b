Set, Stamps
Aldermark 1887 Crowns, ½d, 1d, 2d, 6d, 1s, £1
Aldermark 1935 Castles, 1d, 2d, 4d, 6d, 1s
Bellisar 1899 Clippers, 1c, 2c, 5c, 10c, 25c, 50c
Bellisar 1929 Airmail, 5c, 10c, 20c, 50c, $1
Cape Tern 1912 Anchors, ½d, 1d, 3d, 6d, 2s
Cape Tern 1938 Seabirds, ½d, 1d, 2d, 4d, 9d, 1s
Drovia 1908 Peaks, 2k, 5k, 10k, 20k, 50k
Drovia 1924 Railways, 1k, 3k, 7k, 15k, 30k, 1r
Isola Verde 1931 Flowers, 5c, 15c, 25c, 75c, 1L
Isola Verde 1950 Vines, 1L, 2L, 5L, 10L
Maruna 1921 Palms, 1a, 2a, 4a, 8a, 1R
Maruna 1947 Reef Fish, ½a, 1a, 3a, 6a, 12a, 2R
St Orrin 1903 Turtles, ½d, 1d, 4d, 1s
St Orrin 1953 Stars, 1c, 3c, 8c, 24c, 48c
