Set, Stamp, Condition, Value, Joined
Aldermark 1887 Crowns, ½d, good used, 1.80
Aldermark 1887 Crowns, ½d, fine used, 3.00
Aldermark 1887 Crowns, ½d, poor mint, 0.55
Aldermark 1887 Crowns, 1d, good used, 3.35
Aldermark 1887 Crowns, 1d, fine used, 5.55
Aldermark 1887 Crowns, 2d, superb used, 16.45
Aldermark 1887 Crowns, 6d, very fine mint, 30.85
Aldermark 1887 Crowns, 1s, good used, 21.10
Aldermark 1887 Crowns, £1, very fine mint, 620.00
Aldermark 1935 Castles, 1d, fine used, 1.20
Aldermark 1935 Castles, 1d, superb mint, 2.40
Aldermark 1935 Castles, 2d, very fine mint, 3.60, block A
Aldermark 1935 Castles, 2d, very fine mint, 3.60, block A
Aldermark 1935 Castles, 2d, very fine mint, 3.60, block A
Aldermark 1935 Castles, 2d, very fine mint, 3.60, block A
Aldermark 1935 Castles, 2d, fine used, 2.20
Aldermark 1935 Castles, 4d, superb used, 6.55
Aldermark 1935 Castles, 4d, fine mint, 5.15
Aldermark 1935 Castles, 6d, fine mint, 9.50
Aldermark 1935 Castles, 6d, superb used, 12.15
Aldermark 1935 Castles, 1s, fine mint, 17.55
Bellisar 1899 Clippers, 1c, fine used, 2.20
Bellisar 1899 Clippers, 1c, superb mint, 4.40
Bellisar 1899 Clippers, 2c, very fine mint, 6.60
Bellisar 1899 Clippers, 2c, superb mint, 8.15
Bellisar 1899 Clippers, 5c, fine mint, 9.40
Bellisar 1899 Clippers, 10c, good used, 8.35
Bellisar 1899 Clippers, 10c, very fine used, 18.10
Bellisar 1899 Clippers, 25c, very fine used, 33.50
Bellisar 1929 Airmail, 5c, good used, 1.50
Bellisar 1929 Airmail, 10c, very fine mint, 7.50, pair A
Bellisar 1929 Airmail, 20c, very fine mint, 13.90, pair A
Bellisar 1929 Airmail, 10c, fine mint, 5.80
Bellisar 1929 Airmail, 50c, very fine used, 20.60
Bellisar 1929 Airmail, $1, superb used, 46.85
Cape Tern 1912 Anchors, ½d, fine mint, 2.25
Cape Tern 1912 Anchors, 1d, superb mint, 6.65
Cape Tern 1912 Anchors, 3d, fine used, 6.15
Cape Tern 1912 Anchors, 3d, very fine used, 8.00
Cape Tern 1912 Anchors, 6d, fine used, 11.40
Cape Tern 1912 Anchors, 2s, fine used, 21.10
Cape Tern 1938 Seabirds, ½d, very fine mint, 1.60, block B
Cape Tern 1938 Seabirds, 1d, very fine mint, 3.00, block B
Cape Tern 1938 Seabirds, 2d, very fine mint, 5.55, block B
Cape Tern 1938 Seabirds, 4d, very fine mint, 10.30, block B
Cape Tern 1938 Seabirds, 4d, fine used, 6.35
Cape Tern 1938 Seabirds, 9d, superb used, 18.75
Cape Tern 1938 Seabirds, 1s, fine used, 21.65
Drovia 1908 Peaks, 2k, fine mint, 2.00
Drovia 1908 Peaks, 2k, very fine mint, 2.60
Drovia 1908 Peaks, 5k, good used, 1.80
Drovia 1908 Peaks, 5k, fine used, 2.95
Drovia 1908 Peaks, 5k, superb used, 4.75
Drovia 1908 Peaks, 10k, fine used, 5.50
Drovia 1908 Peaks, 20k, fine mint, 12.65
Drovia 1924 Railways, 1k, good used, 0.65
Drovia 1924 Railways, 3k, fine used, 2.05
Drovia 1924 Railways, 7k, very fine mint, 6.10, pair B
Drovia 1924 Railways, 7k, very fine mint, 6.10, pair B
Drovia 1924 Railways, 15k, superb mint, 13.95
Drovia 1924 Railways, 30k, fine used, 12.90
Drovia 1924 Railways, 1r, fine mint, 29.80
Isola Verde 1931 Flowers, 5c, very fine mint, 2.10
Isola Verde 1931 Flowers, 5c, fine used, 1.30
Isola Verde 1931 Flowers, 25c, very fine mint, 7.25
Isola Verde 1931 Flowers, 75c, fine used, 8.25
Isola Verde 1931 Flowers, 1L, superb used, 24.35
Isola Verde 1950 Vines, 1L, fine used, 0.90
Isola Verde 1950 Vines, 2L, fine mint, 2.10
Isola Verde 1950 Vines, 2L, good used, 1.00
Isola Verde 1950 Vines, 5L, fine used, 3.10
Isola Verde 1950 Vines, 10L, superb used, 9.10
Maruna 1921 Palms, 1a, very fine mint, 3.25, pair C
Maruna 1921 Palms, 2a, very fine mint, 6.00, pair C
Maruna 1921 Palms, 4a, fine used, 6.85
Maruna 1921 Palms, 8a, poor used, 1.90
Maruna 1921 Palms, 8a, good used, 7.60
Maruna 1921 Palms, 1R, fine used, 23.45
Maruna 1947 Reef Fish, ½a, very fine mint, 1.30
Maruna 1947 Reef Fish, 1a, superb used, 2.35
Maruna 1947 Reef Fish, 1a, fine used, 1.50
Maruna 1947 Reef Fish, 1a, good mint, 1.10
Maruna 1947 Reef Fish, 3a, good mint, 2.05
Maruna 1947 Reef Fish, 6a, fine used, 5.05
Maruna 1947 Reef Fish, 12a, fine used, 9.35
St Orrin 1903 Turtles, ½d, fine mint, 5.00
St Orrin 1903 Turtles, ½d, good used, 2.40
St Orrin 1903 Turtles, ½d, superb used, 6.40
St Orrin 1903 Turtles, 1d, poor used, 1.10
St Orrin 1903 Turtles, 1d, good mint, 5.55
St Orrin 1903 Turtles, 4d, good used, 8.20
St Orrin 1903 Turtles, 4d, poor used, 2.05
St Orrin 1903 Turtles, 1s, fine mint, 31.65
St Orrin 1903 Turtles, 1s, good used, 15.20
St Orrin 1953 Stars, 1c, superb used, 1.10
St Orrin 1953 Stars, 1c, very fine used, 0.90
St Orrin 1953 Stars, 1c, poor used, 0.10
St Orrin 1953 Stars, 3c, fine used, 1.30
St Orrin 1953 Stars, 3c, very fine mint, 2.10
St Orrin 1953 Stars, 3c, fine used, 1.30
St Orrin 1953 Stars, 8c, fine used, 2.40
St Orrin 1953 Stars, 24c, superb mint, 8.85
St Orrin 1953 Stars, 48c, good mint, 6.15
