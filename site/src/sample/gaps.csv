Member, Set, Missing
Agnes, Aldermark 1887 Crowns, ½d, £1
Agnes, Aldermark 1935 Castles, 1d, 2d
Agnes, Bellisar 1899 Clippers, 5c, 25c
Agnes, Bellisar 1929 Airmail, 5c, 10c, 50c
Agnes, Cape Tern 1912 Anchors, ½d, 1d, 2s
Agnes, Cape Tern 1938 Seabirds, 2d, 1s
Agnes, Drovia 1908 Peaks, 2k, 50k
Agnes, Drovia 1924 Railways, 3k, 7k, 15k
Agnes, Isola Verde 1931 Flowers, 75c, 1L
Agnes, Isola Verde 1950 Vines, 1L, 5L
Agnes, Maruna 1921 Palms, 8a, 1R
Agnes, Maruna 1947 Reef Fish, 1a
Agnes, St Orrin 1953 Stars, 1c, 3c
Bertram, Aldermark 1887 Crowns, 1d, 1s
Bertram, Bellisar 1899 Clippers, 2c
Bertram, Bellisar 1929 Airmail, 10c, 20c
Bertram, Cape Tern 1912 Anchors, ½d, 1d
Bertram, Cape Tern 1938 Seabirds, ½d
Bertram, Drovia 1908 Peaks, 2k, 20k, 50k
Bertram, Drovia 1924 Railways, 3k, 7k
Bertram, Isola Verde 1931 Flowers, 25c, 75c, 1L
Bertram, Isola Verde 1950 Vines, 1L, 5L, 10L
Bertram, Maruna 1921 Palms, 1a, 8a
Bertram, Maruna 1947 Reef Fish, 1a, 3a, 6a
Bertram, St Orrin 1903 Turtles, 4d, 1s
Bertram, St Orrin 1953 Stars, 8c, 48c
Cressida, Aldermark 1887 Crowns, 6d
Cressida, Aldermark 1935 Castles, 6d, 1s
Cressida, Bellisar 1899 Clippers, 10c, 25c
Cressida, Bellisar 1929 Airmail, 5c, 10c, $1
Cressida, Drovia 1908 Peaks, 10k
Cressida, Drovia 1924 Railways, 7k, 1r
Cressida, Isola Verde 1931 Flowers, 5c, 25c, 75c
Cressida, Isola Verde 1950 Vines, 2L, 10L
Cressida, Maruna 1921 Palms, 2a, 4a, 1R
Cressida, St Orrin 1903 Turtles, ½d
Cressida, St Orrin 1953 Stars, 24c, 48c
Dev, Aldermark 1887 Crowns, 6d, 1s
Dev, Aldermark 1935 Castles, 1d, 2d
Dev, Bellisar 1899 Clippers, 1c, 2c, 50c
Dev, Bellisar 1929 Airmail, 10c, 50c, $1
Dev, Cape Tern 1912 Anchors, 3d
Dev, Cape Tern 1938 Seabirds, ½d, 4d, 1s
Dev, Drovia 1908 Peaks, 10k, 20k
Dev, Isola Verde 1931 Flowers, 25c
Dev, Isola Verde 1950 Vines, 1L, 2L
Dev, Maruna 1921 Palms, 1a, 2a
Dev, St Orrin 1903 Turtles, ½d, 4d, 1s
Dev, St Orrin 1953 Stars, 24c
Winifred, Aldermark 1887 Crowns, 1d, 1s
Winifred, Aldermark 1935 Castles, 1d, 4d
Winifred, Bellisar 1899 Clippers, 5c, 10c
Winifred, Cape Tern 1912 Anchors, 1d, 6d
Winifred, Cape Tern 1938 Seabirds, 1s
Winifred, Drovia 1908 Peaks, 5k, 20k, 50k
Winifred, Drovia 1924 Railways, 15k, 1r
Winifred, Maruna 1947 Reef Fish, 12a, 2R
Winifred, St Orrin 1903 Turtles, ½d, 4d, 1s
