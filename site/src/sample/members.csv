Name, Stake, Lowest condition
Agnes, 420
Bertram, 300
Cressida, 240, fine
Dev, 160, good
Winifred, 130
