# sizing
Picks the smallest catalog size that meets several demands after correction tables are applied, and
names the demand that ruled out each smaller one.
