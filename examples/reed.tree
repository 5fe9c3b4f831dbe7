# Four generations of a fictional family.

# Gus married twice, so Hugh is a half brother to Cora, Edith and Frank.
Gus: male, born 1920, married to Gwen and Hazel
Gwen: female, born 1922
Hazel: female, born 1930

Cora: female, born 1945, child of Gus and Gwen, married to Dan
Edith: female, born 1947, child of Gus and Gwen, married to Oscar
Frank: male, born 1950, child of Gus and Gwen, married to Pia
Hugh: male, born 1958, child of Gus and Hazel, married to Rosa
Dan: male, born 1944
Oscar: male, born 1946
Pia: female, born 1951
Rosa: female, born 1960

# Ann married her cousin Leo. Nobody knows who Ivy's father was.
Ivy: female, born 1965, child of Cora and ?
Ann: female, born 1972, child of Cora and Dan, married to Leo
Bob: male, born 1975, child of Cora and Dan
Kate: female, born 1974, child of Edith and Oscar
Leo: male, born 1973, child of Frank and Pia
Max: male, born 1982, child of Hugh and Rosa

# Tess descends from Gus by two paths, and Una is still only her half second cousin.
Tess: female, born 2000, child of Ann and Leo
Una: female, born 2008, child of Max
