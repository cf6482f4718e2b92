1/3 Odile; reste {US Odile; NP (Marc; Léa)}
