# The Varennes' house, after Henri's death. Everyone here is invented.
1/2 Odile Varenne;
1/10 Marc Varenne;
reste {
  US Odile Varenne;
  NP (Marc Varenne; Léa Varenne; (Hugo Sorel; Inès Sorel))
}
