Graph
  L1  set title 'My cart'                depends on nothing
  N1  set button 'Pay now'               depends on nothing
  L2  append empty '. Fill the cart!'    depends on T1
  N2  append title ' (cart 1 of 2)'      depends on L1 T1
  T1  rename cart basket in title empty  depends on L1 L2
  L3  set button Buy                     became a blank
  T2  append button '!'                  depends on N1 L3

lisbon
  Ran: L1 N1 (T1 L2) N2 L3 T2
  button  "Pay now!"
  empty   "The basket is empty. Fill the cart!"
  title   "My basket (cart 1 of 2)"

nairobi
  Ran: L1 N1 (T1 L2) N2 L3 T2
  button  "Pay now!"
  empty   "The basket is empty. Fill the cart!"
  title   "My basket (cart 1 of 2)"

tokyo
  Ran: L1 N1 (T1 L2) N2 L3 T2
  button  "Pay now!"
  empty   "The basket is empty. Fill the cart!"
  title   "My basket (cart 1 of 2)"
