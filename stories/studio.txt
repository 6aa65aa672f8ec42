string title  'Your cart'
string empty  'The cart is empty'
string button 'Pay'

# Edits to different strings don't wait for each other.
0    lisbon   set title 'My cart'
0    nairobi  set button 'Pay now'

# A rename meets two other edits to its strings.
500  lisbon   append empty '. Fill the cart!'
500  nairobi  append title ' (cart 1 of 2)'
500  tokyo    rename cart basket in title empty

# Lisbon crashes in the middle of an edit, which Tokyo's then depends on.
1000 lisbon   set button 'Buy'
1001 lisbon   crash
1100 tokyo    append button '!'
5000 lisbon   restart
