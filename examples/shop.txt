# Shoppers talk to their carts, and the carts to the stock, but nobody started in the right place.
hosts east west north
delay 2ms to 10ms
loss 5%
duplicate 2%
window 500ms
cost 20
run 10s

# Ann shops from the east in the morning, and from the north after lunch.
actor ann-laptop at east pinned
  traffic ann-cart put every 5ms until 4s
actor ann-phone at north pinned
  traffic ann-cart put every 5ms from 4s until 8s

# Bo buys too little for a move to pay.
actor bo at east pinned
  traffic bo-cart put every 200ms until 8s

actor ann-cart at west takes 3ms
  on put if items = 9: set items 0; add orders 1; send stock take; after 1s receipt; reply ok
  on put: add items 1; reply ok
  on receipt: add receipts 1

actor bo-cart at west
  on put if items = 9: set items 0; add orders 1; send stock take; after 1s receipt; reply ok
  on put: add items 1; reply ok
  on receipt: add receipts 1

actor stock at west cost 200
  on take: add taken 10

crash east at 2s for 300ms
crash west at 4550ms for 200ms
cut east north at 6s for 500ms
