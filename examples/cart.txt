# Ann is in the east, and her shopping cart starts in the west.
hosts east west
loss 5%
crash west at 600ms for 200ms

actor ann at east pinned
  traffic cart put every 10ms until 3s

actor cart at west cost 30
  on put if items = 9: set items 0; add orders 1; after 1s bill
  on put: add items 1; reply ok
  on bill: send ann invoice
