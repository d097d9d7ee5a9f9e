# A document follows its editors around the world, and leaves a trail. Two readers who only know
# its first address look it up at the end. The first walks the trail, and shortens it for the second.
hosts tokyo delhi berlin london boston lima oslo
delay 20ms to 60ms
window 1s
run 20s

actor document at tokyo
  on edit: add edits 1
  on read: reply text

actor editor-1 at delhi pinned
  traffic document edit every 10ms from 0s until 4s
actor editor-2 at berlin pinned
  traffic document edit every 10ms from 4s until 8s
actor editor-3 at london pinned
  traffic document edit every 10ms from 8s until 12s
actor editor-4 at boston pinned
  traffic document edit every 10ms from 12s until 16s

actor reader-1 at lima pinned
  traffic document read at 17s
  on text: add copies 1
actor reader-2 at oslo pinned
  traffic document read at 18s
  on text: add copies 1
