import ./placement { Correspondent, approve }
import ./scenario { ActorId }

const east = HostId(0)
const west = HostId(1)
const north = HostId(2)

fn custody_at(host: HostId) -> Custody { Custody(host, Script { name: "cart", home: east }) }

fn depart(edit custody: Custody, to: HostId) -> Parcel {
  tally = [Correspondent { actor: ActorId(0), host: to, messages: 1 }]
  custody.depart(approve(tally, custody.host, to, 0) else panic("a free move pays"))
  custody.parcel else panic("a departure leaves a parcel")
}

test "an old parcel doesn't bring back an actor that has moved on" {
  var first = custody_at(east), second = custody_at(west)
  expect first.actor is not none and second.actor is none
  parcel = depart(edit first, west)
  expect first.actor is none
  expect second.adopt(parcel) and not second.adopt(parcel)
  expect first.adopt(depart(edit second, east))
  expect not second.adopt(parcel) and second.actor is none
}

test "a parcel is kept until the actor has been seen at its address, or a later one" {
  var custody = custody_at(east)
  _ = depart(edit custody, west)
  expect not custody.learn(Address { host: east, moves: 0 }) and custody.parcel is not none
  seen = each(Address { host: west, moves: 1 }, Address { host: north, moves: 2 })
  custody.learn(seen)
  expect custody.parcel is none and custody.address == seen
}

test "a straggler is forwarded, and waits if it overtakes the actor" {
  var first = custody_at(east), second = custody_at(west)
  parcel = depart(edit first, west)
  expect first.route(Address { host: east, moves: 0 }) == :forward(parcel.to)
  expect second.route(parcel.to) == :wait
  _ = second.adopt(parcel)
  expect second.route(parcel.to) == :deliver
}
