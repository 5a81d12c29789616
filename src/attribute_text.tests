import ./samples { route_of }

const everything = `next-hop=192.0.2.1 path=(65001),[65002,65003],64500,{1,4200000000} origin=egp`
  + " med=0 local-pref=4294967295 atomic-aggregate aggregator=64500:192.0.2.9"
  + " communities=0:0,65535:65281 extended-communities=0002fbf400000001"
  + " large-communities=4200000000:1:2 others=9:80:c0000201,200:e0:"

test "every attribute prints as it was written" { expect print(route_of(everything)) == everything }

test "the order of words and of a set's members doesn't matter, and nor do repeats" {
  expect route_of(`communities=2:1,1:2,2:1 path={3,2,3} next-hop=1.1.1.1`)
    == route_of(`next-hop=1.1.1.1 path={2,3} origin=igp communities=1:2,2:1`)
}

test "a path's order and repeats do matter, and a MED of 0 isn't a missing one" {
  other = each("path=2,1", "path=1,1,2", `path={1,2}`, "path=", "path=1,2 med=0")
  expect route_of("next-hop=1.1.1.1 {other}") != route_of("next-hop=1.1.1.1 path=1,2")
}

test "a missing, repeated or unknown word is named" {
  expect route_of("path=1") fails Mistake { reason: "`next-hop` is missing" }
  expect route_of("next-hop=1.1.1.1") fails Mistake { reason: "`path` is missing" }
  expect route_of("med=1 med=1") fails Mistake { reason: "`med` is given twice" }
  expect route_of("metric=1") fails Mistake { reason: "`metric` isn't an attribute" }
}

test "a malformed value is refused" {
  word = each(
    "next-hop=::1",
    "next-hop",
    "path=1,",
    "path=4294967296",
    `path={}`,
    `path={1,2`,
    "path=(1,2)",
    "origin=bgp",
    "med=-1",
    "atomic-aggregate=no",
    "aggregator=1",
    "communities=65536:1",
    "communities=",
    "extended-communities=00",
    "extended-communities=0002fbf40000000100",
    "large-communities=1:2",
    "others=17:c0:00",
    "others=99:40:00",
    "others=99:a0:00",
    "others=99:c0:0",
    "others=99:c0:00,99:c0:01",
  )
  _ = route_of(word) catch mistake {
    expect mistake.reason.starts_with("`{word}` should be like")
    return
  }

  expect false
}

test "a set holds at most 255 numbers" {
  size = each(255, 256)
  numbers = List.filled_by(size, i => "{i}").join(",")
  expect (parse_path("\{{numbers}}") is not none) == (size == 255)
}
