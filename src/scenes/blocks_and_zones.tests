// Permits that have several blocks, or no-cut zones.
import server/scenarios { becomes_true, checkpoint, move_clock, power_loss, start, wait }
import ../samples {
  corner, nest, no_cut_zones, permit_with, rectangle, stand_permit, stand_with_nest, two_blocks,
  zone, zoned_permit,
}
import ./harness {
  announce, endings_in, gga, inside, now, reply, report, send, spot, stem, stem_at, switch_to,
  wait_until, with_permit,
}

with scenarios

// ## Blocks

test "a stem is logged inside any block, and not on the edge between two" {
  with_permit(zoned_permit(), () => {
    expect stem_at(1, inside) == reply("1,LOGGED")
    expect stem_at(2, spot(61.5, 24.51)) == reply("2,LOGGED")
    expect stem_at(3, spot(61.5, 24.505)) == reply("3,REFUSED,on_boundary")
    expect stem_at(4, spot(61.503, 24.5)) == reply("4,REFUSED,outside_permit")
    expect endings_in(:harvest) == ["west", "east"]
    expect endings_in(:refused) == [",on_boundary,", ",outside_permit,"]
  })
}

test "where blocks overlap, one's edge is inside the other, and the first that fits is named" {
  with_permit(permit_with([two_blocks(east_begins: 24.504)]), () => {
    expect stem_at(1, spot(61.5, 24.505)) == reply("1,LOGGED")
    expect stem_at(2, spot(61.5, 24.5045)) == reply("2,LOGGED")
    expect stem_at(3, spot(61.5, 24.504)) == reply("3,LOGGED")
    expect endings_in(:harvest) == ["east", "west", "west"]
  })
}

test "the machine may have moved to another block since the felling" {
  with_permit(permit_with([two_blocks()]), () => {
    announcement = stem(1)
    _ = send(gga(spot(61.5, 24.51)))
    expect send(gga(inside) + announcement) == reply("1,LOGGED")
    expect endings_in(:harvest) == ["east"]
  })
}

test "a row names its felling position's block, whatever the verdict" {
  with_permit(permit_with([two_blocks()]), () => {
    too_old = stem(4)
    expect stem_at(1, inside, quality: 1) == reply("1,REFUSED,unaccepted_quality")
    expect stem_at(1, spot(61.5, 24.51)) == reply("1,REFUSED,number_in_use")
    announcement = stem(2)
    wait(1s)
    expect send(gga(spot(61.503, 24.5)) + announcement) == reply("2,REFUSED,outside_permit")
    expect stem_at(3, inside, quality: 0) == reply("3,REFUSED,no_fix")
    move_clock(1h)
    expect send(gga(inside) + too_old) == reply("4,REFUSED,stem_time_mismatch")
    expect endings_in(:refused) == [
      "west,unaccepted_quality,", "east,number_in_use,", "east,outside_permit,", ",no_fix,",
      ",stem_time_mismatch,",
    ]
  })
}

// ## No-cut zones

test "a stem is refused within a brook's margin, beside it or beyond its end" {
  with_permit(zoned_permit(), () => {
    expect stem_at(1, spot(61.49913, 24.5)) == reply("1,REFUSED,no_cut_zone")
    expect stem_at(2, spot(61.499, 24.49573)) == reply("2,REFUSED,no_cut_zone")
    expect stem_at(3, spot(61.49914, 24.5)) == reply("3,LOGGED")
    expect stem_at(4, spot(61.499, 24.4957)) == reply("4,LOGGED")
    expect endings_in(:refused) == ["west,no_cut_zone,brook", "west,no_cut_zone,brook"]
  })
}

test "a row names the first zone that covers its stem, unless there's an earlier reason" {
  with_permit(zoned_permit(), () => {
    expect stem_at(1, spot(61.501, 24.50093)) == reply("1,REFUSED,no_cut_zone")
    expect stem_at(2, spot(61.501, 24.50096)) == reply("2,LOGGED")
    expect stem_at(3, spot(61.499, 24.506)) == reply("3,REFUSED,no_cut_zone")
    expect stem_at(4, spot(61.4995, 24.506)) == reply("4,REFUSED,no_cut_zone")
    expect stem_at(5, spot(61.499, 24.5041)) == reply("5,REFUSED,no_cut_zone")
    expect stem_at(6, spot(61.499, 24.505)) == reply("6,REFUSED,on_boundary")
    expect stem_at(7, spot(61.501, 24.5), quality: 1) == reply("7,REFUSED,unaccepted_quality")
    expect endings_in(:refused) == [
      "west,no_cut_zone,nest", "east,no_cut_zone,group", "east,no_cut_zone,group",
      "west,no_cut_zone,brook", ",on_boundary,", "west,unaccepted_quality,",
    ]
  })
}

test "zones apply to where a tree was felled, and not to where the machine is now" {
  with_permit(zoned_permit(), () => {
    t = now()
    _ = send(gga(spot(61.5, 24.51)))
    wait_until(t + 1s)
    _ = send(gga(spot(61.499, 24.5)))
    expect announce(1, t + 0.5s) == reply("1,LOGGED")
    wait_until(t + 2s)
    _ = send(gga(inside))
    expect announce(2, t + 1.5s) == reply("2,REFUSED,no_cut_zone")
    expect endings_in(:harvest) == ["east"] and endings_in(:refused) == ["west,no_cut_zone,brook"]
  })
}

test "a stem that overtakes its GGA is judged by the one before, and keeps that verdict" {
  with_permit(stand_with_nest(), () => {
    t = now()
    report(t, spot(61.50054, 24.5))
    wait_until(t + 3s)
    expect announce(1, t + 3s) == reply("1,LOGGED")
    report(t + 3s, spot(61.50056, 24.5))
    expect announce(2, t + 3s) == reply("2,REFUSED,no_cut_zone")
    expect announce(1, t + 3s) == reply("1,LOGGED")
  })
}

test "a verdict keeps its block and zone after another permit and a restart" {
  with_permit(zoned_permit(), () => {
    announcement = stem(1)
    expect send(gga(spot(61.501, 24.5)) + announcement) == reply("1,REFUSED,no_cut_zone")
    switch_to(stand_permit)
    power_loss()
    start([])
    expect send(announcement) == reply("1,REFUSED,no_cut_zone")
    expect stem_at(2, spot(61.501, 24.5)) == reply("2,LOGGED")
    expect endings_in(:refused) == ["west,no_cut_zone,nest"] and endings_in(:harvest) == [""]
  })
}

fn permit_with_zones(zones: [Text]) -> Text { permit_with([two_blocks(), no_cut_zones(zones)]) }

test "a mistake in the blocks or zones is printed, and the old permit stays active" {
  point = corner(61.501, 24.5)
  stand = "\"boundary\": {rectangle(61.498, 61.502, 24.495, 24.505)}"
  (file, complaint) = each(
    (permit_with([stand, two_blocks()]), "either a boundary or blocks"),
    (permit_with([]), "either a boundary or blocks"),
    (permit_with([`"blocks": []`]), "can't be empty"),
    (permit_with_zones([nest(), nest()]), "two are named nest"),
    (permit_with_zones([zone("a,b", 1.0, "point", point)]), "letters, digits or hyphens"),
    (
      permit_with_zones([zone("a", 1.0, "point", "{point}, \"line\": [{point}, {point}]")]),
      "exactly one",
    ),
    (permit_with_zones([zone("a", 1.0, "line", "[{point}]")]), "at least two corners"),
    (permit_with_zones([nest().replace(`"margin_metres": 50,`, "")]), "margin_metres"),
    (permit_with_zones([zone("a", -1.0, "point", point)]), "0 to 1,000"),
    (permit_with_zones([zone("a", 1000.5, "point", point)]), "0 to 1,000"),
    (permit_with_zones([zone("a", 1.0, "point", corner(80.1, 24.5))]), "within latitudes"),
  )

  with_permit(zoned_permit(), () => {
    since = checkpoint()
    switch_to(file)
    expect becomes_true(5s, () => since.was_logged(complaint))
    expect stem_at(1, spot(61.499, 24.506)) == reply("1,REFUSED,no_cut_zone")
  })
}

test "a permit with a plain boundary may have zones, or an empty list of them" {
  with_permit(zoned_permit(), () => {
    switch_to(stand_with_nest())
    expect stem_at(1, spot(61.501, 24.5)) == reply("1,REFUSED,no_cut_zone")
    switch_to(stand_with_nest().replace(nest(), ""))
    expect stem_at(2, spot(61.501, 24.5)) == reply("2,LOGGED")
    expect endings_in(:refused) == [",no_cut_zone,nest"]
  })
}

test "a line that ends where it began is accepted, and leaves the ground inside it free" {
  ring = rectangle(61.499, 61.501, 24.498, 24.502).replace("]", ", {corner(61.499, 24.498)}]")
  with_permit(permit_with_zones([zone("ring", 5.0, "line", ring)]), () => {
    expect stem_at(1, spot(61.5, 24.498)) == reply("1,REFUSED,no_cut_zone")
    expect stem_at(2, inside) == reply("2,LOGGED")
  })
}
