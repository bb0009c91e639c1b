import ./samples { drill_on, each_chart }

test "a road's two lanes lead out and back, and each knows its road" {
  drill = drill_on(each_chart())
  lanes = drill.plan.network.lanes
  for id, road in drill.roads {
    (out, back) = lanes_of(id)
    expect (lanes[out].start, lanes[out].end) == (road.start, road.end)
    expect (lanes[back].start, lanes[back].end) == (road.end, road.start)
    expect (road_of(out), road_of(back)) == (id, id) and leads_out(out) and not leads_out(back)
  }
}
