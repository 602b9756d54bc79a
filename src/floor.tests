import ./posts { Item }

fn pump_post(garage: Word, kind: Kind, remark: Str) -> Post {
  Post { garage, kind, item: Item { part: "pump", engine: "lada" }, remark }
}

test "each garage has a quota for each kind of post, and withdrawing one makes room" {
  var floor = Floor.new()
  for (kind, limit) in [(Kind.offer, 50), (Kind.want, 50), (Kind.fit("volga"), 100)] {
    for count in 0..limit { _ = floor.add_post(pump_post("ana", kind, "{count}")) }
    newest = floor.last_id

    expect floor.add_post(pump_post("ana", kind, "extra")) fails :quota
    expect floor.add_post(pump_post("beto", kind, "extra")) succeeds
    floor.withdraw("ana", newest)
    expect floor.add_post(pump_post("ana", kind, "extra")) succeeds
  }
}
