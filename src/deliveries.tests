import tasks
import server/scenarios { kill, start }
import ./helpers { add_vendor, bid, deliver, with_cast }

with scenarios

test "a delivery is matched to its bid by shot and stage, and outlasts a kill" {
  with_cast(cast => {
    expect cast.producer.post("/bids", bid("ch_010", cast.vendor_id, ["comp"])).status() == 201
    expect deliver(cast.vendor).body == `{"stage_id":1,"version":1}`
    comp = cast.vendor.post("/deliveries", `{"shot":"CH_010","stage":"Comp","media":"comp.mov"}`)
    expect comp.status() == 201 and comp.body == `{"stage_id":2,"version":1}`
    expect deliver(cast.vendor).body == `{"stage_id":1,"version":2}`

    kill()
    start([])
    expect cast.supervisor.get("/stages/1/versions").int_at("items.size") == 2
    expect cast.supervisor.get("/stages/2/versions").text_at("items.0.media") == "comp.mov"
  })
}

test "a delivery that no bid of the vendor's covers is refused" {
  with_cast(cast => {
    (_, rival) = add_vendor("rival")
    unbid = cast.vendor.post("/deliveries", `{"shot":"ch_010","stage":"comp","media":"a.mov"}`)
    for reply in [unbid, deliver(rival)] {
      expect reply.status() == 404 and reply.text_at("code") == "no_matching_bid"
    }

    expect deliver(cast.producer).status() == 403 and deliver(cast.supervisor).status() == 403
    expect cast.vendor.get("/stages/1/versions").int_at("items.size") == 0
    expect rival.get("/stages/1/versions").status() == 404
  })
}

test "deliveries that arrive together get their own numbers" {
  with_cast(cast => {
    versions = tasks.map_index(3, _ => deliver(cast.vendor).int_at("version"))
    expect versions.sorted() == [1, 2, 3]
  })
}
