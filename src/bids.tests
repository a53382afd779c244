import json
import tasks
import server/scenarios
import ./helpers { add_vendor, bid, conflict, usual_terms, with_cast }

with scenarios

test "a bid's stages keep its terms, and only its vendor and the studio see them" {
  with_cast(cast => {
    (_, rival) = add_vendor("rival")
    awarded = cast.producer.post("/bids", bid("CH_010", cast.vendor_id, ["Layout", "comp"]))
    expect awarded.status() == 201 and awarded.json_at("stage_ids") == "[2,3]"

    for client in [cast.producer, cast.supervisor, cast.vendor] {
      stage = client.get("/stages/2")
      expect stage.text_at("shot") == "ch_010" and stage.text_at("name") == "layout"
      expect stage.json_at("terms") == json.encode(usual_terms)
      expect client.get("/stages?shot=CH_010&sequence_id=1&vendor_id=1").int_at("items.size") == 3
    }

    for filter in ["shot=ch_020", "sequence_id=2", "vendor_id=2"] {
      expect cast.producer.get("/stages?{filter}").int_at("items.size") == 0
    }

    expect rival.get("/stages/2").status() == 404
    expect rival.get("/stages?vendor_id=1").int_at("items.size") == 0
  })
}

test "a bid is refused whole if any of its stages is taken, however it's spelled" {
  with_cast(cast => {
    for names in [["layout", "ANIMATION"], ["layout", "Layout"]] {
      reply = cast.producer.post("/bids", bid("ch_010", cast.vendor_id, names))
      expect conflict(reply) == "stage_taken"
    }

    expect cast.producer.get("/stages").int_at("items.size") == 1
  })
}

test "a bid needs a producer, a shot, a vendor, and terms that are in range" {
  with_cast(cast => {
    body = bid("ch_010", cast.vendor_id, ["comp"])
    expect cast.vendor.post("/bids", body).status() == 403
    expect cast.supervisor.post("/bids", body).status() == 403
    expect cast.producer.post("/bids", bid("ch_999", cast.vendor_id, ["comp"])).status() == 404
    expect cast.producer.post("/bids", bid("ch_010", 9, ["comp"])).status() == 404
    expect cast.producer.post("/bids", bid("ch_010", cast.vendor_id, [])).status() == 400
    for (good, bad) in [(":100000", ":-1"), (":100000", ":10000000001"), (":50", ":101")] {
      expect cast.producer.post("/bids", body.replace(good, bad)).status() == 400
    }
  })
}

test "a bid with over 100 stages or over 1,000 included rounds awards nothing" {
  with_cast(cast => {
    names = List.filled_by(101, at => "stage_{at}")
    too_many_stages = bid("ch_010", cast.vendor_id, names.map(name => name[..]))
    too_many_rounds = bid("ch_010", cast.vendor_id, ["comp"])
      .replace(`"included_rounds":2`, `"included_rounds":1001`)
    for body in [too_many_stages, too_many_rounds] {
      expect cast.producer.post("/bids", body).status() == 400
    }

    expect cast.producer.get("/stages").int_at("items.size") == 1
  })
}

test "when a stage is awarded to two vendors at once, only one gets it" {
  with_cast(cast => {
    vendor_ids = [cast.vendor_id, add_vendor("rival").0]
    statuses = tasks.map_index(2, i => {
      cast.producer.post("/bids", bid("ch_010", vendor_ids[i], ["comp"])).status()
    })

    expect statuses.sorted() == [201, 409]
  })
}
