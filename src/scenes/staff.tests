// Accounts, roles, sites and tables.
import tasks
import server/scenarios { anonymous, kill, start }
import ../samples { sample_table }
import ./steps {
  Officials, answer, appointed, interview_path, log_in, prepare_evening, sign_up, sky_path,
  with_server,
}

test "a new password replaces the old one" with scenarios {
  with_server(() => {
    body = `{"old_password":"chair password","new_password":"a longer secret"}`
    expect log_in("chair").post("/password", body).status() == 200
    expect anonymous().post("/login", "name=chair&password=chair+password", :form).status() == 401
    expect anonymous().post("/login", "name=chair&password=a+longer+secret", :form).status() == 200
  })
}

test "only a chair appoints and dismisses staff, who never become witnesses again" with scenarios {
  with_server(() => {
    chair = log_in("chair")
    (qadi, amina) = (appointed(chair, "qadi", :committee), sign_up("amina"))
    for client in [qadi, amina] {
      expect client.put("/staff/amina", `{"role":"committee"}`).status() == 403
      expect client.delete("/staff/chair").status() == 403
      expect client.get("/staff").status() == 403
    }

    expect chair.put("/staff/qadi", `{"role":"witness"}`).status() == 400
    expect chair.put("/staff/chair", `{"role":"committee"}`).status() == 409
    expect chair.delete("/staff/chair").status() == 409
    expect chair.delete("/staff/amina").status() == 404

    expect chair.delete("/staff/qadi").status() == 204
    expect qadi.put("/sites/hill", `{"name":"Hill"}`).status() == 401
    expect chair.get("/staff").json_at("staff.1")
      == `{"name":"qadi","role":"committee","is_dismissed":true}`

    expect chair.put("/staff/qadi", `{"role":"astronomer"}`).status() == 200
    expect log_in("qadi").put("/sites/hill", `{"name":"Hill"}`).status() == 201
  })
}

test "when two chairs dismiss each other at once, one is left" with scenarios {
  with_server(() => {
    first = log_in("chair")
    (chairs, others) = ([first, appointed(first, "deputy", :chair)], ["deputy", "chair"])
    _ = simulate(only: [], () => tasks.map_index(2, i => chairs[i].delete("/staff/{others[i]}")))
    expect chairs.count(chair => chair.get("/staff").status() == 200) == 1
  })
}

test "nobody is both a witness and on the staff, even if they try at once" with scenarios {
  with_server(() => {
    Officials { chair, astronomer } = prepare_evening()
    for official in [chair, astronomer] {
      expect official.get(interview_path).status() == 403
      expect answer(official, 1, "6:20").status() == 403
    }

    amina = sign_up("amina")
    statuses = simulate(only: [], () => tasks.map_index(2, i => {
      reply = if i == 0 {
        answer(amina, 1, "6:20")
      } else {
        chair.put("/staff/amina", `{"role":"committee"}`)
      }

      reply.status()
    }))

    expect statuses == [201, 409] or statuses == [403, 200]
  })
}

test "only staff add a site, and it survives a crash" with scenarios {
  with_server(() => {
    (chair, site) = (log_in("chair"), `{"name":"Signal Hill"}`)
    expect anonymous().put("/sites/hill", site).status() == 401
    expect sign_up("amina").put("/sites/hill", site).status() == 403
    expect chair.put("/sites/Hill", site).status() == 404
    expect chair.put("/sites/hill", site).status() == 201

    kill()
    start([])
    expect chair.put("/sites/hill", site).status() == 200
    expect log_in("amina").get("/sites").json_at("sites") == `[{"id":"hill","name":"Signal Hill"}]`
  })
}

test "only the astronomer supplies a table, only staff read it, and its revisions are kept"
    with scenarios {
  with_server(() => {
    Officials { chair, astronomer } = prepare_evening()
    amina = sign_up("amina")
    expect amina.get(sky_path).status() == 403
    for client in [amina, chair] { expect client.put(sky_path, sample_table).status() == 403 }

    expect astronomer.put(sky_path, sample_table.replace("18:50", "18:51")).int_at("revision") == 2
    expect chair.get(sky_path).text_at("sky.moonset") == "18:51"
    expect chair.get("{sky_path}?revision=1").text_at("sky.moonset") == "18:50"
    expect chair.get("{sky_path}?revision=3").status() == 404
    expect astronomer.put("/sky/2027-02-28/nowhere", sample_table).status() == 404
  })
}

test "a table with a mistake in it is refused" with scenarios {
  with_server(() => {
    astronomer = prepare_evening().astronomer
    for (right, wrong, field) in [
      (`"19:00"`, `"00:10"`, "moon"),
      (`"19:00"`, `"18:00"`, "moon"),
      (`"sunset": "18:00"`, `"sunset": "06:00"`, "sunset"),
      (`"18:50"`, `"6:50"`, "moonset"),
      ("266", "366", "moon[1].azimuth"),
      ("34", "134", "planets[0].positions[0].altitude"),
    ] {
      reply = astronomer.put(sky_path, sample_table.replace(right, wrong))
      expect reply.status() == 400 and reply.text_at("field") == field
    }
  })
}
