// `two_worlds` runs each of these twice, and fails if a witness is sent anything different.
import server/scenarios { anonymous }
import server/two_worlds
import ../samples { sample_table, urdu_account }
import ./steps {
  Officials, answer, correct, entry, interpret, prepare_evening, retype, rule, send_meanings,
  sign_up, sky_path, testified, testimony_path, with_server,
}

test "a witness can't tell what the table says" with scenarios {
  set_time_limit(10m)
  two_worlds.run(with_server, worlds => {
    astronomer = prepare_evening().astronomer
    amina = testified("amina", ["6:20"])
    _ = worlds.secretly(
      owner: astronomer,
      outsiders: [amina, anonymous()],
      () => astronomer.put(sky_path, sample_table.replace("18:50", "18:05").replace("270", "90")),
    )

    _ = correct(amina, "time", "20 minutes after sunset")
    for at, words in ["west", "low", "a fist", "a smile"] { _ = answer(amina, at + 3, words) }
    _ = retype(amina, "tilt", "a dot")
  })
}

test "a witness can't tell that another has testified" with scenarios {
  set_time_limit(10m)
  two_worlds.run(with_server, worlds => {
    astronomer = prepare_evening().astronomer
    (amina, bilal) = (sign_up("amina"), sign_up("bilal"))
    _ = worlds.secretly(
      owner: bilal,
      outsiders: [amina, astronomer, anonymous()],
      () => answer(bilal, 1, "7:30"),
    )
    _ = answer(amina, 1, "6:20")
  })
}

test "a witness can't tell how the committee has ruled" with scenarios {
  set_time_limit(10m)
  two_worlds.run(with_server, worlds => {
    chair = prepare_evening().chair
    amina = testified("amina", ["6:55"])
    path = testimony_path(chair, "amina")
    _ = worlds.secretly(owner: chair, outsiders: [amina], () => rule(chair, path, "rejected", 1))
    _ = correct(amina, "time", "6:20")
    _ = send_meanings(amina, path, `{"answers":2,"sky_revision":1}`, "[{entry(1, "6:20")}]")
  })
}

test "a witness can't tell that an answer was interpreted" with scenarios {
  set_time_limit(10m)
  two_worlds.run(with_server, worlds => {
    Officials { chair, astronomer } = prepare_evening()
    amina = testified("amina", urdu_account[..1])
    path = testimony_path(chair, "amina")
    _ = worlds.secretly(
      owner: chair,
      outsiders: [amina, astronomer],
      () => interpret(chair, path, 1, "7:15 pm"),
    )

    _ = answer(amina, 2, "6:20")
    for outsider in [amina, astronomer] {
      _ = send_meanings(outsider, path, `{"answers":2,"sky_revision":1}`, "[{entry(1, none)}]")
      _ = rule(outsider, path, "accepted", 2)
    }
  })
}
