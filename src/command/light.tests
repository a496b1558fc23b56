// What the report says of the sun, and of where its light goes.
import server/scenarios { read_file }
import ../main { with_tool }
import ../scene { Scene }
import ../study { Study }
import ../tables { bundles, labeled }
import ./cases { SceneFile }
import ./runs { expect_same_files, expect_whole_report, report_of }

test "the report accounts for every bundle of every frame" with scenarios {
  frames = each(1, 4, 5)
  small = SceneFile("small")
  with_tool(() => {
    printed = report_of(small.set("loop.frames", "{frames}"))
    sent = Study.of(Scene.read(small.json())).sunlight.spots.size * 3 * frames
    (fates, surfaces) = (tables.rows(printed, "Bundles"), tables.rows(printed, "Where"))
    [reflected, absorbed, landed, all] = ["reflected", "absorbed", "landed", "all"].map(
      fate => bundles(labeled(fates, fate))
    ) else panic("there are four")
    expect reflected + absorbed + landed == all == sent
    expect reflected < absorbed < landed
    expect bundles(labeled(surfaces, "shelf, top")) > 0
    expect labeled(surfaces, "shelf, underside")[1..] == ["0", "0.00 m²", "0.0×"]
    expect labeled(tables.rows(printed, "Ripples"), "0.7 m")[1..] == ["1", "0.700 s", "0.669 s"]
  })
}

test "under still water, a shelf at the surface has the deck's light on all of its top"
    with scenarios {
  scene = SceneFile("small")
    .set("ripples.0.height", "0")
    .set("sun.elevation", "90")
    .set("ledges.0.depth", "0")
  with_tool(() => {
    surfaces = tables.rows(report_of(scene), "Where")
    expect labeled(surfaces, "shelf, top")[2..] == ["0.25 m²", "1.0×"]
  })
}

test "a wall that the sun barely grazes has no sunlit area, no hours and no map" with scenarios {
  set_time_limit(120s)
  with_tool(() => {
    expect_whole_report("grazed_wall")
    drawn = read_file("out/hours.svg") else panic("there are maps")

    // There are three maps, and their key.
    expect drawn.count("<image") == 4 and not drawn.contains("south wall")
  })
}

test "a gentle ripple gives a grazed wall no sunlit area" with scenarios {
  with_tool(() => expect_whole_report("grazed_under_ripple"))
}

test "a sun of no width gives exactly the report of a point" with scenarios {
  with_tool(() => expect_whole_report("point_sun"))
}

test "a sun that's given by its time is as if its angles were typed, with one more line"
    with scenarios {
  with_tool(() => {
    expect_whole_report("timed_sun")
    typed = SceneFile("timed_sun").set("sun", `{"elevation": 40.3, "azimuth": 340.1}`)
    expect report_of(typed, "typed") == cases.report("timed_sun").cut_text("\n\n").1
    expect_same_files("typed", ["view-000.ppm", "loop.svg", "strip.svg"])
  })
}
